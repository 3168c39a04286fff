// The panel during a tangle and its replay.
import icons { Icon }
import ../art/flat { Swatch }
import ../game
import ../rules/judge { Tangle }
import ./arranging { Checklist }

pub view Stuck(tangle: Tangle) {
  live is_replay = game.round.phase == :replay

  <div class="sheet">
    <h2 tabindex="-1" autofocus>"Tangled at step {tangle.step + 1}!"</h2>
    <p class="lead">
      "{game.traveler.first_name} pulled at {tangle.inner.phrase()} "
      "with {tangle.outer.phrase()} still on top of it."
    </p>
    <div role="status">
      if @is_replay { <Evidence tangle={tangle}/> }
    </div>
    if not @is_replay { <Checklist/> }
  </div>
  if @is_replay {
    <footer>
      <button on.click={game.call_up(game.traveler)}>"New outfit"</button>
      <button class="primary" autofocus on.click={game.play(:try_again)}>
        <Icon name={icons.undo_2}/>"Fix my order"
      </button>
    </footer>
  }
}

view Evidence(tangle: Tangle) {
  position = game.round.seen.find(tangle.glimpse) else return

  <div class="evidence">
    <h3>
      "You saw it in "<span>"glimpse {position + 1},"</span>" at the {tangle.glimpse.spot.label}"
    </h3>
    <Swatch garment={tangle.outer}/>
    <em>"over"</em>
    <Swatch garment={tangle.inner}/>
  </div>
}
