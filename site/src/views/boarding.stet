// The panel once every garment is off.
import ../art/flat { Swatch }
import ../game
import ../rules/counting { count_all_orders, count_good_orders }
import ./badges { Practice, Stars }
import ./challenge { Challenge }
import ./more { LongSheet }

pub view Boarding() {
  live outfit = game.round.outfit
  live good_orders = count_good_orders(@outfit.hidden, game.round.seen)
  live all_orders = count_all_orders(@outfit.hidden.size)

  <LongSheet>
    <h2 tabindex="-1" autofocus>"Cleared to board!"</h2>
    <Pass/>
    <p>
      "Of {@all_orders.with_commas()} possible orders, just {@good_orders.with_commas()} fit what you saw."
    </p>
    if game.round.answer == @outfit.hidden {
      <p>"Yours is exactly how {game.traveler.first_name} wore them."</p>
    } else {
      <p>"Yours is one, though {game.traveler.first_name} really wore them like this:"</p>
      <ol class="really-worn">
        for garment in @outfit.hidden { <li><Swatch garment={garment}/></li> }
      </ol>
    }
    <Challenge/>
  </LongSheet>
  <footer>
    <button on.click={game.call_up(game.traveler)}>"New outfit"</button>
    if game.traveler.next() is some(next) {
      <button class="primary" on.click={game.call_up(next)}>"Next: {next.layers} layers"</button>
    }
  </footer>
}

view Pass() {
  <div class="pass">
    <p>
      "Boarding pass"
      if game.stars is some(count) { <Stars count={count}/> } else { <Practice/> }
    </p>
    <dl>
      <div><dt>"Name"</dt><dd>{game.traveler.first_name}</dd></div>
      <div><dt>"To"</dt><dd>{game.traveler.city}</dd></div>
      <div><dt>"Layers"</dt><dd>{game.round.removed}</dd></div>
      <div><dt>"Tangles"</dt><dd>{game.tangles}</dd></div>
      <div><dt>"Photos"</dt><dd>{game.clues.photos.size}</dd></div>
    </dl>
  </div>
}
