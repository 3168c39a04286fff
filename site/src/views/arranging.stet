// The panel while the player sorts the garments, and while they come off.
import icons { Icon }
import extra/sortable { Sortable }
import ../art/flat { Swatch }
import ../game
import ../rules/garments { Garment }

pub view Arranging() {
  // The list always starts out wrong, so a stray click that handed it in would cost a star.
  var first_order = game.round.answer
  live is_untouched = game.round.answer == @first_order

  <h2 tabindex="-1" autofocus>"What comes off first?"</h2>
  <p class="end-mark"><b>"Outermost"</b>"Drag, or tap a handle and then a place"</p>
  <Sortable
    class="rack"
    items={game.round.answer}
    id={garment => garment}
    name={garment => garment.label}
    label="Garments, from outermost to innermost"
    on.move={game.play(:move(value.from.index, value.to.index))}
  >
    view row(garment) { <Swatch garment={garment}/> }
  </Sortable>
  <p class="end-mark"><b>"Innermost"</b></p>
  <footer>
    <button class="primary" disabled={@is_untouched} on.click={game.play(:undress)}>
      if @is_untouched { "Move a garment first" } else { "Undress in this order" }
    </button>
  </footer>
}

pub view Undressing() {
  live removed = game.round.removed

  <h2 tabindex="-1" autofocus>"Here goes…"</h2>
  <p class="end-mark">
    <b>"Outermost"</b><span role="status">"{@removed} of {game.round.answer.size} off"</span>
  </p>
  <Checklist/>
}

// The player's order, with how far the traveler has got.
pub view Checklist() {
  <ol class="rack">
    for step, garment in game.round.answer key garment {
      status = status_of(step, garment)
      <li class={status.name}>
        match status {
          :off => <Icon name={icons.check}/>
          :knotted => <Icon name={icons.x}/>
          :pulling | :waiting => <Icon name={icons.dot}/>
        }
        <Swatch garment={garment}/>
      </li>
    }
  </ol>
}

type Status = off | pulling | knotted | waiting

fn status_of(step: Size, garment: Garment) -> Status {
  if step < game.round.removed { return :off }
  if game.round.tangle() is some(tangle) and [tangle.outer, tangle.inner].has(garment) {
    return :knotted
  }

  if step == game.round.removed { :pulling } else { :waiting }
}
