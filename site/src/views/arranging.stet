// The panel while the player sorts the garments, and while they come off.
import browser
import icons { Icon }
import extra/sortable
import ../art/flat { Swatch }
import ../game
import ../rules/garments { Garment }
import ./more { LongSheet }

pub view Arranging() {
  // The list always starts out wrong, so a stray click that handed it in would cost a star.
  live is_untouched = game.round.answer == game.round.wrong_order
  live is_marked = game.clues.rule_out(game.round.answer)
  live lists = [game.round.answer]
  live rack = sortable.board(
    @lists,
    garment => garment,
    garment => garment.label,
    on.move: place(value.from.index, value.to.index),
  )

  // Until a held row is dropped, the order on the screen isn't the one that would be judged.
  live is_mid_move = @rack.planned is some(move) and move.from != move.to

  // Once the list is drawn, extra/sortable slides the row in from its old place and gives it the
  // focus, which scrolls back to there. So the right scroll is found before that, and put back
  // after.
  action place(from: Size, to: Size) {
    restart if running

    game.play(:move(from, to))
    await next_draw()
    sheet = document.element("div.sheet:has(.rack)")
    sheet.query_selector_all(".rack > li")[to].scroll_into_view(block: :nearest)
    in_sight = sheet.scroll_top
    await next_draw()
    sheet.scroll_top = in_sight
  }

  <LongSheet>
    <h2 tabindex="-1" autofocus>"What comes off first?"</h2>
    <p class="end-mark"><b>"Outermost"</b>"Drag, or tap a handle and then a place"</p>
    <sortable.Column
      class="rack"
      board={@rack}
      index={0}
      label="Garments, from outermost to innermost"
    >
      view row(garment) { <Row garment={garment}/> }
    </sortable.Column>
    <p class="end-mark"><b>"Innermost"</b></p>
  </LongSheet>
  <SpokenMarks/>
  <footer>
    <button on.click={game.call_up(game.traveler)}>"New outfit"</button>
    <button
      class="primary"
      disabled={@is_mid_move or @is_untouched or @is_marked}
      on.click={game.play(:undress)}
    >
      if @is_mid_move {
        "Drop the garment first"
      } else if @is_untouched {
        "Move a garment first"
      } else if @is_marked {
        "Check your clues first"
      } else {
        "Undress in this order"
      }
    </button>
  </footer>
}

// A mark goes by the answer, so it stays as it is until a held row is dropped.
fn mark_of(garment: Garment) -> Garment? {
  game.clues.mark(game.round.answer, try game.round.answer.find(garment))
}

view Row(garment: Garment) {
  <span class="entry">
    <Swatch garment={garment}/>
    if mark_of(garment) is some(outer) { <small class="mark">"Goes under {outer.phrase()}"</small> }
  </span>
}

// Tells a screen reader what a drop has changed. A mark can't be part of its row's name, since
// extra/sortable announces a drop by the name that the row had before it.
view SpokenMarks() {
  live count = game.round.answer.count(garment => mark_of(garment) is not none)

  <div class="sr-only" role="status" aria-atomic="false">
    <p key={@count}>"{@count.with_noun("row is", "rows are")} marked."</p>
    for garment in game.round.answer {
      outer = mark_of(garment) else continue
      <p key={outer}>"{garment.label} goes under {outer.phrase()}."</p>
    }
  </div>
}

pub view Undressing() {
  live removed = game.round.removed

  <div class="sheet">
    <h2 tabindex="-1" autofocus>"Here goes…"</h2>
    <p class="end-mark">
      <b>"Outermost"</b><span role="status">"{@removed} of {game.round.answer.size} off"</span>
    </p>
    <Checklist/>
  </div>
}

// The player's order, with how far the traveler has got.
pub view Checklist() {
  task follow_the_pulling {
    restart on game.round.removed

    loop {
      Window.scroll_into_view("step-{game.round.removed}")
      await Window.wait_for(["resize"])
    }
  }

  <ol class="rack checklist">
    for step, garment in game.round.answer key garment {
      status = status_of(step, garment)
      <li id="step-{step}" class={status.name}>
        match status {
          :off => <Icon name={icons.check}/>
          :knotted => <Icon name={icons.x}/>
          :pulling | :waiting => <Icon name={icons.dot}/>
        }
        <Swatch garment={garment}/>
      </li>
    }
  </ol>
}

type Status = off | pulling | knotted | waiting

fn status_of(step: Size, garment: Garment) -> Status {
  if step < game.round.removed { return :off }
  if game.round.tangle() is some(tangle) and [tangle.outer, tangle.inner].has(garment) {
    return :knotted
  }

  if step == game.round.removed { :pulling } else { :waiting }
}
