// The clues that are kept beside the list.
import icons { Icon }
import widgets/dialog
import ../art/flat { Swatch }
import ../art/photo { Photo }
import ../game
import ../rules/clues { Clue }
import ./more { LongSheet }
import ./words { describe }

pub view ClueBoard() {
  var opened: Clue? = none
  live count = game.clues.count()

  if @count == 0 {
    <p class="no-clues">"Take photos or see a replay to get clues."</p>
  } else {
    <div class="clues">
      // It may have nothing in it to focus, so it takes the focus itself, for the keys to scroll
      // it.
      <LongSheet tabindex="0" role="region" aria-label="Clues">
        <h3>{@count.with_noun("clue", "clues")}</h3>
        <ol>
          for photo in game.clues.photos key photo.number {
            <li class="photo">
              <Card kind="Photo" clue={photo}/>
              <button
                class="plain"
                aria-label="Open the photo of glimpse {photo.number}"
                on.click={@opened = photo}
              >
                <Icon name={icons.zoom_in}/>
              </button>
            </li>
          }
          for at, replay in game.clues.replays key at {
            <li class="replay"><Card kind="Replay" clue={replay}/></li>
          }
        </ol>
      </LongSheet>
    </div>
  }
  if @opened is some(photo) { <OpenPhoto photo={photo} on.close={@opened = none}/> }
}

view OpenPhoto(photo: Clue, on.close) {
  <dialog.Dialog class="open-photo" aria-labelledby="photo-title" on.close={on.close()}>
    <h3 id="photo-title">"Glimpse {photo.number}, at the {photo.glimpse.spot.label}"</h3>
    <button on.click={on.close()}>"Close"</button>
    <Photo traveler={game.traveler} glimpse={photo.glimpse} description={describe(photo.glimpse)}/>
  </dialog.Dialog>
}

view Card(kind: Str, clue: Clue) {
  <h4>"{kind} of glimpse {clue.number} "<small>"at the {clue.glimpse.spot.label}"</small></h4>
  for depth, garment in clue.glimpse.layers key garment {
    <p>
      if depth > 0 { <em>"over "</em> }
      <Swatch garment={garment}/>
    </p>
  }
}
