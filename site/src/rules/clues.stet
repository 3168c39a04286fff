// What the player has to reason from at the list.
import ./glimpses { Glimpse }

// What's kept of the turn's glimpse with this `number`, counted from 1.
pub data Clue { number: Size, glimpse: Glimpse }

// A photo is the whole of one glimpse.
pub fn Clue.is_photo_of(self, glimpses: [Glimpse]) -> Bool { glimpses.get(@number - 1) == @glimpse }

// The photos are in the turn's order.
pub data Clues { photos: List<Clue> = [] }

// The clues that are saved, with any of a tab's own that are missing from them. Two tabs can both
// take the last photo if one's save is late or lost, and then the saved one stands.
pub fn pool(saved: Clues, own: Clues, glimpses: [Glimpse], allowed: Size) -> Clues {
  var photos = List<Clue>()
  for photo in saved.photos + own.photos {
    if photos.size < allowed and photo.is_photo_of(glimpses) and not photos.has(photo) {
      photos.push(photo)
    }
  }

  Clues { photos: photos.sorted_by(photo => photo.number) }
}
