// What the player has to reason from at the list.
import ./garments { Garment }
import ./glimpses { Glimpse }
import ./round { Round }

// What's kept of the turn's glimpse with this `number`, counted from 1.
pub data Clue { number: Size, glimpse: Glimpse }

// A photo is the whole of one glimpse.
pub fn Clue.is_photo_of(self, glimpses: [Glimpse]) -> Bool { glimpses.get(@number - 1) == @glimpse }

// A replay is just two garments, of which one lay directly on the other in that glimpse.
pub fn Clue.is_replay_of(self, glimpses: [Glimpse]) -> Bool {
  whole = glimpses.get(@number - 1) else return false
  [outer, inner] = @glimpse.layers else return false
  whole.spot == @glimpse.spot and whole.shows(outer, inner)
}

// What the replay that's on the stage has to teach.
pub fn lesson(round: Round) -> Clue? {
  if round.phase != :replay { return none }
  tangle = try round.tangle()
  Clue {
    number: (try round.seen.find(tangle.glimpse)) + 1,
    glimpse: Glimpse { spot: tangle.glimpse.spot, layers: [tangle.outer, tangle.inner] },
  }
}

// The photos are in the turn's order, and the replays are oldest first.
pub data Clues { photos: List<Clue> = [], replays: List<Clue> = [] }

// Whether some clue shows `outer` lying directly on `inner`.
pub fn Clues.show(self, outer: Garment, inner: Garment) -> Bool {
  @photos.any(clue => clue.glimpse.shows(outer, inner))
    or @replays.any(clue => clue.glimpse.shows(outer, inner))
}

// The garment that a row goes under. It isn't given the outfit, so it can tell no more than the
// clues do.
pub fn Clues.mark(self, order: [Garment], row: Size) -> Garment? {
  require row < order.size

  order[row + 1..].last_where(outer => @show(outer, order[row]))
}

// Whether any row of an order has a mark.
pub fn Clues.rule_out(self, order: [Garment]) -> Bool {
  for row in 0..order.size {
    if @mark(order, row) is not none { return true }
  }

  false
}

// A replay becomes a clue when it's shown, and not when its order is handed in.
pub fn Clues.learn_from(edit self, round: Round) {
  if lesson(round) is some(replay) and not @replays.has(replay) { @replays.push(replay) }
}

// The clues that are saved, with any of a tab's own that are missing from them. Two tabs can both
// take the last photo if one's save is late or lost, and then the saved one stands.
pub fn pool(saved: Clues, own: Clues, glimpses: [Glimpse], allowed: Size) -> Clues {
  var photos = List<Clue>()
  for photo in saved.photos + own.photos {
    if photos.size < allowed and photo.is_photo_of(glimpses) and not photos.has(photo) {
      photos.push(copy photo)
    }
  }

  var replays = List<Clue>()
  for replay in saved.replays + own.replays {
    if replay.is_replay_of(glimpses) and not replays.has(replay) { replays.push(copy replay) }
  }

  Clues { photos: photos.sorted_by(photo => photo.number), replays }
}
