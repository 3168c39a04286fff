// What the player has to reason from at the list.
import ./garments { Garment }
import ./glimpses { Glimpse }
import ./round { Round }

// What's kept of the turn's glimpse with this `number`, counted from 1.
pub data Clue { number: Size, glimpse: Glimpse }

// A photo is the whole of one glimpse.
pub fn Clue.is_photo_of(self, glimpses: [Glimpse]) -> Bool { glimpses.get(@number - 1) == @glimpse }

// A replay is just two garments, of which one lay directly on the other in that glimpse.
pub fn Clue.is_replay_of(self, glimpses: [Glimpse]) -> Bool {
  whole = glimpses.get(@number - 1) else return false
  [outer, inner] = @glimpse.layers else return false
  whole.spot == @glimpse.spot and whole.shows(outer, inner)
}

// What the replay that's on the stage has to teach.
pub fn lesson(round: Round) -> Clue? {
  claim (result is not none) == (round.phase == :replay)
  claim if result is some(replay) {
    replay.is_replay_of(round.outfit.glimpses)
      and round.tangle() is some(tangle)
      and replay.glimpse.layers == [tangle.outer, tangle.inner]
      and round.close_up() == round.outfit.glimpses.get(replay.number - 1)
  }

  if round.phase != :replay { return none }
  tangle = try round.tangle()
  Clue {
    number: (try round.seen.find(tangle.glimpse)) + 1,
    glimpse: Glimpse { spot: tangle.glimpse.spot, layers: [tangle.outer, tangle.inner] },
  }
}

// The photos are in the turn's order, and the replays are oldest first.
pub data Clues { photos: List<Clue> = [], replays: List<Clue> = [] }

pub fn Clues.count(self) -> Int { @photos.size + @replays.size }

pub spec fn are_true(clues: Clues, glimpses: [Glimpse]) -> Bool {
  (every photo in clues.photos { photo.is_photo_of(glimpses) })
    and every replay in clues.replays { replay.is_replay_of(glimpses) }
}

pub spec fn includes(clues: Clues, others: Clues) -> Bool {
  (every photo in others.photos { clues.photos.has(photo) })
    and every replay in others.replays { clues.replays.has(replay) }
}

// Some garment comes before one that the clue shows lying directly on it.
spec fn breaks(order: [Garment], clue: Clue) -> Bool {
  any row in 0..order.size {
    any later in row + 1..order.size { clue.glimpse.shows(order[later], order[row]) }
  }
}

pub spec fn breaks_a_clue(order: [Garment], clues: Clues) -> Bool {
  (any photo in clues.photos { breaks(order, photo) })
    or any replay in clues.replays { breaks(order, replay) }
}

// Whether some clue shows `outer` lying directly on `inner`.
pub fn Clues.show(self, outer: Garment, inner: Garment) -> Bool {
  @photos.any(clue => clue.glimpse.shows(outer, inner))
    or @replays.any(clue => clue.glimpse.shows(outer, inner))
}

// The garment that a row goes under. It isn't given the outfit, so it can tell no more than the
// clues do.
pub fn Clues.mark(self, order: [Garment], row: Size) -> Garment? {
  require row < order.size
  claim (result is none)
    == every later in row + 1..order.size { not @show(order[later], order[row]) }
  claim if result is some(outer) {
    @show(outer, order[row]) and any later in row + 1..order.size {
      order[later] == outer
        and every lower in later + 1..order.size { not @show(order[lower], order[row]) }
    }
  }

  order[row + 1..].last_where(outer => @show(outer, order[row]))
}

// Whether any row of an order has a mark.
pub fn Clues.rule_out(self, order: [Garment]) -> Bool {
  claim result == any row in 0..order.size { @mark(order, row) is not none }
  claim result == breaks_a_clue(order, self)

  for row in 0..order.size {
    if @mark(order, row) is not none { return true }
  }

  false
}

pub fn Clues.add_photo(edit self, photo: Clue) {
  claim is_permutation(@photos, old @photos + [photo]) and @replays == old @replays
  claim every at in 1..@photos.size { @photos[at - 1].number <= @photos[at].number }

  @photos.push(photo)
  @photos.sort_by(it => it.number)
}

// A replay becomes a clue when it's shown, and not when its order is handed in.
pub fn Clues.learn_from(edit self, round: Round) {
  if lesson(round) is some(replay) and not @replays.has(replay) { @replays.push(replay) }
}

// Takes in the clues that are saved, and keeps any others after them. Two tabs can both take the
// last photo if one's save is late or lost, and then the saved one stands.
pub fn Clues.pool(edit self, saved: Clues, glimpses: [Glimpse], allowed: Size) {
  claim @photos.size <= allowed and are_true(self, glimpses)
  claim every at in 1..@photos.size { @photos[at - 1].number <= @photos[at].number }

  // No clue is made up, and none is lost that's true and has room.
  claim every photo in @photos { saved.photos.has(photo) or old @photos.has(photo) }
  claim every replay in @replays { saved.replays.has(replay) or old @replays.has(replay) }
  claim if are_true(saved, glimpses) and saved.photos.size <= allowed { includes(self, saved) }
  claim if are_true(old self, glimpses) {
    (every replay in old @replays { @replays.has(replay) })
      and if @photos.size < allowed or saved.photos.size + old @photos.size <= allowed {
        every photo in old @photos { @photos.has(photo) }
      }
  }

  @photos = first_distinct((saved.photos + @photos).filter(it => it.is_photo_of(glimpses)), allowed)
  @photos.sort_by(photo => photo.number)
  replays = (saved.replays + @replays).filter(it => it.is_replay_of(glimpses))
  @replays = first_distinct(replays, replays.size)
}

fn first_distinct(clues: [Clue], most: Size) -> List<Clue> {
  claim result.size <= most and every clue in result { clues.has(clue) }
  claim every at in 0..clues.size {
    result.has(clues[at]) or (at >= most and result.size == most)
  }

  var kept = List<Clue>()
  for at, clue in clues {
    invariant kept.size <= min(at, most)
    invariant every earlier in 0..at {
      kept.has(clues[earlier]) or (earlier >= most and kept.size == most)
    }

    if kept.size < most and not kept.has(clue) { kept.push(clue) }
  }

  kept
}
