import ../helpers/outfits { milos_mistake, milos_order }
import ./glimpses { Glimpse }
import ./go_steps { after_the_turn, arrange, hand_in, mistakes, open, run }
import ./travelers { Traveler }

test "each tangle costs a star until one is left, and a second go earns none" {
  (tangles, stars) = each((0, 3), (1, 2), (2, 1), (3, 1))
  var record = Record(0)
  for expected in [some(stars), none] {
    var go = after_the_turn(edit record)
    for mistake in mistakes[..tangles] {
      hand_in(edit go, mistake, edit record)
      run(edit go, edit record)
      expect go.playback.round.phase == :replay and go.stars() is none
    }

    hand_in(edit go, milos_order, edit record)
    run(edit go, edit record)
    expect go.playback.round.phase == :boarded and go.tangles == tangles and go.stars() == expected
  }
}

test "a wrong order counts, though its tab is closed before the tangle" {
  var record = Record(0)
  var first = after_the_turn(edit record), second = open(record)
  hand_in(edit first, milos_mistake, edit record)
  hand_in(edit second, milos_order, edit record)
  run(edit second, edit record)
  expect second.stars() == 2
}

test "an order that's handed in isn't undone by a move in another tab" {
  var record = Record(0)
  var first = after_the_turn(edit record), second = open(record)
  hand_in(edit first, milos_order, edit record)
  second.play(:move(0, 1), edit record)
  var reloaded = open(record)
  run(edit reloaded, edit record)
  expect reloaded.stars() == 3
}

test "a tab whose go has ended elsewhere leaves the next go alone" {
  var record = Record(0)
  var first = after_the_turn(edit record)
  open(record).give_up(edit record)
  _ = after_the_turn(edit record)
  practice = copy record
  if each(false, true) {
    first.give_up(edit record)
  } else {
    hand_in(edit first, milos_order, edit record)
    run(edit first, edit record)
  }

  expect record == practice and first.stars() is none
}

fn start(traveler: Traveler, edit record: Record) -> Go {
  var go = Go(Deal { traveler, seed: 7 }, record)
  go.play(:start_turn, edit record)
  go
}

fn watch_to(number: Int, edit go: Go, edit record: Record) {
  if go.playback.is_paused { go.toggle_pause() }
  while go.playback.round.seen.size < number { go.tick(250ms, edit record) }
}

fn photographed(go: Go) -> List<Int> { go.clues.photos.map(photo => photo.number) }

test "each traveler allows so many photos, of one glimpse each, and none between glimpses" {
  (traveler, allowed) = each((Traveler.milo, 1), (:priya, 1), (:otto, 2), (:zuri, 2), (:edna, 3))
  var record = Record(0)
  var go = start(traveler, edit record)
  while go.playback.needs_frames() {
    before = copy go.playback
    go.take_photo(edit record)
    expect go.playback == before
    expect go.clues.photos.map(photo => photo.glimpse)
      == before.round.seen[..min(allowed, before.round.seen.size)]
    go.tick(250ms, edit record)
  }

  expect photographed(go) == List.filled_by(allowed, at => at + 1) and go.photos_left() == 0
}

test "no photo is taken after the turn, or of a replay" {
  var record = Record(0)
  var go = after_the_turn(edit record)
  go.take_photo(edit record)
  hand_in(edit go, milos_mistake, edit record)
  run(edit go, edit record)
  go.take_photo(edit record)
  expect go.playback.round.phase == :replay and go.photos_left() == 1
}

test "a tab that hasn't heard of the others gets no extra photo, and none of another glimpse" {
  has_moved_on = each(false, true)
  var record = Record(0)
  var first = start(:milo, edit record)
  watch_to(1, edit first, edit record)
  var second = Go(first.deal, record)
  if has_moved_on { watch_to(2, edit first, edit record) } else { first.take_photo(edit record) }
  second.take_photo(edit record)
  expect second.clues == first.clues and record.clues == first.clues
}

test "a photo in a paused tab gives the glimpse no more time after a reload" {
  var record = Record(0)
  var first = start(:milo, edit record)
  watch_to(1, edit first, edit record)
  var second = Go(first.deal, record)
  for _ in 0..8 { first.tick(250ms, edit record) }
  second.take_photo(edit record)
  reloaded = Go(first.deal, record)
  expect photographed(reloaded) == [1] and reloaded.playback.progress() == 0.5
}

test "a photo whose save was lost is saved again, unless another has taken its place" {
  (traveler, kept) = each((Traveler.otto, [1, 2].list()), (Traveler.milo, [2].list()))
  var record = Record(0)
  var first = start(traveler, edit record)
  watch_to(1, edit first, edit record)
  var second = Go(first.deal, record), lost = copy record
  second.take_photo(edit lost)
  watch_to(2, edit first, edit record)
  first.take_photo(edit record)
  second.share(edit record)
  first.share(edit record)
  expect photographed(first) == kept and photographed(second) == kept
}

test "a new go has all its photos, and a tab that plays on as practice keeps its own" {
  var record = Record(0)
  var first = start(:otto, edit record)
  watch_to(1, edit first, edit record)
  first.take_photo(edit record)
  Go(first.deal, record).give_up(edit record)
  var next = start(:otto, edit record)
  expect next.photos_left() == 2
  watch_to(3, edit next, edit record)
  next.take_photo(edit record)
  watch_to(2, edit first, edit record)
  first.take_photo(edit record)
  next.share(edit record)
  expect first.is_practice and photographed(first) == [1, 2] and photographed(next) == [3]
}

const vest_over_raincoat = Clue {
  number: 3,
  glimpse: Glimpse { spot: :seam, layers: [:vest, :raincoat] },
}

test "a replay is a clue in no tab until it's shown, and then once in each" {
  var record = Record(0)
  var first = after_the_turn(edit record), second = open(record)
  hand_in(edit first, milos_mistake, edit record)
  hand_in(edit second, milos_mistake, edit record)
  while first.playback.needs_frames() {
    expect first.clues == Clues {} and open(record).clues == Clues {}
    first.tick(250ms, edit record)
  }

  expect open(record).clues == Clues { replays: [vest_over_raincoat] }
  run(edit second, edit record)
  expect first.clues == record.clues and second.clues == record.clues and second.tangles == 2
}

test "an order that breaks a clue isn't handed in, even by a tab that hasn't heard of the clue" {
  var record = Record(0)
  var first = after_the_turn(edit record), second = open(record)
  arrange(edit second, milos_mistake, edit record)
  hand_in(edit first, milos_mistake, edit record)
  run(edit first, edit record)
  second.play(:undress, edit record)
  expect second.playback.round.phase == :arranging and second.tangles == 1 and record.tangles == 1
}

test "a saved clue that isn't true of the outfit is dropped" {
  var record = Record(0)
  _ = after_the_turn(edit record)
  seam = vest_over_raincoat.glimpse
  untrue = each(
    Clue { number: 0, glimpse: seam },
    Clue { number: 2, glimpse: seam },
    Clue { number: 4, glimpse: seam },
    Clue { number: 3, glimpse: Glimpse { ..seam, layers: [:raincoat, :vest] } },
    Clue { number: 3, glimpse: Glimpse { ..seam, layers: [:blouse, :raincoat] } },
    Clue { number: 3, glimpse: Glimpse { ..seam, layers: [] } },
  )
  record.clues = Clues {
    photos: [untrue, vest_over_raincoat],
    replays: [untrue, vest_over_raincoat],
  }

  expect open(record).clues == Clues { replays: [vest_over_raincoat] }
}

// At this rate, Milo's last glimpse becomes the close-up at frame 56.
test "the turn counts as seen from its last glimpse on, and later goes don't forget it" {
  (frames, is_seen) = each((0, false), (8, false), (55, false), (56, true), (80, true))
  var record = Record(0)
  var go = open(record)
  go.play(:start_turn, edit record)
  for _ in 0..frames { go.tick(250ms, edit record) }
  for _ in 0..2 {
    go.give_up(edit record)
    expect record.is_turn_seen == is_seen
    go = open(record)
    go.play(:start_turn, edit record)
  }
}

test "a last glimpse that only a hidden tab has got to doesn't count as seen" {
  var record = Record(0)
  var go = open(record), hidden = open(record)
  go.play(:start_turn, edit record)
  for _ in 0..50 { go.tick(250ms, edit record) }
  hidden.share(edit record)
  expect go.playback.round.seen.size == 2 and hidden.playback.round.seen.size == 3
  go.give_up(edit record)
  hidden.share(edit record)
  expect not record.is_turn_seen
}

test "the turn counts as seen in a tab that plays on after its go was given up" {
  var record = Record(0)
  var go = start(:milo, edit record)
  Go(go.deal, record).give_up(edit record)
  run(edit go, edit record)
  expect record == Record { ..Record(1), is_turn_seen: true }
}

test "the turn counts as seen in a round that was saved at the list before there was skipping" {
  var record = Record(0)
  _ = after_the_turn(edit record)
  record.is_turn_seen = false
  var go = open(record)
  if each(false, true) {
    go.give_up(edit record)
  } else {
    hand_in(edit go, milos_order, edit record)
    run(edit go, edit record)
  }

  expect record == Record { ..Record(1), is_turn_seen: true }
}

fn after_boarding() -> Record {
  var record = Record(0)
  var go = after_the_turn(edit record)
  hand_in(edit go, milos_order, edit record)
  run(edit go, edit record)
  record
}

test "only practice skips its turn, and only one that has been seen" {
  (goes_ended, is_turn_seen, may_skip) =
    each((0, false, false), (0, true, false), (1, false, false), (1, true, true), (2, true, true))
  saved = Record { ..Record(goes_ended), is_turn_seen }
  var record = copy saved
  var go = open(record)
  expect go.can_skip_turn() == may_skip
  go.play(:skip_turn, edit record)
  expect go.playback.round.phase == if may_skip { :arranging } else { :ready }
  expect open(record).playback == go.playback and (record != saved) == may_skip
}

test "a tab that still offers the skip can't use it on a first go, once storage is cleared" {
  var go = open(after_boarding()), record = Record(0)
  expect go.can_skip_turn()
  go.play(:skip_turn, edit record)
  expect go.playback.round.phase == :ready and not go.can_skip_turn() and record == Record(0)
}

test "a go that skipped its turn earns no stars, even if storage is then cleared" {
  var record = after_boarding()
  var go = open(record)
  go.play(:skip_turn, edit record)
  if each(false, true) { record = Record(0) }
  hand_in(edit go, milos_order, edit record)
  run(edit go, edit record)
  expect go.playback.round.phase == :boarded and go.stars() is none
}

test "a tab that hasn't heard of another's turn joins it, and skips nothing" {
  var record = after_boarding()
  var late = open(record), first = open(record)
  first.play(:start_turn, edit record)
  watch_to(2, edit first, edit record)
  saved = copy record
  late.play(:skip_turn, edit record)
  expect late.playback.round == first.playback.round and record == saved
}
