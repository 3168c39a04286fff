import ../../helpers/outfits { milos_mistake }
import ../go_steps { after_the_turn, hand_in, run, start, watch_to }
import ../travelers { Traveler }

fn photographed(go: Go) -> List<Int> { go.clues.photos.map(photo => photo.number) }

test "each traveler allows so many photos, of one glimpse each, and none between glimpses" {
  (traveler, allowed) = each((Traveler.milo, 1), (:priya, 1), (:otto, 2), (:zuri, 2), (:edna, 3))
  var record = Record(0)
  var go = start(traveler, edit record)
  while go.playback.needs_frames() {
    before = copy go.playback
    go.take_photo(edit record)
    expect go.playback == before
    expect go.clues.photos.map(photo => photo.glimpse)
      == before.round.seen[..min(allowed, before.round.seen.size)]
    go.tick(250ms, edit record)
  }

  expect photographed(go) == List.filled_by(allowed, at => at + 1) and go.photos_left() == 0
}

test "no photo is taken after the turn, or of a replay" {
  var record = Record(0)
  var go = after_the_turn(edit record)
  go.take_photo(edit record)
  hand_in(edit go, milos_mistake, edit record)
  run(edit go, edit record)
  go.take_photo(edit record)
  expect go.playback.round.phase == :replay and go.photos_left() == 1
}

test "a tab that hasn't heard of the others gets no extra photo, and none of another glimpse" {
  has_moved_on = each(false, true)
  var record = Record(0)
  var first = start(:milo, edit record)
  watch_to(1, edit first, edit record)
  var second = Go(first.deal, record)
  if has_moved_on { watch_to(2, edit first, edit record) } else { first.take_photo(edit record) }
  second.take_photo(edit record)
  expect second.clues == first.clues and record.clues == first.clues
}

test "a photo in a paused tab gives the glimpse no more time after a reload" {
  var record = Record(0)
  var first = start(:milo, edit record)
  watch_to(1, edit first, edit record)
  var second = Go(first.deal, record)
  for _ in 0..8 { first.tick(250ms, edit record) }
  second.take_photo(edit record)
  reloaded = Go(first.deal, record)
  expect photographed(reloaded) == [1] and reloaded.playback.progress() == 0.5
}

test "a photo whose save was lost is saved again, unless another has taken its place" {
  (traveler, kept) = each((Traveler.otto, [1, 2].list()), (Traveler.milo, [2].list()))
  var record = Record(0)
  var first = start(traveler, edit record)
  watch_to(1, edit first, edit record)
  var second = Go(first.deal, record), lost = copy record
  second.take_photo(edit lost)
  watch_to(2, edit first, edit record)
  first.take_photo(edit record)
  second.read_record_and_write_clues(edit record)
  first.read_record_and_write_clues(edit record)
  expect photographed(first) == kept and photographed(second) == kept
}

test "a new go has all its photos, and a tab that plays on as practice keeps its own" {
  var record = Record(0)
  var first = start(:otto, edit record)
  watch_to(1, edit first, edit record)
  first.take_photo(edit record)
  Go(first.deal, record).give_up(edit record)
  var next = start(:otto, edit record)
  expect next.photos_left() == 2
  watch_to(3, edit next, edit record)
  next.take_photo(edit record)
  watch_to(2, edit first, edit record)
  first.take_photo(edit record)
  next.read_record_and_write_clues(edit record)
  expect first.is_practice and photographed(first) == [1, 2] and photographed(next) == [3]
}
