import ../../helpers/outfits { milos_order }
import ../go_steps { after_the_turn, hand_in, open, run, start, watch_to }

// At this rate, Milo's last glimpse becomes the close-up at frame 56.
test "the turn counts as seen from its last glimpse on, and later goes don't forget it" {
  (frames, is_seen) = each((0, false), (8, false), (55, false), (56, true), (80, true))
  var record = Record(0)
  var go = open(record)
  go.play(:start_turn, edit record)
  for _ in 0..frames { go.tick(250ms, edit record) }
  for _ in 0..2 {
    go.give_up(edit record)
    expect record.is_turn_seen == is_seen
    go = open(record)
    go.play(:start_turn, edit record)
  }
}

test "a last glimpse that only a hidden tab has got to doesn't count as seen" {
  var record = Record(0)
  var go = open(record), hidden = open(record)
  go.play(:start_turn, edit record)
  for _ in 0..50 { go.tick(250ms, edit record) }
  hidden.read_record_and_write_clues(edit record)
  expect go.playback.round.seen.size == 2 and hidden.playback.round.seen.size == 3
  go.give_up(edit record)
  hidden.read_record_and_write_clues(edit record)
  expect not record.is_turn_seen
}

test "the turn counts as seen in a tab that plays on after its go was given up" {
  var record = Record(0)
  var go = start(:milo, edit record)
  Go(go.deal, record).give_up(edit record)
  run(edit go, edit record)
  expect record == Record { ..Record(1), is_turn_seen: true }
}

test "the turn counts as seen in a round that was saved at the list before there was skipping" {
  var record = Record(0)
  _ = after_the_turn(edit record)
  record.is_turn_seen = false
  var go = open(record)
  if each(false, true) {
    go.give_up(edit record)
  } else {
    hand_in(edit go, milos_order, edit record)
    run(edit go, edit record)
  }

  expect record == Record { ..Record(1), is_turn_seen: true }
}

fn after_boarding() -> Record {
  var record = Record(0)
  var go = after_the_turn(edit record)
  hand_in(edit go, milos_order, edit record)
  run(edit go, edit record)
  record
}

test "only practice skips its turn, and only one that has been seen" {
  (goes_ended, is_turn_seen, may_skip) =
    each((0, false, false), (0, true, false), (1, false, false), (1, true, true), (2, true, true))
  saved = Record { ..Record(goes_ended), is_turn_seen }
  var record = copy saved
  var go = open(record)
  expect go.can_skip_turn() == may_skip
  go.play(:skip_turn, edit record)
  expect go.playback.round.phase == if may_skip { :arranging } else { :ready }
  expect open(record).playback == go.playback and (record != saved) == may_skip
}

test "a tab that still offers the skip can't use it on a first go, once storage is cleared" {
  var go = open(after_boarding()), record = Record(0)
  expect go.can_skip_turn()
  go.play(:skip_turn, edit record)
  expect go.playback.round.phase == :ready and not go.can_skip_turn() and record == Record(0)
}

test "a go that skipped its turn earns no stars, even if storage is then cleared" {
  var record = after_boarding()
  var go = open(record)
  go.play(:skip_turn, edit record)
  if each(false, true) { record = Record(0) }
  hand_in(edit go, milos_order, edit record)
  run(edit go, edit record)
  expect go.playback.round.phase == :boarded and go.stars() is none
}

test "a tab that hasn't heard of another's turn joins it, and skips nothing" {
  var record = after_boarding()
  var late = open(record), first = open(record)
  first.play(:start_turn, edit record)
  watch_to(2, edit first, edit record)
  saved = copy record
  late.play(:skip_turn, edit record)
  expect late.playback.round == first.playback.round and record == saved
}
