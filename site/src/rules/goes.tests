import ./garments { Garment }

const right = [Garment.blouse, :pajamas, :vest, :raincoat]
const wrong = [Garment.blouse, :pajamas, :raincoat, :vest]

fn open(record: Record) -> Go { Go(Deal { traveler: :milo, seed: 1 }, record) }

// Runs the clock until the round waits for the player.
fn run(edit go: Go, edit record: Record) {
  while go.playback.needs_frames() { go.tick(250ms, edit record) }
}

fn after_the_turn(edit record: Record) -> Go {
  var go = open(record)
  go.play(:start_turn, edit record)
  run(edit go, edit record)
  go
}

fn hand_in(edit go: Go, order: [Garment], edit record: Record) {
  go.play(:try_again, edit record)
  for to, garment in order {
    from = go.playback.round.answer.find(garment) else panic("{garment.label} isn't listed")
    go.play(:move(from, to), edit record)
  }

  go.play(:undress, edit record)
}

test "each tangle costs a star until one is left, and a second go earns none" {
  (tangles, stars) = each((0, 3), (1, 2), (2, 1), (3, 1))
  var record = Record(0)
  for expected in [some(stars), none] {
    var go = after_the_turn(edit record)
    for _ in 0..tangles {
      hand_in(edit go, wrong, edit record)
      run(edit go, edit record)
      expect go.playback.round.phase == :replay and go.stars() is none
    }

    hand_in(edit go, right, edit record)
    run(edit go, edit record)
    expect go.playback.round.phase == :boarded and go.tangles == tangles and go.stars() == expected
  }
}

test "a wrong order counts, though its tab is closed before the tangle" {
  var record = Record(0)
  var first = after_the_turn(edit record), second = open(record)
  hand_in(edit first, wrong, edit record)
  hand_in(edit second, right, edit record)
  run(edit second, edit record)
  expect second.stars() == 2
}

test "an order that's handed in isn't undone by a move in another tab" {
  var record = Record(0)
  var first = after_the_turn(edit record), second = open(record)
  hand_in(edit first, right, edit record)
  second.play(:move(0, 1), edit record)
  var reloaded = open(record)
  run(edit reloaded, edit record)
  expect reloaded.stars() == 3
}

test "a tab whose go has ended elsewhere leaves the next go alone" {
  var record = Record(0)
  var first = after_the_turn(edit record)
  open(record).give_up(edit record)
  _ = after_the_turn(edit record)
  practice = copy record
  if each(false, true) {
    first.give_up(edit record)
  } else {
    hand_in(edit first, right, edit record)
    run(edit first, edit record)
  }

  expect record == practice and first.stars() is none
}
