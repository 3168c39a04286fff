import ../../helpers/outfits { milos_mistake, milos_order }
import ../glimpses { Glimpse }
import ../go_steps { after_the_turn, arrange, hand_in, open, run }

test "an order that's handed in isn't undone by a move in another tab" {
  var record = Record(0)
  var first = after_the_turn(edit record), second = open(record)
  hand_in(edit first, milos_order, edit record)
  second.play(:move(0, 1), edit record)
  var reloaded = open(record)
  run(edit reloaded, edit record)
  expect reloaded.stars() == 3
}

test "a tab whose go has ended elsewhere leaves the next go alone" {
  var record = Record(0)
  var first = after_the_turn(edit record)
  open(record).give_up(edit record)
  _ = after_the_turn(edit record)
  practice = copy record
  if each(false, true) {
    first.give_up(edit record)
  } else {
    hand_in(edit first, milos_order, edit record)
    run(edit first, edit record)
  }

  expect record == practice and first.stars() is none
}

const vest_over_raincoat = Clue {
  number: 3,
  glimpse: Glimpse { spot: :seam, layers: [:vest, :raincoat] },
}

test "a replay is a clue in no tab until it's shown, and then once in each" {
  var record = Record(0)
  var first = after_the_turn(edit record), second = open(record)
  hand_in(edit first, milos_mistake, edit record)
  hand_in(edit second, milos_mistake, edit record)
  while first.playback.needs_frames() {
    expect first.clues == Clues {} and open(record).clues == Clues {}
    first.tick(250ms, edit record)
  }

  expect open(record).clues == Clues { replays: [vest_over_raincoat] }
  run(edit second, edit record)
  expect first.clues == record.clues and second.clues == record.clues and second.tangles == 2
}

test "an order that breaks a clue isn't handed in, even by a tab that hasn't heard of the clue" {
  var record = Record(0)
  var first = after_the_turn(edit record), second = open(record)
  arrange(edit second, milos_mistake, edit record)
  hand_in(edit first, milos_mistake, edit record)
  run(edit first, edit record)
  second.play(:undress, edit record)
  expect second.playback.round.phase == :arranging and second.tangles == 1 and record.tangles == 1
}

test "a saved clue that isn't true of the outfit is dropped" {
  var record = Record(0)
  _ = after_the_turn(edit record)
  seam = vest_over_raincoat.glimpse
  untrue = each(
    Clue { number: 0, glimpse: seam },
    Clue { number: 2, glimpse: seam },
    Clue { number: 4, glimpse: seam },
    Clue { number: 3, glimpse: Glimpse { ..seam, layers: [:raincoat, :vest] } },
    Clue { number: 3, glimpse: Glimpse { ..seam, layers: [:blouse, :raincoat] } },
    Clue { number: 3, glimpse: Glimpse { ..seam, layers: [] } },
  )
  record.clues = Clues {
    photos: [untrue, vest_over_raincoat],
    replays: [untrue, vest_over_raincoat],
  }

  expect open(record).clues == Clues { replays: [vest_over_raincoat] }
}
