import ../../helpers/outfits { milos_mistake, milos_order }
import ../go_steps { after_the_turn, hand_in, mistakes, open, run }

test "each tangle costs a star until one is left, and a second go earns none" {
  (tangles, stars) = each((0, 3), (1, 2), (2, 1), (3, 1))
  var record = Record(0)
  for expected in [some(stars), none] {
    var go = after_the_turn(edit record)
    for mistake in mistakes[..tangles] {
      hand_in(edit go, mistake, edit record)
      run(edit go, edit record)
      expect go.playback.round.phase == :replay and go.stars() is none
    }

    hand_in(edit go, milos_order, edit record)
    run(edit go, edit record)
    expect go.playback.round.phase == :boarded and go.tangles == tangles and go.stars() == expected
  }
}

test "a wrong order counts, though its tab is closed before the tangle" {
  var record = Record(0)
  var first = after_the_turn(edit record), second = open(record)
  hand_in(edit first, milos_mistake, edit record)
  hand_in(edit second, milos_order, edit record)
  run(edit second, edit record)
  expect second.stars() == 2
}
