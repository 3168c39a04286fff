import ./packing { pack }
import ./travelers { Traveler }

fn after_the_turn(traveler: Traveler, seed: u32) -> Round {
  var round = Round(pack(traveler, seed))
  round.apply(:start_turn)
  while round.phase != :arranging { round.apply(:carry_on) }
  round
}

fn arrange(edit round: Round, order: [Garment]) {
  for to, garment in order {
    from = round.answer.find(garment) else panic("{garment.label} isn't listed")
    round.apply(:move(from, to))
  }
}

test "the hidden order boards, after one step for each garment" (traveler: Traveler, seed: u32) {
  var round = after_the_turn(traveler, seed)
  arrange(edit round, copy round.outfit.hidden)
  round.apply(:undress)
  for step in 0..traveler.layers {
    expect round.phase == :undressing and round.worn() == round.outfit.hidden[step..]
    round.apply(:carry_on)
  }

  expect round.phase == :boarded
}

test "skipping the turn gives the same list as watching it" (traveler: Traveler, seed: u32) {
  var round = Round(pack(traveler, seed))
  round.apply(:skip_turn)
  expect round == after_the_turn(traveler, seed)
}

test "a tangle leads to a replay and another try" {
  var round = after_the_turn(:milo, 1)
  arrange(edit round, [:blouse, :pajamas, :raincoat, :vest])
  for _ in 0..3 {
    round.apply(:undress)
    for _ in 0..2 { round.apply(:carry_on) }
    expect round.phase == :tangled and round.worn() == [:vest, :raincoat]
    for _ in 0..2 { round.apply(:carry_on) }
    expect round.close_up()?.spot == :seam
    round.apply(:try_again)
    expect round.phase == :arranging and round.worn().size == 4
  }
}

test "commands that come at the wrong time do nothing" {
  fresh = Round(pack(:milo, 1))
  var round = copy fresh
  for command in [Command.carry_on, :move(0, 1), :undress, :try_again] { round.apply(command) }
  expect round == fresh

  round = after_the_turn(:milo, 1)
  for command in [Command.start_turn, :skip_turn, :carry_on, :move(0, 4), :try_again] {
    round.apply(command)
  }

  expect round == after_the_turn(:milo, 1)
}

// The top garment hides all the others, so if it stays on top, the picture gives nothing away.
test "moving garments about doesn't change which one is drawn on top" (
  traveler: Traveler,
  seed: u32,
  moves: List<(u8, u8)>,
) {
  var round = after_the_turn(traveler, seed)
  for (from, to) in moves {
    round.apply(:move(Int(from) % traveler.layers, Int(to) % traveler.layers))
    expect round.worn()[0] == round.outfit.hidden[0] and round.worn().size == traveler.layers
  }
}
