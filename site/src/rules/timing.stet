// How long each part of a round takes.
import ./round { Command, Round, way_out }

// A glimpse can't be skipped until it has been on screen for this many seconds.
pub const shortest_look = 0.8

// In seconds. A phase that has no duration waits for the player.
pub fn duration(round: Round) -> F64? {
  // The clock moves on every phase that's waiting for it, so no round is left hanging.
  claim (result is not none) == (way_out(round.phase) == Command.carry_on)

  match round.phase {
    :turning => 1.8
    :showing => 2.0 * F64(try round.close_up()?.layers.size) - 2.0
    :undressing => 1.0
    :tangled => 3.5
    :rewinding => 1.8
    :ready | :arranging | :replay | :boarded => none
  }
}
