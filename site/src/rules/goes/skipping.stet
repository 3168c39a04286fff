// Who may skip the turn.
part of goes

// A tangle has to be on an overlap that was on screen, and a go that was given up early in its turn
// has left some unseen.
pub fn Go.can_skip_turn(self) -> Bool {
  @playback.round.phase == :ready and @is_practice and @was_turn_seen
}
