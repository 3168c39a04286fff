// Who may skip the turn. That the turn has been seen is kept only in `Record.is_turn_seen`, which
// outlasts each go, and it's read and set only here.
part of goes

pub fn Go.can_skip_turn(self) -> Bool { @playback.round.phase == :ready and @is_skip_allowed }

// A tangle has to be on an overlap that was on screen, and a go that was given up early in its turn
// has left some unseen.
fn Go.read_turn_seen(edit self, record: Record) {
  @is_skip_allowed = @is_practice and record.is_turn_seen
}

// The last glimpse counts only at a frame, since a hidden tab gets to each glimpse without showing
// it. A round that's past its turn needs none, since it may be from before there was skipping, and
// be given up with its clock never having run.
fn Go.write_turn_seen(self, edit record: Record, is_at_frame: Bool = false) {
  round = @playback.round
  if not round.phase.is_watching() or (is_at_frame and round.has_reached_last_glimpse()) {
    record.is_turn_seen = true
  }
}
