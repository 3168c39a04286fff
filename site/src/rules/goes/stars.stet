// The stars that a go earns.
part of goes

// The stars that have been earned.
pub fn Go.stars(self) -> Int? {
  claim (result is not none) == (@playback.round.phase == :boarded and not @is_practice)
  claim if result is some(stars) {
    stars == match @tangles {
      0 => 3
      1 => 2
      else => 1
    }
  }

  if not @has_boarded() or @is_practice { return none }
  max(1, 3 - @tangles)
}
