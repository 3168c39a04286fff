// A round as it's played, with the clock that moves it along.
import ./bookmarks { Bookmark }
import ./outfits { Outfit }
import ./round { Command, Round, way_out }

// A glimpse can't be ended by "Got it" until it has been on screen for this long.
const shortest_look = 800ms

// A longer gap between frames counts as this long, so a glimpse can't run out unseen while the tab
// is hidden or the device is stalled.
const longest_frame = 250ms

// A glimpse's time is rounded down to this in a bookmark, so that it isn't saved at every frame.
const bookmark_step = 250ms

// A phase that has no duration waits for the player.
fn duration(round: Round) -> Duration? {
  // The clock moves on every phase that's waiting for it, so no round is left hanging.
  claim (result is not none) == (way_out(round.phase) == Command.carry_on)

  // No overlap just flashes by.
  claim if round.close_up() is some(glimpse) and result is some(whole) {
    glimpse.layers.size < 2 or whole >= 2s
  }

  match round.phase {
    :turning => 1.8s
    :showing => 2s * ((try round.close_up()?.layers.size) - 1)
    :undressing => 1s
    :tangled => 3.5s
    :rewinding => 1.8s
    :ready | :arranging | :replay | :boarded => none
  }
}

// `elapsed` is how much of the phase's duration has been used up. That stands still during a pause,
// but `look_left`, which is the rest of the shortest look, goes on counting down, since a paused
// glimpse is still on screen.
pub type Playback {
  pub readonly round: Round,
  pub readonly is_paused: Bool = false,
  elapsed: Duration = 0s,
  look_left: Duration = shortest_look,
}

pub fn Playback.new(round: Round) -> Playback {
  claim result.round == round and not result.is_paused
  claim result.elapsed == 0s and result.look_left == 800ms

  Playback { round }
}

pub fn Playback.bookmark(self) -> Bookmark? {
  @round.bookmark(@elapsed.round_down(bookmark_step).ms())
}

// A turn comes back paused, so that no glimpse runs out while the player is finding their place.
pub fn Playback.resume(outfit: Outfit, bookmark: Bookmark) -> Playback? {
  claim if result is some(back) {
    Round.resume(outfit, bookmark) == back.round
      and back.is_paused == back.round.phase.is_watching()
      and back.look_left == 800ms
  }

  round = try Round.resume(outfit, bookmark)
  :turn(_, shown_ms) = bookmark.progress else return Playback(round)
  if shown_ms >= (try duration(round)).ms() { return none }
  Playback { round, is_paused: true, elapsed: Duration.from_ms(shown_ms) }
}

// How far the phase has got, from 0 to 1.
pub fn Playback.progress(self) -> F64 {
  duration(@round).map(whole => @elapsed.float_seconds() / whole.float_seconds()) else 0.0
}

pub fn Playback.can_end_glimpse(self) -> Bool { @round.phase == :showing and @look_left == 0s }

pub fn Playback.needs_frames(self) -> Bool {
  duration(@round) is not none and (not @is_paused or @look_left != 0s)
}

pub fn Playback.toggle_pause(edit self) { @is_paused = not @is_paused }

fn after(take round: Round, command: Command) -> Round {
  round.apply(command)
  round
}

// The player can hurry nothing on the clock but a glimpse, and only once they've had time to see
// it.
pub fn Playback.play(edit self, command: Command) {
  spec has_had_a_look = old @round.phase == :showing and old @look_left == 0s
  claim if command == :carry_on and not has_had_a_look {
    self == old self
  } else {
    @round == after(old @round, command)
  }

  claim self == if @round == old @round { old self } else { Playback(@round) }

  if command == :carry_on and not @can_end_glimpse() { return }
  next = after(@round, command)
  if next != @round { self = Playback(next) }
}

// Counts a frame, which was drawn `gap` after the one before.
pub fn Playback.tick(edit self, gap: Duration) {
  // A phase ends just when its time is up. A pause uses none of that, and a hidden tab hardly any.
  spec used = old @elapsed + gap.clamp(0s, 250ms)
  claim match duration(old @round) {
    some(whole) if not old @is_paused => if used >= whole {
      self == Playback(after(old @round, :carry_on))
    } else {
      @round == old @round and @elapsed == used and not @is_paused
    }
    else => @round == old @round and @elapsed == old @elapsed and @is_paused == old @is_paused
  }

  // Every frame that shows a glimpse is time to see it.
  claim if @round == old @round and @round.phase == :showing {
    @look_left == max(0s, old @look_left - gap.clamp(0s, 250ms))
  }

  // Nothing is missed by asking for frames only while they're needed.
  claim if not old @needs_frames() { self == old self }

  whole = duration(@round) else return
  on_screen = gap.clamp(0s, longest_frame)
  @look_left = max(0s, @look_left - on_screen)
  if @is_paused { return }
  @elapsed += on_screen
  if @elapsed >= whole { self = Playback(after(@round, :carry_on)) }
}
