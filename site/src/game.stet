// The round that's being played, and the clock that moves it along.
import ./rules/packing { pack }
import ./rules/round { Command, Round }
import ./rules/timing { duration, shortest_look }
import ./rules/travelers { Traveler }

// A longer gap between frames counts as this many seconds, so a glimpse can't run out unseen while
// the tab is hidden or the device is stalled.
const longest_frame = 0.25

pub var traveler = Traveler.milo
pub var round = Round(pack(@traveler, 1))
pub var is_paused = false
var seconds_in_phase = 0.0

pub live progress = duration(@round).map(whole => @seconds_in_phase / whole) else 0.0
pub live can_skip = @round.phase == :showing and @seconds_in_phase >= shortest_look

pub fn play(command: Command) {
  before = (@round.phase, @round.removed)
  @round.apply(command)
  if (@round.phase, @round.removed) != before {
    @seconds_in_phase = 0.0
    @is_paused = false
  }
}

pub fn toggle_pause() { @is_paused = not @is_paused }

pub fn skip_glimpse() {
  if @can_skip { play(:carry_on) }
}

task run_clock {
  run while duration(@round) is not none and not @is_paused

  var last_frame = await Window.next_frame()
  loop {
    now = await Window.next_frame()
    @seconds_in_phase += min((now - last_frame) / 1000.0, longest_frame)
    last_frame = now
    if @progress >= 1.0 { play(:carry_on) }
  }
}
