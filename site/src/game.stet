// The round that's being played, and the clock that moves it along.
import router
import storage
import ./rules/packing { pack }
import ./rules/round { Command, Round }
import ./rules/scores { Scores }
import ./rules/timing { duration, shortest_look }
import ./rules/travelers { Traveler }

// A longer gap between frames counts as this many seconds, so a glimpse can't run out unseen while
// the tab is hidden or the device is stalled.
const longest_frame = 0.25

live saved_scores = storage.slot("scores", Scores {})
pub live scores = @saved_scores.value

pub var traveler = linked_traveler() else @scores.next_in_line()
pub var seed = linked_seed() else fresh_seed()
pub var round = Round(pack(@traveler, @seed))
pub var is_paused = false
var seconds_in_phase = 0.0

pub live progress = duration(@round).map(whole => @seconds_in_phase / whole) else 0.0
pub live can_skip = @round.phase == :showing and @seconds_in_phase >= shortest_look

fn linked_traveler() -> Traveler? { Traveler.from_name(try router.query("traveler")) }

fn linked_seed() -> u32? {
  digits = try router.query("outfit")
  u32.of(try digits.to_int())
}

fn fresh_seed() -> u32 { u32(Random.below(1_000_000)) }

// Brings a traveler to the gate in a new outfit.
pub fn call_up(next: Traveler) {
  @traveler = next
  @seed = fresh_seed()
  @round = Round(pack(next, @seed))

  // Otherwise a reload would go back to the outfit in a friend's link.
  if router.query("outfit") is not none { router.replace("./") }
}

pub fn play(command: Command) {
  before = (@round.phase, @round.removed)
  @round.apply(command)
  if (@round.phase, @round.removed) == before { return }
  @seconds_in_phase = 0.0
  @is_paused = false
  if @round.phase == :boarded { save_score(@traveler, @round.stars()) }
}

fn save_score(boarded: Traveler, stars: Int) {
  @saved_scores.change(it => it.record(boarded, stars))
}

pub fn toggle_pause() { @is_paused = not @is_paused }

pub fn skip_glimpse() {
  if @can_skip { play(:carry_on) }
}

task run_clock {
  run while duration(@round) is not none and not @is_paused

  var last_frame = await Window.next_frame()
  loop {
    now = await Window.next_frame()
    @seconds_in_phase += min((now - last_frame) / 1000.0, longest_frame)
    last_frame = now
    if @progress >= 1.0 { play(:carry_on) }
  }
}
