// The round that's being played, and the stars that are saved.
import router
import storage
import ./rules/packing { pack }
import ./rules/playback { Playback }
import ./rules/round { Command, Round }
import ./rules/scores { Scores }
import ./rules/travelers { Traveler }

live saved_scores = storage.slot("scores", Scores {})
pub live scores = @saved_scores.value

pub var traveler = linked_traveler() else @scores.next_in_line()
pub var seed = linked_seed() else fresh_seed()
var playback = Playback(Round(pack(@traveler, @seed)))

pub live round = @playback.round
pub live is_paused = @playback.is_paused
pub live progress = @playback.progress()
pub live can_skip = @playback.can_skip()

fn linked_traveler() -> Traveler? { Traveler.from_name(try router.query("traveler")) }

fn linked_seed() -> u32? {
  digits = try router.query("outfit")
  u32.of(try digits.to_int())
}

fn fresh_seed() -> u32 { u32(Random.below(1_000_000)) }

// Brings a traveler to the gate in a new outfit.
pub fn call_up(next: Traveler) {
  @traveler = next
  @seed = fresh_seed()
  @playback = Playback(Round(pack(next, @seed)))

  // Otherwise a reload would go back to the outfit in a friend's link.
  if router.query("outfit") is not none { router.replace("./") }
}

pub fn play(command: Command) { @playback.play(command) }

pub fn toggle_pause() { @playback.toggle_pause() }

fn save_score(boarded: Traveler, stars: Int) {
  @saved_scores.change(it => it.record(boarded, stars))
}

task run_clock {
  run while @playback.needs_frames()

  var last_frame = await Window.next_frame()
  loop {
    now = await Window.next_frame()
    gap = Duration.from_float_seconds((now - last_frame) / 1000.0) else panic("a frame had no time")
    last_frame = now
    @playback.tick(gap)

    // Only the clock takes a garment off, so this is where every traveler boards.
    if @round.phase == :boarded { save_score(@traveler, @round.stars()) }
  }
}
