// The round that's being played, and the stars that are saved.
import router
import storage
import widgets/dialog
import ./rules/goes { Go, Record }
import ./rules/packing { Deal, pack }
import ./rules/round { Command }
import ./rules/scores { Scores }
import ./rules/travelers { Traveler }
import ./saves

live saved_scores = storage.slot("scores", Scores {})
pub live scores = @saved_scores.value

pub var deal = linked_deal(@scores.next_in_line())
var go = open(@deal)

pub live traveler = @deal.traveler
pub live round = @go.playback.round
pub live is_paused = @go.playback.is_paused
pub live progress = @go.playback.progress()
pub live can_skip = @go.playback.can_skip()
pub live tangles = @go.tangles
pub live is_practice = @go.is_practice
pub live stars = @go.stars()

live other_tabs = storage.watch("outfit/", on.outside_change: @go.catch_up(saves.load(@deal)))

fn linked_traveler() -> Traveler? { Traveler.from_name(try router.query("traveler")) }

fn linked_seed() -> u32? {
  digits = try router.query("outfit")
  u32.of(try digits.to_int())
}

fn linked_deal(next_in_line: Traveler) -> Deal {
  chosen = linked_traveler() else next_in_line
  Deal { traveler: chosen, seed: linked_seed() else return saves.new_deal(chosen) }
}

fn open(chosen: Deal) -> Go { Go(pack(chosen.traveler, chosen.seed), saves.load(chosen)) }

// Brings a traveler to the gate in a new outfit.
pub action call_up(next: Traveler) {
  skip if running

  if @round.phase == :ready and next == @traveler { return }
  if @round.phase.is_in_progress() {
    is_agreed = await dialog.confirm(
      "Give up this round?",
      detail: "You could play {@traveler.first_name}'s outfit again only as practice.",
      accept: "Give up",
      decline: "Keep playing",
      is_destructive: true,
    )
    if not is_agreed { return }
    with_record((edit record) => @go.give_up(edit record))
  }

  @deal = saves.new_deal(next)
  @go = open(@deal)

  // Otherwise a reload would go back to the outfit in a friend's link.
  if router.query("outfit") is not none { router.replace("./") }
}

// Every step starts from the newest record, since a tab that was frozen hears nothing of the
// others.
fn with_record(step: fn(edit Record)) {
  before = saves.load(@deal)
  var record = copy before
  step(edit record)
  if record != before { saves.save(@deal, record) }
}

pub fn play(command: Command) { with_record((edit record) => @go.play(command, edit record)) }

pub fn toggle_pause() { @go.toggle_pause() }

fn save_score(boarded: Traveler, earned: Int) {
  @saved_scores.change(it => it.record(boarded, earned))
}

task run_clock {
  // The clock stands still while the question about giving up covers the stage.
  run while @go.playback.needs_frames() and not call_up.running

  var last_frame = await Window.next_frame()
  loop {
    now = await Window.next_frame()
    gap = Duration.from_float_seconds((now - last_frame) / 1000.0) else panic("a frame had no time")
    last_frame = now
    with_record((edit record) => @go.tick(gap, edit record))

    // Only the clock takes a garment off, so this is where every traveler boards.
    if @stars is some(earned) { save_score(@traveler, earned) }
  }
}
