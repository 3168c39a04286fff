// The round that's being played, and the stars that are saved.
import router
import storage
import widgets/dialog
import ./rules/addresses { Address }
import ./rules/deals { Deal }
import ./rules/goes { Go, Record }
import ./rules/round { Command }
import ./rules/scores { Scores }
import ./rules/travelers { Traveler }
import ./saves

live saved_scores = storage.slot("scores", Scores {})
pub live scores = @saved_scores.value

var go = open_address(address(), @scores.next_in_line())

pub live deal = @go.deal
pub live traveler = @deal.traveler
pub live round = @go.playback.round
pub live is_paused = @go.playback.is_paused
pub live progress = @go.playback.progress()
pub live can_end_glimpse = @go.playback.can_end_glimpse()
pub live can_skip_turn = @go.can_skip_turn()
pub live tangles = @go.tangles
pub live clues = @go.clues
pub live photos_left = @go.photos_left()
pub live can_take_photo = @go.photo_on_offer() is not none
pub live is_practice = @go.is_practice
pub live stars = @go.stars()

// Starting a round or calling a traveler rewrites the address, which ends this.
pub live is_link_damaged = address().is_damaged

live other_tabs =
  storage.watch("outfit/", on.outside_change: with_record((edit record) => @go.share(edit record)))

fn address() -> Address {
  Address.read(router.query("traveler"), router.query("outfit"), router.query("playing"))
}

fn open(chosen: Deal) -> Go { Go(chosen, saves.load(chosen)) }

fn resume(chosen: Deal?) -> Go? {
  found = open(try chosen)
  if found.playback.round.phase.is_in_progress() { found } else { none }
}

fn open_address(asked: Address, next_in_line: Traveler) -> Go {
  if asked.deal() is some(named) { return open(named) }
  is_plain = asked.traveler is none and asked.seed is none
  if is_plain and resume(saves.last_played()) is some(last) { return last }

  chosen = asked.traveler else next_in_line
  seed = asked.seed else return open(saves.new_deal(chosen))
  open(Deal { traveler: chosen, seed })
}

fn name_in_address(playing: Deal?) { router.replace(Address { ..address(), playing }.href()) }

// A reload has to return to this tab's round, even if another tab's was played since. After
// boarding it has to move on, so the address stops naming the round.
task name_round_in_address {
  run while @round.phase != :ready
  restart on @round.phase == :boarded

  name_in_address(if @round.phase == :boarded { none } else { @deal })
}

// Brings a traveler to the gate in a new outfit, and names it in the address for a reload to find.
pub action call_up(next: Traveler) {
  skip if running

  if @round.phase == :ready and next == @traveler {
    // The outfit stays, so the note about a damaged link has to stay too.
    if not @is_link_damaged { name_in_address(@deal) }
    return
  }

  if @round.phase.is_in_progress() {
    is_agreed = await dialog.confirm(
      "Give up this round?",
      detail: "You could play {@traveler.first_name}'s outfit again only as practice.",
      accept: "Give up",
      decline: "Keep playing",
      is_destructive: true,
    )
    if not is_agreed { return }
    press((edit record) => @go.give_up(edit record))
  }

  // An address that asks for just a traveler keeps them through its first round, for a reload at
  // the pass.
  keeps_traveler = @round.phase == :ready and router.query("outfit") is none
  asked_for = if keeps_traveler { address().traveler } else { none }
  @go = open(saves.new_deal(next))
  router.replace(Address { traveler: asked_for, seed: none, playing: @deal }.href())
}

// Every step starts from the newest record, since a tab that was frozen hears nothing of the
// others.
fn with_record(step: fn(edit Record)) {
  before = saves.load(@deal)
  var record = copy before
  step(edit record)
  if record != before { saves.save(@deal, record) }
}

// A step of the player's own makes this the round played last, unless it does nothing, or another
// tab has ended the round and left none to return to.
fn press(step: fn(edit Record)) {
  (was, saved) = (copy @go, saves.load(@deal))
  with_record(step)
  has_changed = @go != was or saves.load(@deal) != saved
  if has_changed and not @go.is_ended_in(saved) { saves.mark_played(@deal) }
}

pub fn play(command: Command) { press((edit record) => @go.play(command, edit record)) }

pub fn take_photo() { press((edit record) => @go.take_photo(edit record)) }

pub fn toggle_pause() { press((edit _) => @go.toggle_pause()) }

fn save_score(boarded: Traveler, earned: Int) {
  @saved_scores.change(it => it.keep_best(boarded, earned))
}

task run_clock {
  // The clock stands still while the question about giving up covers the stage.
  run while @go.playback.needs_frames() and not call_up.running

  // The clock can't get around the claim in app.stet by making a press of its own.
  claim never uses saves.mark_played

  var last_frame = await Window.next_frame()
  loop {
    now = await Window.next_frame()
    gap = Duration.from_float_seconds((now - last_frame) / 1000.0) else panic("a frame had no time")
    last_frame = now
    with_record((edit record) => @go.tick(gap, edit record))

    // Only the clock takes a garment off, so this is where every traveler boards.
    if @stars is some(earned) { save_score(@traveler, earned) }
  }
}
