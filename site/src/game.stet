// The go that this tab is playing, and all that it keeps up to date: its record, its clock, the
// saved stars and the page's address. rules/addresses.stet decides what that opens and becomes.
import router
import storage
import widgets/dialog
import ./rules/addresses { Address, Opening }
import ./rules/deals { Deal }
import ./rules/goes { Go }
import ./rules/records { Record }
import ./rules/round { Command }
import ./rules/scores { Scores }
import ./rules/travelers { Traveler }
import ./saves

live saved_scores = storage.slot("scores", Scores {})
pub live scores = @saved_scores.value

var go = open_as_asked(address().opens(@scores.next_in_line()))

pub live deal = @go.deal
pub live traveler = @deal.traveler
pub live round = @go.playback.round
pub live is_paused = @go.playback.is_paused
pub live progress = @go.playback.progress()
pub live can_end_glimpse = @go.playback.can_end_glimpse()
pub live can_skip_turn = @go.can_skip_turn()
pub live tangles = @go.tangles
pub live clues = @go.clues
pub live photos_left = @go.photos_left()
pub live can_take_photo = @go.photo_on_offer() is not none
pub live is_practice = @go.is_practice
pub live stars = @go.stars()

// Starting a round or calling a traveler rewrites the address, which ends this.
pub live is_link_damaged = address().is_damaged

live other_tabs = storage.watch("outfit/", on.outside_change: hear_other_tabs())

fn address() -> Address {
  Address.read(router.query("traveler"), router.query("outfit"), router.query("playing"))
}

fn open(chosen: Deal) -> Go { Go(chosen, saves.load(chosen)) }

fn open_new(chosen: Traveler) -> Go { open(saves.new_deal(chosen)) }

fn resume_last_round() -> Go? {
  found = open(try saves.last_played())
  if found.playback.round.phase.is_in_progress() { found } else { none }
}

fn open_as_asked(opening: Opening) -> Go {
  match opening {
    :outfit(named) => open(named)
    :new_outfit(chosen) => open_new(chosen)
    :last_round_or_new_outfit(chosen) => resume_last_round() else open_new(chosen)
  }
}

task keep_address_with_round {
  run while @round.phase != :ready
  restart on @round.phase == :boarded

  router.replace(
    if @round.phase == :boarded { address().at_pass() } else { address().in_round(@deal) }
  )
}

// Brings a traveler to the gate in a new outfit.
pub action call_up(next: Traveler) {
  skip if running

  is_before_turn = @round.phase == :ready
  if is_before_turn and next == @traveler {
    if address().after_choosing_again(@deal) is some(named) { router.replace(named) }
    return
  }

  if @round.phase.is_in_progress() and not await offer_to_give_up() { return }
  @go = open_new(next)
  router.replace(address().after_calling(@deal, is_before_turn))
}

// Returns false if the player would rather keep playing.
fn offer_to_give_up() -> Bool {
  is_agreed = await dialog.confirm(
    "Give up this round?",
    detail: "You could play {@traveler.first_name}'s outfit again only as practice.",
    accept: "Give up",
    decline: "Keep playing",
    is_destructive: true,
  )
  if is_agreed { press((edit record) => @go.give_up(edit record)) }
  is_agreed
}

// Every step starts from the newest record, since a tab that was frozen hears nothing of the
// others. This gives that record, and whether a change to it was saved.
fn with_record(step: fn(edit Record)) -> (Record, Bool) {
  before = saves.load(@deal)
  var record = copy before
  step(edit record)
  is_change_saved = record != before and saves.save(@deal, record)
  (before, is_change_saved)
}

// A step of the player's own makes this the round played last, unless it does nothing, or another
// tab has ended the round and left none to return to.
fn press(step: fn(edit Record)) {
  was = copy @go
  (found, is_change_saved) = with_record(step)
  if (is_change_saved or @go != was) and not @go.is_ended_in(found) { saves.mark_played(@deal) }
}

fn hear_other_tabs() {
  _ = with_record((edit record) => @go.read_record_and_write_clues(edit record))
}

pub fn play(command: Command) { press((edit record) => @go.play(command, edit record)) }

pub fn take_photo() { press((edit record) => @go.take_photo(edit record)) }

pub fn toggle_pause() { press((edit _) => @go.toggle_pause()) }

fn save_score(boarded: Traveler, earned: Int) {
  @saved_scores.change(it => it.keep_best(boarded, earned))
}

task run_clock {
  // The clock stands still while the question about giving up covers the stage.
  run while @go.playback.needs_frames() and not call_up.running

  // The clock can't get around the claim in app.stet by making a press of its own.
  claim never uses saves.mark_played

  var last_frame = await Window.next_frame()
  loop {
    now = await Window.next_frame()
    gap = Duration.from_float_seconds((now - last_frame) / 1000.0) else panic("a frame had no time")
    last_frame = now
    _ = with_record((edit record) => @go.tick(gap, edit record))

    // Only the clock takes a garment off, so this is where every traveler boards.
    if @stars is some(earned) { save_score(@traveler, earned) }
  }
}
