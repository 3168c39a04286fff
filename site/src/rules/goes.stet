// A tab's go at an outfit, and the commands and the clock that move it on. Its parts have one
// subject each, and goes/specs.stet says what its claims mean.
import ./bookmarks { Bookmark, Cause }
import ./clues { Clue, Clues, are_true, breaks_a_clue, includes, lesson }
import ./deals { Deal }
import ./garments { Garment }
import ./judge { first_tangle, is_consistent }
import ./packing { pack }
import ./playback { Playback }
import ./records { Record }
import ./round { Command, Round }

part goes/photos, goes/skipping, goes/specs, goes/stars, goes/tabs

// `number` is how many goes had ended when this one began, so tabs with the same number are playing
// the same go. Once one of them has ended it, the others play on as practice.
pub type Go {
  pub readonly deal: Deal,
  pub readonly playback: Playback,
  pub readonly tangles: Size = 0,
  pub readonly clues: Clues = Clues {},
  pub readonly is_practice: Bool = false,
  number: Size = 0,
  is_skip_allowed: Bool = false,
}
  claim @number == 0 or @is_practice
  claim @clues.photos.size <= @deal.traveler.photos
  claim are_true(@clues, @playback.round.outfit.glimpses)
  claim if @playback.round.phase == :ready { @clues == Clues {} }
  // A replay that's on the stage is a clue.
  claim if lesson(@playback.round) is some(replay) { @clues.replays.has(replay) }

pub fn Go.new(deal: Deal, record: Record) -> Go {
  claim result.deal == deal and result.stars() is none
  claim if record.goes_ended > 0 { result.is_practice }
  claim if record == Record(0) { not result.is_practice and result.tangles == 0 }
  claim if not result.is_practice { result.tangles == record.tangles }
  claim learns_fairly(Clues {}, record, result)
  claim if record.bookmark is none {
    result.can_skip_turn() == (record.goes_ended > 0 and record.is_turn_seen)
  }

  var go = Go { deal, playback: Playback(Round(pack(deal.traveler, deal.seed))) }
  go.read_record(record)
  go
}

fn Go.has_boarded(self) -> Bool { @playback.round.phase == :boarded }

pub fn Go.toggle_pause(edit self) { @playback.toggle_pause() }

pub fn Go.play(edit self, command: Command, edit record: Record) {
  claim keeps(old record, record) and @has_boarded() == old @has_boarded()
  claim learns_fairly(old @clues, old record, self)
    and shares_clues(old self, old record, self, record)
  claim refuses_just_a_marked_order(old self, command, self)
  claim counts_a_wrong_order(old self, old record, command, self, record)
  claim saves_the_newest_order(old self, old record, command, self, record)
  claim stays_practice(old self, self) and record.is_turn_seen == old record.is_turn_seen
  claim skips_just_a_seen_turn(old self, old record, command, self, record)
  claim leaves_the_turn_fairly(old self, old record, self, record)

  // A command is meant for what was on the screen, so it's dropped if another tab has moved on.
  round = copy @playback.round
  @read_record(record)
  if @playback.round != round { return }
  if command == :skip_turn and not @can_skip_turn() { return }
  if command == :undress and @clues.rule_out(round.answer) { return }
  before = @playback.bookmark()
  @playback.play(command)
  cause: Cause = match (round.phase, command) {
    (:arranging, :move(_, _)) => :move
    (:arranging, :undress) => :hand_in
    else => :carrying_on
  }

  // An order that's handed in stands, so its tangle is counted now, before a reload can dodge it.
  if cause == :hand_in and first_tangle(round.answer, round.seen) is not none { @tangles += 1 }
  @write_progress(before, cause, edit record)
}

pub fn Go.tick(edit self, gap: Duration, edit record: Record) {
  claim learns_fairly(old @clues, old record, self)
    and shares_clues(old self, old record, self, record)
  claim if @has_boarded() == old @has_boarded() {
    keeps(old record, record)
  } else {
    record.goes_ended > @number
  }

  claim if is_under_way(old self, old record) {
    (is_under_way(self, record) or @has_boarded())
      and @is_practice == old @is_practice
      and @tangles == max(old @tangles, old record.tangles)
      and record.tangles <= @tangles
  }

  // Stars go to just one boarding, of the first go, and count the tangles of every tab.
  claim if @stars() is not none and not old @has_boarded() {
    old record.goes_ended == 0 and record.goes_ended > 0 and @tangles >= old record.tangles
  }

  // A tab that's only looked at never replaces an order.
  claim keeps_order(old record, record)

  claim stays_practice(old self, self)
  claim record.is_turn_seen
    == (old record.is_turn_seen or @playback.round.seen == @playback.round.outfit.glimpses)

  @read_record(record)
  (before, had_boarded) = (@playback.bookmark(), @has_boarded())
  @playback.tick(gap)
  @clues.learn_from(@playback.round)
  @write_turn_seen(edit record, is_at_frame: true)
  @write_progress(before, :carrying_on, edit record)

  // Boarding ends the go, unless another tab has ended it first.
  if @has_boarded() and not had_boarded and not @is_ended_in(record) { record.end_go(@number) }
}

// If another tab has ended this go already, the one after it is left alone.
pub fn Go.give_up(self, edit record: Record) {
  claim record.goes_ended > @number
  claim if old record.goes_ended > @number { identical(record, old record) }
  claim record.is_turn_seen == old record.is_turn_seen
    or (record.is_turn_seen and @playback.round.seen == @playback.round.outfit.glimpses)

  if @is_ended_in(record) { return }
  @write_turn_seen(edit record)
  record.end_go(@number)
}
