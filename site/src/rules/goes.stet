// A tab's go at an outfit, and the record that it shares with every other go at that outfit.
import ./bookmarks { Bookmark, Cause }
import ./clues { Clue, Clues, are_true, breaks_a_clue, includes, lesson }
import ./deals { Deal }
import ./garments { Garment }
import ./judge { first_tangle, is_consistent }
import ./packing { pack }
import ./playback { Playback }
import ./records { Record }
import ./round { Command, Round }

part goes/photos, goes/skipping, goes/specs, goes/stars, goes/tabs

// `number` is how many goes had ended when this one began, so tabs with the same number are playing
// the same go. Once one of them has ended it, the others play on as practice.
pub type Go {
  pub readonly deal: Deal,
  pub readonly playback: Playback,
  pub readonly tangles: Size = 0,
  pub readonly clues: Clues = Clues {},
  pub readonly is_practice: Bool = false,
  number: Size = 0,
  is_skip_allowed: Bool = false,
}
  claim @number == 0 or @is_practice
  claim @clues.photos.size <= @deal.traveler.photos
  claim are_true(@clues, @playback.round.outfit.glimpses)
  claim if @playback.round.phase == :ready { @clues == Clues {} }
  // A replay that's on the stage is a clue.
  claim if lesson(@playback.round) is some(replay) { @clues.replays.has(replay) }

pub fn Go.new(deal: Deal, record: Record) -> Go {
  claim result.deal == deal and result.stars() is none
  claim if record.goes_ended > 0 { result.is_practice }
  claim if record == Record(0) { not result.is_practice and result.tangles == 0 }
  claim if not result.is_practice { result.tangles == record.tangles }
  claim learns_fairly(Clues {}, record, result)
  claim if record.bookmark is none {
    result.can_skip_turn() == (record.goes_ended > 0 and record.is_turn_seen)
  }

  var go = Go { deal, playback: Playback(Round(pack(deal.traveler, deal.seed))) }
  go.read_record(record)
  go
}

fn Go.has_boarded(self) -> Bool { @playback.round.phase == :boarded }

pub fn Go.toggle_pause(edit self) { @playback.toggle_pause() }

pub fn Go.play(edit self, command: Command, edit record: Record) {
  claim keeps(old record, record) and @has_boarded() == old @has_boarded()
  claim learns_fairly(old @clues, old record, self)
    and shares_clues(old self, old record, self, record)

  // An order is handed in just when it breaks no clue, whichever tab found the clue.
  claim if old @playback.round.phase == :arranging {
    (@playback.round.phase != :arranging)
      == (command == :undress and not breaks_a_clue(old @playback.round.answer, @clues))
  }

  // Each wrong order that's handed in is one tangle more, for every tab, and nothing else is.
  spec was = old @playback.round
  claim if is_under_way(old self, old record) {
    is_wrong = was.phase == :arranging
      and command == :undress
      and not @clues.rule_out(was.answer)
      and not is_consistent(was.answer, was.seen)
    is_under_way(self, record)
      and @is_practice == old @is_practice
      and @tangles == max(old @tangles, old record.tangles) + if is_wrong { 1 } else { 0 }
      and if is_wrong { record.tangles == @tangles } else { record.tangles <= @tangles }
  }

  // Only a move or a hand-in replaces the saved order. Each does, except that a move gives way to
  // an order that has yet to play out.
  claim if was.phase != :arranging or @playback.round == was {
    keeps_order(old record, record)
  } else if is_under_way(old self, old record) {
    is_waiting = old record.bookmark is some(saved) and saved.progress is :handed_in(_)
    record.bookmark
      == if is_waiting and command != :undress { old record.bookmark } else { @playback.bookmark() }
  }

  claim stays_practice(old self, self) and record.is_turn_seen == old record.is_turn_seen

  // Practice can skip a turn that has been seen, and is then saved at the list as it was dealt.
  claim if command == :skip_turn and was.phase == :ready and old record.bookmark is none {
    if old record.goes_ended > 0 and old record.is_turn_seen {
      @playback.round.phase == :arranging
        and @playback.round.answer == was.answer
        and @clues == Clues {}
        and is_under_way(self, record)
        and record.bookmark == @playback.bookmark()
    } else {
      @playback == old @playback and record == old record
    }
  }

  // No command gets a first go past its turn, or a player past glimpses that they've never seen,
  // unless it's to follow a tab that's there already.
  claim if was.phase.is_watching() and not @playback.round.phase.is_watching() {
    (old record.bookmark is some(saved) and saved.progress is not :turn(_, _))
      or (was.phase == :ready and @is_practice and record.goes_ended > 0 and record.is_turn_seen)
  }

  // A command is meant for what was on the screen, so it's dropped if another tab has moved on.
  round = copy @playback.round
  @read_record(record)
  if @playback.round != round { return }
  if command == :skip_turn and not @can_skip_turn() { return }
  if command == :undress and @clues.rule_out(round.answer) { return }
  before = @playback.bookmark()
  @playback.play(command)
  cause: Cause = match (round.phase, command) {
    (:arranging, :move(_, _)) => :move
    (:arranging, :undress) => :hand_in
    else => :carrying_on
  }

  // An order that's handed in stands, so its tangle is counted now, before a reload can dodge it.
  if cause == :hand_in and first_tangle(round.answer, round.seen) is not none { @tangles += 1 }
  @write_progress(before, cause, edit record)
}

pub fn Go.tick(edit self, gap: Duration, edit record: Record) {
  claim learns_fairly(old @clues, old record, self)
    and shares_clues(old self, old record, self, record)
  claim if @has_boarded() == old @has_boarded() {
    keeps(old record, record)
  } else {
    record.goes_ended > @number
  }

  claim if is_under_way(old self, old record) {
    (is_under_way(self, record) or @has_boarded())
      and @is_practice == old @is_practice
      and @tangles == max(old @tangles, old record.tangles)
      and record.tangles <= @tangles
  }

  // Stars go to just one boarding, of the first go, and count the tangles of every tab.
  claim if @stars() is not none and not old @has_boarded() {
    old record.goes_ended == 0 and record.goes_ended > 0 and @tangles >= old record.tangles
  }

  // A tab that's only looked at never replaces an order.
  claim keeps_order(old record, record)

  claim stays_practice(old self, self)
  claim record.is_turn_seen
    == (old record.is_turn_seen or @playback.round.seen == @playback.round.outfit.glimpses)

  @read_record(record)
  (before, had_boarded) = (@playback.bookmark(), @has_boarded())
  @playback.tick(gap)
  @clues.learn_from(@playback.round)
  @write_turn_seen(edit record, is_at_frame: true)
  @write_progress(before, :carrying_on, edit record)

  // Boarding ends the go, unless another tab has ended it first.
  if @has_boarded() and not had_boarded and not @is_ended_in(record) { record.end_go(@number) }
}

// If another tab has ended this go already, the one after it is left alone.
pub fn Go.give_up(self, edit record: Record) {
  claim record.goes_ended > @number
  claim if old record.goes_ended > @number { identical(record, old record) }
  claim record.is_turn_seen == old record.is_turn_seen
    or (record.is_turn_seen and @playback.round.seen == @playback.round.outfit.glimpses)

  if @is_ended_in(record) { return }
  @write_turn_seen(edit record)
  record.end_go(@number)
}
