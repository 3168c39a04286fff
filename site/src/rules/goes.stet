// A tab's go at an outfit, and the record that it shares with every other go at that outfit.
import ./bookmarks { Cause }
import ./clues { Clue, Clues, are_true, breaks_a_clue, includes, lesson }
import ./deals { Deal }
import ./garments { Garment }
import ./judge { first_tangle, is_consistent }
import ./packing { pack }
import ./playback { Playback }
import ./records { Record }
import ./round { Command, Round }

// `number` is how many goes had ended when this one began, so tabs with the same number are playing
// the same go. Once one of them has ended it, the others play on as practice.
pub type Go {
  pub readonly deal: Deal,
  pub readonly playback: Playback,
  pub readonly tangles: Size = 0,
  pub readonly clues: Clues = Clues {},
  pub readonly is_practice: Bool = false,
  number: Size = 0,
  was_turn_seen: Bool = false,
}
  claim @number == 0 or @is_practice
  claim @clues.photos.size <= @deal.traveler.photos
  claim are_true(@clues, @playback.round.outfit.glimpses)
  claim if @playback.round.phase == :ready { @clues == Clues {} }
  // A replay that's on the stage is a clue.
  claim if lesson(@playback.round) is some(replay) { @clues.replays.has(replay) }

pub fn Go.new(deal: Deal, record: Record) -> Go {
  claim result.deal == deal and result.stars() is none
  claim if record.goes_ended > 0 { result.is_practice }
  claim if record == Record(0) { not result.is_practice and result.tangles == 0 }
  claim if not result.is_practice { result.tangles == record.tangles }
  claim learns_fairly(Clues {}, record, result)
  claim if record.bookmark is none {
    result.can_skip_turn() == (record.goes_ended > 0 and record.is_turn_seen)
  }

  var go = Go { deal, playback: Playback(Round(pack(deal.traveler, deal.seed))) }
  go.catch_up(record)
  go
}

fn Go.has_boarded(self) -> Bool { @playback.round.phase == :boarded }

pub fn Go.is_ended_in(self, record: Record) -> Bool { record.goes_ended > @number }

// The stars that have been earned.
pub fn Go.stars(self) -> Int? {
  claim (result is not none) == (@playback.round.phase == :boarded and not @is_practice)
  claim if result is some(stars) {
    stars == match @tangles {
      0 => 3
      1 => 2
      else => 1
    }
  }

  if not @has_boarded() or @is_practice { return none }
  max(1, 3 - @tangles)
}

// Takes in what other tabs have done. In the turn it follows them, so that no glimpse is shown a
// second time. After that, each tab has its own list.
pub fn Go.catch_up(edit self, record: Record) {
  claim if not old @playback.round.phase.is_watching() { identical(@playback, old @playback) }
  claim @has_boarded() == old @has_boarded()
  claim learns_fairly(old @clues, record, self)
  claim stays_practice(old self, self)

  // A tab that plays on as practice keeps its own clues, and gets none from the next go.
  claim if old @playback.round.phase != :ready and record.goes_ended != @number {
    @clues == old @clues
  }

  if @has_boarded() { return }
  if @playback.round.phase == :ready { return @join(record) }
  if @is_ended_in(record) { @is_practice = true }
  if record.goes_ended != @number { return }

  @tangles = max(@tangles, record.tangles)
  if record.clues != @clues {
    @clues.pool(record.clues, @playback.round.outfit.glimpses, @deal.traveler.photos)
  }

  (some(mine), some(saved)) = (@playback.bookmark(), record.bookmark) else return
  if mine.is_behind(saved) and Playback.resume(@playback.round.outfit, saved) is some(on) {
    @playback = on
    @clues.learn_from(@playback.round)
  }
}

// A go that can't be resumed has been had all the same, so the one after it isn't the first.
fn Go.join(edit self, record: Record) {
  (@number, @tangles) = (record.goes_ended, record.tangles)
  @was_turn_seen = record.is_turn_seen
  if record.bookmark is some(saved) {
    match Playback.resume(@playback.round.outfit, saved) {
      some(resumed) => {
        @playback = resumed
        @clues.pool(record.clues, @playback.round.outfit.glimpses, @deal.traveler.photos)
        @clues.learn_from(@playback.round)
      }
      none => (@number, @tangles) = (record.goes_ended + 1, 0)
    }
  }

  @is_practice = @number > 0
}

// Catches up, and puts in the record any clue that it lacks, as when another tab's save crossed
// with this one's.
pub fn Go.share(edit self, edit record: Record) {
  claim learns_fairly(old @clues, old record, self)
    and shares_clues(old self, old record, self, record)
  claim record == Record { ..old record, clues: record.clues }
  claim stays_practice(old self, self)

  @catch_up(record)
  @note_clues(edit record)
}

// The bookmark is left alone, since a tab that's paused has an older time in its own.
fn Go.note_clues(self, edit record: Record) {
  if record.goes_ended == @number and record.bookmark is not none { record.clues = @clues }
}

// A tangle has to be on an overlap that was on screen, and a go that was given up early in its turn
// has left some unseen.
pub fn Go.can_skip_turn(self) -> Bool {
  @playback.round.phase == :ready and @is_practice and @was_turn_seen
}

pub fn Go.toggle_pause(edit self) { @playback.toggle_pause() }

pub fn Go.photos_left(self) -> Size { @deal.traveler.photos - @clues.photos.size }

// The photo that could be taken now.
pub fn Go.photo_on_offer(self) -> Clue? {
  claim (result is not none)
    == (@playback.round.phase == :showing
      and @clues.photos.size < @deal.traveler.photos
      and every photo in @clues.photos { photo.number != @playback.round.seen.size })

  round = @playback.round
  if round.phase != :showing or @photos_left() == 0 { return none }
  photo = Clue { number: round.seen.size, glimpse: try round.close_up() }
  if @clues.photos.has(photo) { none } else { photo }
}

// A photo is of what was on the screen, so none is taken if another tab has moved on.
pub fn Go.take_photo(edit self, edit record: Record) {
  claim shares_clues(old self, old record, self, record)
  claim record == Record { ..old record, clues: record.clues }
  claim stays_practice(old self, self)

  // A new photo is of the glimpse that was on the stage, and is saved if the round is.
  spec was = old @playback.round
  claim every photo in @clues.photos {
    old @clues.photos.has(photo)
      or old record.clues.photos.has(photo)
      or (was.phase == :showing
        and was.close_up() == photo.glimpse
        and photo.number == was.seen.size
        and if is_under_way(self, record) and record.bookmark is not none {
          record.clues.photos.has(photo)
        })
  }

  claim every replay in @clues.replays {
    old @clues.replays.has(replay)
      or old record.clues.replays.has(replay)
      or lesson(@playback.round) == replay
  }

  // Unless another tab is ahead, the clock is left alone, and a photo that's allowed is taken.
  claim if is_under_way(old self, old record) and old record.bookmark == old @playback.bookmark() {
    @playback == old @playback
      and if old record.clues == old @clues
          and was.phase == :showing
          and old @clues.photos.size < @deal.traveler.photos {
            includes(@clues, old @clues)
              and any photo in @clues.photos { photo.number == was.seen.size }
          }
  }

  wanted = @photo_on_offer()
  @catch_up(record)
  photo = @photo_on_offer() else return
  if wanted != photo { return }

  @clues.pool(Clues { photos: [photo] }, @playback.round.outfit.glimpses, @deal.traveler.photos)
  @note_clues(edit record)
}

// No tangle is forgotten, no go that has ended comes back, and a saved round stays saved.
spec fn keeps(before: Record, after: Record) -> Bool {
  before.goes_ended <= after.goes_ended
    and if before.goes_ended == after.goes_ended { before.tangles <= after.tangles }
    and if before.bookmark is not none { after.bookmark is not none }
}

// Once the turn is over, the saved order stays. It may get further in playing out, but it never
// goes back, and one that's at the list stays there.
spec fn keeps_order(before: Record, after: Record) -> Bool {
  saved = before.bookmark else return true
  if after.goes_ended > before.goes_ended or saved.progress is :turn(_, _) { return true }
  after.bookmark is some(kept)
    and kept.answer == saved.answer
    and match (saved.progress, kept.progress) {
      (:handed_in(removed), :handed_in(further)) => removed <= further
      (:handed_in(_) | :replay, :replay) | (:replay | :list, :list) => true
      else => false
    }
}

// A round that's under way as practice never comes to earn stars, whatever happens to its record.
spec fn stays_practice(before: Go, after: Go) -> Bool {
  if before.is_practice and before.playback.round.phase != :ready {
    after.is_practice and after.playback.round.phase != :ready and after.stars() is none
  }
}

// The round is in progress, and no tab has ended it.
spec fn is_under_way(go: Go, record: Record) -> Bool {
  go.playback.round.phase.is_in_progress() and record.goes_ended == go.number
}

// Each clue was the tab's already, or is in the record, or is the replay that's on the stage.
spec fn learns_fairly(before: Clues, record: Record, go: Go) -> Bool {
  (every photo in go.clues.photos { before.photos.has(photo) or record.clues.photos.has(photo) })
    and every replay in go.clues.replays {
      before.replays.has(replay)
        or record.clues.replays.has(replay)
        or lesson(go.playback.round) == replay
    }
}

// The record gets no clues but the tab's. Until the go ends, the tab has every clue that was saved,
// so that a photo from any tab uses up the allowance of all.
spec fn shares_clues(before: Go, saved: Record, go: Go, record: Record) -> Bool {
  (record.clues == saved.clues
      or record.clues == go.clues
      or record == Record { ..Record(go.number + 1), is_turn_seen: record.is_turn_seen })
    and if is_under_way(before, saved)
        and are_true(saved.clues, before.playback.round.outfit.glimpses)
        and saved.clues.photos.size <= before.deal.traveler.photos {
          includes(go.clues, saved.clues)
        }
}

pub fn Go.play(edit self, command: Command, edit record: Record) {
  claim keeps(old record, record) and @has_boarded() == old @has_boarded()
  claim learns_fairly(old @clues, old record, self)
    and shares_clues(old self, old record, self, record)

  // An order is handed in just when it breaks no clue, whichever tab found the clue.
  claim if old @playback.round.phase == :arranging {
    (@playback.round.phase != :arranging)
      == (command == :undress and not breaks_a_clue(old @playback.round.answer, @clues))
  }

  // Each wrong order that's handed in is one tangle more, for every tab, and nothing else is.
  spec was = old @playback.round
  claim if is_under_way(old self, old record) {
    is_wrong = was.phase == :arranging
      and command == :undress
      and not @clues.rule_out(was.answer)
      and not is_consistent(was.answer, was.seen)
    is_under_way(self, record)
      and @is_practice == old @is_practice
      and @tangles == max(old @tangles, old record.tangles) + if is_wrong { 1 } else { 0 }
      and if is_wrong { record.tangles == @tangles } else { record.tangles <= @tangles }
  }

  // Only a move or a hand-in replaces the saved order. Each does, except that a move gives way to
  // an order that has yet to play out.
  claim if was.phase != :arranging or @playback.round == was {
    keeps_order(old record, record)
  } else if is_under_way(old self, old record) {
    is_waiting = old record.bookmark is some(saved) and saved.progress is :handed_in(_)
    record.bookmark
      == if is_waiting and command != :undress { old record.bookmark } else { @playback.bookmark() }
  }

  claim stays_practice(old self, self) and record.is_turn_seen == old record.is_turn_seen

  // Practice can skip a turn that has been seen, and is then saved at the list as it was dealt.
  claim if command == :skip_turn and was.phase == :ready and old record.bookmark is none {
    if old record.goes_ended > 0 and old record.is_turn_seen {
      @playback.round.phase == :arranging
        and @playback.round.answer == was.answer
        and @clues == Clues {}
        and is_under_way(self, record)
        and record.bookmark == @playback.bookmark()
    } else {
      @playback == old @playback and record == old record
    }
  }

  // No command gets a first go past its turn, or a player past glimpses that they've never seen,
  // unless it's to follow a tab that's there already.
  claim if was.phase.is_watching() and not @playback.round.phase.is_watching() {
    (old record.bookmark is some(saved) and saved.progress is not :turn(_, _))
      or (was.phase == :ready and @is_practice and record.goes_ended > 0 and record.is_turn_seen)
  }

  // A command is meant for what was on the screen, so it's dropped if another tab has moved on.
  round = copy @playback.round
  @catch_up(record)
  if @playback.round != round { return }
  if command == :skip_turn and not @can_skip_turn() { return }
  if command == :undress and @clues.rule_out(round.answer) { return }
  before = @playback.bookmark()
  @playback.play(command)
  cause: Cause = match (round.phase, command) {
    (:arranging, :move(_, _)) => :move
    (:arranging, :undress) => :hand_in
    else => :carrying_on
  }

  // An order that's handed in stands, so its tangle is counted now, before a reload can dodge it.
  if cause == :hand_in and first_tangle(round.answer, round.seen) is not none { @tangles += 1 }
  if @playback.bookmark() != before { @note(cause, edit record) }
}

pub fn Go.tick(edit self, gap: Duration, edit record: Record) {
  claim learns_fairly(old @clues, old record, self)
    and shares_clues(old self, old record, self, record)
  claim if @has_boarded() == old @has_boarded() {
    keeps(old record, record)
  } else {
    record.goes_ended > @number
  }

  claim if is_under_way(old self, old record) {
    (is_under_way(self, record) or @has_boarded())
      and @is_practice == old @is_practice
      and @tangles == max(old @tangles, old record.tangles)
      and record.tangles <= @tangles
  }

  // Stars go to just one boarding, of the first go, and count the tangles of every tab.
  claim if @stars() is not none and not old @has_boarded() {
    old record.goes_ended == 0 and record.goes_ended > 0 and @tangles >= old record.tangles
  }

  // A tab that's only looked at never replaces an order.
  claim keeps_order(old record, record)

  claim stays_practice(old self, self)
  claim record.is_turn_seen
    == (old record.is_turn_seen or @playback.round.seen == @playback.round.outfit.glimpses)

  @catch_up(record)
  before = @playback.bookmark()
  @playback.tick(gap)
  @clues.learn_from(@playback.round)

  // This waits for a frame, since a hidden tab gets to each glimpse without showing it.
  if @playback.round.is_turn_seen() { record.is_turn_seen = true }
  if @playback.bookmark() != before { @note(:carrying_on, edit record) }
}

// If another tab has ended this go already, the one after it is left alone.
pub fn Go.give_up(self, edit record: Record) {
  claim record.goes_ended > @number
  claim if old record.goes_ended > @number { identical(record, old record) }
  claim record.is_turn_seen == old record.is_turn_seen
    or (record.is_turn_seen and @playback.round.seen == @playback.round.outfit.glimpses)

  if @is_ended_in(record) { return }

  // A round that was saved before there was skipping can be past its turn, and have had no frame.
  if not @playback.round.phase.is_watching() { record.is_turn_seen = true }
  record.end_go(@number)
}

fn Go.note(self, cause: Cause, edit record: Record) {
  if @is_ended_in(record) { return }
  mine = @playback.bookmark() else return record.end_go(@number)
  bookmark = match record.bookmark {
    some(saved) if record.goes_ended == @number and not mine.replaces(saved, cause) => copy saved
    else => mine
  }

  record = Record { ..record, goes_ended: @number, tangles: @tangles, bookmark, clues: @clues }
}

// No clue ever stands in the way of an order that fits every glimpse.
pub proof fn never_misleads(go: Go, order: [Garment]) {
  claim if is_consistent(order, go.playback.round.outfit.glimpses) {
    not go.clues.rule_out(order)
      and every row in 0..order.size { go.clues.mark(order, row) is none }
  }
}
