// How a go keeps in step with its other tabs, through the record. To read the record changes only
// the go, and to write changes only the record.
part of goes

pub fn Go.is_ended_in(self, record: Record) -> Bool { record.goes_ended > @number }

// Takes in what other tabs have done. In the turn it follows them, so that no glimpse is shown a
// second time. After that, each tab has its own list.
pub fn Go.read_record(edit self, record: Record) {
  claim if not old @playback.round.phase.is_watching() { identical(@playback, old @playback) }
  claim @has_boarded() == old @has_boarded()
  claim learns_fairly(old @clues, record, self)
  claim stays_practice(old self, self)

  // A tab that plays on as practice keeps its own clues, and gets none from the next go.
  claim if old @playback.round.phase != :ready and record.goes_ended != @number {
    @clues == old @clues
  }

  if @has_boarded() { return }
  if @playback.round.phase == :ready { return @read_before_turn(record) }
  if @is_ended_in(record) { @is_practice = true }
  if record.goes_ended != @number { return }

  @tangles = max(@tangles, record.tangles)
  @read_clues(record)
  (some(mine), some(saved)) = (@playback.bookmark(), record.bookmark) else return
  if mine.is_behind(saved) and Playback.resume(@playback.round.outfit, saved) is some(on) {
    @go_to(on)
  }
}

// A go that can't be resumed has been had all the same, so the one after it isn't the first.
fn Go.read_before_turn(edit self, record: Record) {
  (@number, @tangles, @is_practice) = (record.goes_ended, record.tangles, record.goes_ended > 0)
  if record.bookmark is some(saved) {
    match Playback.resume(@playback.round.outfit, saved) {
      some(resumed) => {
        @go_to(resumed)
        @read_clues(record)
      }
      none => (@number, @tangles, @is_practice) = (record.goes_ended + 1, 0, true)
    }
  }

  @read_turn_seen(record)
}

// A round may be resumed at its replay, which is then a clue.
fn Go.go_to(edit self, take resumed: Playback) {
  proved require resumed.round.outfit == @playback.round.outfit and resumed.round.phase != :ready

  @playback = resumed
  @clues.learn_from(@playback.round)
}

fn Go.read_clues(edit self, record: Record) {
  proved require @playback.round.phase != :ready

  if record.clues != @clues {
    @clues.pool(record.clues, @playback.round.outfit.glimpses, @deal.traveler.photos)
  }
}

// For when another tab has saved. If its save crossed with this one's, the record may lack a clue.
pub fn Go.read_record_and_write_clues(edit self, edit record: Record) {
  claim learns_fairly(old @clues, old record, self)
    and shares_clues(old self, old record, self, record)
  claim record == Record { ..old record, clues: record.clues }
  claim stays_practice(old self, self)

  @read_record(record)
  @write_clues(edit record)
}

// The bookmark is left alone, since a tab that's paused has an older time in its own.
fn Go.write_clues(self, edit record: Record) {
  if record.goes_ended == @number and record.bookmark is not none { record.clues = @clues }
}

// Puts a round in progress in the record, if it has moved on from the bookmark `before`.
fn Go.write_progress(self, before: Bookmark?, cause: Cause, edit record: Record) {
  mine = @playback.bookmark() else return
  if mine == before or @is_ended_in(record) { return }
  bookmark = match record.bookmark {
    some(saved) if record.goes_ended == @number and not mine.replaces(saved, cause) => copy saved
    else => mine
  }

  record = Record { ..record, goes_ended: @number, tangles: @tangles, bookmark, clues: @clues }
}
