// How a go reads and writes the record, which keeps its tabs in step.
part of goes

pub fn Go.is_ended_in(self, record: Record) -> Bool { record.goes_ended > @number }

// Takes in what other tabs have done. In the turn it follows them, so that no glimpse is shown a
// second time. After that, each tab has its own list.
pub fn Go.catch_up(edit self, record: Record) {
  claim if not old @playback.round.phase.is_watching() { identical(@playback, old @playback) }
  claim @has_boarded() == old @has_boarded()
  claim learns_fairly(old @clues, record, self)
  claim stays_practice(old self, self)

  // A tab that plays on as practice keeps its own clues, and gets none from the next go.
  claim if old @playback.round.phase != :ready and record.goes_ended != @number {
    @clues == old @clues
  }

  if @has_boarded() { return }
  if @playback.round.phase == :ready { return @join(record) }
  if @is_ended_in(record) { @is_practice = true }
  if record.goes_ended != @number { return }

  @tangles = max(@tangles, record.tangles)
  if record.clues != @clues {
    @clues.pool(record.clues, @playback.round.outfit.glimpses, @deal.traveler.photos)
  }

  (some(mine), some(saved)) = (@playback.bookmark(), record.bookmark) else return
  if mine.is_behind(saved) and Playback.resume(@playback.round.outfit, saved) is some(on) {
    @playback = on
    @clues.learn_from(@playback.round)
  }
}

// A go that can't be resumed has been had all the same, so the one after it isn't the first.
fn Go.join(edit self, record: Record) {
  (@number, @tangles) = (record.goes_ended, record.tangles)
  @was_turn_seen = record.is_turn_seen
  if record.bookmark is some(saved) {
    match Playback.resume(@playback.round.outfit, saved) {
      some(resumed) => {
        @playback = resumed
        @clues.pool(record.clues, @playback.round.outfit.glimpses, @deal.traveler.photos)
        @clues.learn_from(@playback.round)
      }
      none => (@number, @tangles) = (record.goes_ended + 1, 0)
    }
  }

  @is_practice = @number > 0
}

// Catches up, and puts in the record any clue that it lacks, as when another tab's save crossed
// with this one's.
pub fn Go.share(edit self, edit record: Record) {
  claim learns_fairly(old @clues, old record, self)
    and shares_clues(old self, old record, self, record)
  claim record == Record { ..old record, clues: record.clues }
  claim stays_practice(old self, self)

  @catch_up(record)
  @note_clues(edit record)
}

// The bookmark is left alone, since a tab that's paused has an older time in its own.
fn Go.note_clues(self, edit record: Record) {
  if record.goes_ended == @number and record.bookmark is not none { record.clues = @clues }
}

fn Go.note(self, cause: Cause, edit record: Record) {
  if @is_ended_in(record) { return }
  mine = @playback.bookmark() else return record.end_go(@number)
  bookmark = match record.bookmark {
    some(saved) if record.goes_ended == @number and not mine.replaces(saved, cause) => copy saved
    else => mine
  }

  record = Record { ..record, goes_ended: @number, tangles: @tangles, bookmark, clues: @clues }
}
