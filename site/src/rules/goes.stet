// A tab's go at an outfit, and the record that it shares with every other go at that outfit.
import json { Json }
import ./bookmarks { Bookmark }
import ./judge { first_tangle, is_consistent }
import ./packing { Deal, pack }
import ./playback { Playback }
import ./round { Command, Round }

// `goes_ended` counts those that were boarded or given up, and the rest is about the go after them.
pub data Record { goes_ended: Size, tangles: Size, bookmark: Bookmark? = none }
pub Record is Json { is_saved = true }

pub fn Record.new(goes_ended: Size) -> Record { Record { goes_ended, tangles: 0 } }

// `number` is how many goes had ended when this one began, so tabs with the same number are playing
// the same go. Once one of them has ended it, the others play on as practice.
pub type Go {
  pub readonly deal: Deal,
  pub readonly playback: Playback,
  pub readonly tangles: Size = 0,
  pub readonly is_practice: Bool = false,
  number: Size = 0,
}
  claim @number == 0 or @is_practice

pub fn Go.new(deal: Deal, record: Record) -> Go {
  var go = Go { deal, playback: Playback(Round(pack(deal.traveler, deal.seed))) }
  go.catch_up(record)
  go
}

// The stars that have been earned.
pub fn Go.stars(self) -> Int? {
  claim (result is not none) == (@playback.round.phase == :boarded and not @is_practice)
  claim if result is some(stars) {
    stars == match @tangles {
      0 => 3
      1 => 2
      else => 1
    }
  }

  if @playback.round.phase != :boarded or @is_practice { return none }
  max(1, 3 - @tangles)
}

// Takes in what other tabs have done. In the turn it follows them, so that no glimpse is shown a
// second time. After that, each tab has its own list.
pub fn Go.catch_up(edit self, record: Record) {
  if @playback.round.phase == :boarded { return }
  if @playback.round.phase == :ready { return @join(record) }
  if record.goes_ended > @number { @is_practice = true }
  if record.goes_ended != @number { return }

  @tangles = max(@tangles, record.tangles)
  (some(mine), some(saved)) = (@playback.bookmark(), record.bookmark) else return
  if mine.is_behind(saved) and Playback.resume(@playback.round.outfit, saved) is some(on) {
    @playback = on
  }
}

// A go that can't be resumed has been had all the same, so the one after it isn't the first.
fn Go.join(edit self, record: Record) {
  (@number, @tangles) = (record.goes_ended, record.tangles)
  if record.bookmark is some(saved) {
    match Playback.resume(@playback.round.outfit, saved) {
      some(resumed) => @playback = resumed
      none => (@number, @tangles) = (record.goes_ended + 1, 0)
    }
  }

  @is_practice = @number > 0
}

pub fn Go.toggle_pause(edit self) { @playback.toggle_pause() }

pub fn Go.play(edit self, command: Command, edit record: Record) {
  @catch_up(record)
  (round, before) = (copy @playback.round, @playback.bookmark())
  @playback.play(command)

  // An order that's handed in stands, so its tangle is counted now, before a reload can dodge it.
  is_handed_in = round.phase == :arranging and command == :undress
  if is_handed_in and first_tangle(round.answer, round.seen) is not none { @tangles += 1 }
  if @playback.bookmark() != before { @note(edit record) }
}

pub fn Go.tick(edit self, gap: Duration, edit record: Record) {
  @catch_up(record)
  before = @playback.bookmark()
  @playback.tick(gap)
  if @playback.bookmark() != before { @note(edit record) }
}

pub fn Go.give_up(self, edit record: Record) {
  if record.goes_ended <= @number { record = Record(@number + 1) }
}

fn Go.note(self, edit record: Record) {
  if record.goes_ended > @number { return }
  mine = @playback.bookmark() else {
    record = Record(@number + 1)
    return
  }

  bookmark = match record.bookmark {
    some(saved) if record.goes_ended == @number and saved.outranks(mine) => copy saved
    else => mine
  }

  record = Record { goes_ended: @number, tangles: @tangles, bookmark }
}
