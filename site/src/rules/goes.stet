// A tab's go at an outfit, and the record that it shares with every other go at that outfit.
import json { Json }
import ./judge { first_tangle, is_consistent }
import ./packing { Puzzle }
import ./playback { Playback }
import ./round { Command, Round }

// `goes_ended` counts those that were boarded or given up, and `tangles` is for the go after them.
pub data Record { goes_ended: Size, tangles: Size }
pub Record is Json { is_saved = true }

pub fn Record.new(goes_ended: Size) -> Record { Record { goes_ended, tangles: 0 } }

// `number` is how many goes had ended when this one began, so tabs with the same number are playing
// the same go. Once one of them has ended it, the others play on as practice.
pub type Go {
  pub readonly playback: Playback,
  pub readonly tangles: Size = 0,
  pub readonly is_practice: Bool = false,
  number: Size = 0,
}
  claim @number == 0 or @is_practice

pub fn Go.new(puzzle: Puzzle, record: Record) -> Go {
  claim result.is_practice == (record.goes_ended > 0) and result.tangles == record.tangles

  var go = Go { playback: Playback(Round(puzzle)) }
  go.catch_up(record)
  go
}

// The stars that have been earned.
pub fn Go.stars(self) -> Int? {
  claim (result is not none) == (@playback.round.phase == :boarded and not @is_practice)
  claim if result is some(stars) {
    stars == match @tangles {
      0 => 3
      1 => 2
      else => 1
    }
  }

  if @playback.round.phase != :boarded or @is_practice { return none }
  max(1, 3 - @tangles)
}

// Takes in what other tabs have done.
pub fn Go.catch_up(edit self, record: Record) {
  match @playback.round.phase {
    :boarded => return
    :ready => self = Go {
      playback: @playback,
      is_practice: record.goes_ended > 0,
      number: record.goes_ended,
    }
    else => if record.goes_ended > @number { @is_practice = true }
  }

  if record.goes_ended == @number { @tangles = max(@tangles, record.tangles) }
}

pub fn Go.toggle_pause(edit self) { @playback.toggle_pause() }

pub fn Go.play(edit self, command: Command, edit record: Record) {
  @catch_up(record)
  round = copy @playback.round
  @playback.play(command)

  // An order that's handed in stands, so its tangle is counted now, before a reload can dodge it.
  is_handed_in = round.phase == :arranging and command == :undress
  if is_handed_in and first_tangle(round.answer, round.seen) is not none { @tangles += 1 }
  if @playback.round != round { @note(edit record) }
}

pub fn Go.tick(edit self, gap: Duration, edit record: Record) {
  @catch_up(record)
  phase = @playback.round.phase
  @playback.tick(gap)
  if @playback.round.phase != phase { @note(edit record) }
}

pub fn Go.give_up(self, edit record: Record) {
  if record.goes_ended <= @number { record = Record(@number + 1) }
}

fn Go.note(self, edit record: Record) {
  if record.goes_ended > @number { return }
  record = if @playback.round.phase == :boarded {
    Record(@number + 1)
  } else {
    Record { goes_ended: @number, tangles: @tangles }
  }
}
