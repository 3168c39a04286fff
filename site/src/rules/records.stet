// What the browser saves of an outfit. Every go at that outfit shares it, in any tab.
import json { Json }
import ./bookmarks { Bookmark }
import ./clues { Clues }

// `goes_ended` counts those that were boarded or given up, and `is_turn_seen` says that every
// glimpse has been on screen, in any go. The rest is about the go after those that have ended.
pub data Record {
  goes_ended: Size,
  is_turn_seen: Bool = false,
  tangles: Size,
  bookmark: Bookmark? = none,
  clues: Clues = Clues {},
}

pub Record is Json { is_saved = true }

pub fn Record.new(goes_ended: Size) -> Record { Record { goes_ended, tangles: 0 } }

// Nothing of a go outlasts it but that the turn has been seen.
pub fn Record.end_go(edit self, number: Size) {
  self = Record { ..Record(number + 1), is_turn_seen: @is_turn_seen }
}
