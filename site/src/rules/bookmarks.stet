// How far a round in progress has got, in the form that's saved.
import ./garments { Garment }

// In the turn, `finished` glimpses are over, and the next has been on screen for `shown_ms`.
pub type Progress = turn(finished: Size, shown_ms: Size) | list | handed_in(removed: Size) | replay

pub data Bookmark { progress: Progress, answer: List<Garment>, wrong_order: List<Garment> }

// Whether this is at a glimpse that the other has finished.
pub fn Bookmark.is_behind(self, other: Bookmark) -> Bool {
  match (@progress, other.progress) {
    (:turn(finished, _), :turn(further, _)) => finished < further
    (:turn(_, _), _) => true
    else => false
  }
}

// What has brought a tab to a bookmark. The clock only carries a round on, and so does any command
// that gives no new order.
pub type Cause = move | hand_in | carrying_on

// Whether this takes the saved bookmark's place. The newest order does, except that a move gives
// way to an order that has yet to play out. A tab that only carries on may have an older order, or
// be late in playing out the saved one.
pub fn Bookmark.replaces(self, saved: Bookmark, cause: Cause) -> Bool {
  match (cause, saved.progress, @progress) {
    (:hand_in, _, _) | (_, :turn(_, _), _) => true
    (:move, :list | :replay, _) => true
    (_, :handed_in(removed), :handed_in(further)) => @answer == saved.answer and removed < further
    (_, :handed_in(_), :replay) | (_, :replay, :list) => @answer == saved.answer
    else => false
  }
}
