// How far a round in progress has got, in the form that's saved.
import ./garments { Garment }

// In the turn, `finished` glimpses are over, and the next has been on screen for `shown_ms`.
pub type Progress = turn(finished: Size, shown_ms: Size) | list | handed_in(removed: Size) | replay

pub data Bookmark { progress: Progress, answer: List<Garment>, wrong_order: List<Garment> }

// Whether this is at a glimpse that the other has finished.
pub fn Bookmark.is_behind(self, other: Bookmark) -> Bool {
  match (@progress, other.progress) {
    (:turn(finished, _), :turn(further, _)) => finished < further
    (:turn(_, _), _) => true
    else => false
  }
}

// An order that's handed in stays saved until it has played out, or another is handed in.
pub fn Bookmark.outranks(self, later: Bookmark) -> Bool {
  match (@progress, later.progress) {
    (:handed_in(_), :list) => true
    (:handed_in(_), :replay) => @answer != later.answer
    else => false
  }
}
