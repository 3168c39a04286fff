// How far a round in progress has got, in the form that's saved.
import ./garments { Garment }

// In the turn, `finished` glimpses are over, and the next has been on screen for `shown_ms`.
pub type Progress = turn(finished: Size, shown_ms: Size) | list | handed_in(removed: Size) | replay

pub data Bookmark { progress: Progress, answer: List<Garment>, wrong_order: List<Garment> }
