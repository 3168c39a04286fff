import ./bookmarks { Progress }
import ./garments { Garment }
import ./packing { pack }

const right: List<Garment> = [:blouse, :pajamas, :vest, :raincoat]
const wrong: List<Garment> = [:blouse, :pajamas, :raincoat, :vest]

fn reload(playback: Playback) -> Playback {
  bookmark = playback.bookmark() else panic("the round isn't in progress")
  Playback.resume(playback.round.outfit, bookmark) else panic("the bookmark wasn't read")
}

fn after_quarter_seconds(frames: Int) -> Playback {
  var playback = Playback(Round(pack(:milo, 1)))
  playback.play(:start_turn)
  for _ in 0..frames { playback.tick(250ms) }
  playback
}

// At this rate, each movement of Milo's takes 8 frames and each glimpse 16.
test "a turn comes back paused, at the glimpse that was showing or was coming next" {
  (frames, number, progress) =
    each((0, 1, 0.0), (8, 1, 0.0), (23, 1, 0.9375), (24, 2, 0.0), (36, 2, 0.25), (71, 3, 0.9375))
  back = reload(after_quarter_seconds(frames))
  expect back.is_paused and not back.can_end_glimpse() and back.progress() == progress
  expect back.round.close_up() == back.round.outfit.glimpses[number - 1]
}

test "once the last glimpse is over, a turn comes back at the list" {
  expect reload(after_quarter_seconds(72)) == after_quarter_seconds(80)
}

test "a bookmark that no round could have left is refused" {
  (progress, answer, wrong_order) = each(
    (Progress.turn(3, 0), wrong, wrong),
    (Progress.turn(0, 4000), wrong, wrong),
    (Progress.list, right[1..].list(), wrong),
    (Progress.list, right + [:vest], wrong),
    (Progress.list, right[1..].list() + [:kilt], wrong),
    (Progress.list, wrong, right),
    (Progress.handed_in(3), wrong, wrong),
    (Progress.handed_in(4), right, wrong),
    (Progress.replay, right, wrong),
  )
  expect Playback.resume(pack(:milo, 1).outfit, Bookmark { progress, answer, wrong_order }) is none
}
