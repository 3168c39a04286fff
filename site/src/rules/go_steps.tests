// The steps by which a test plays a go, with no page.
import ../helpers/outfits { milos_mistake }
import ./deals { Deal }
import ./garments { Garment }
import ./goes { Go }
import ./records { Record }
import ./travelers { Traveler }

// Each of these tangles on an overlap that the ones before it left no clue about.
pub const mistakes = [
  milos_mistake,
  [Garment.blouse, :vest, :raincoat, :pajamas],
  [Garment.pajamas, :blouse, :vest, :raincoat],
]

pub fn open(record: Record) -> Go { Go(Deal { traveler: :milo, seed: 1 }, record) }

// Runs the clock until the round waits for the player.
pub fn run(edit go: Go, edit record: Record) {
  while go.playback.needs_frames() { go.tick(250ms, edit record) }
}

pub fn after_the_turn(edit record: Record) -> Go {
  var go = open(record)
  go.play(:start_turn, edit record)
  run(edit go, edit record)
  go
}

pub fn arrange(edit go: Go, order: [Garment], edit record: Record) {
  go.play(:try_again, edit record)
  for to, garment in order {
    from = go.playback.round.answer.find(garment) else panic("{garment.label} isn't listed")
    go.play(:move(from, to), edit record)
  }
}

pub fn hand_in(edit go: Go, order: [Garment], edit record: Record) {
  arrange(edit go, order, edit record)
  go.play(:undress, edit record)
}

pub fn start(traveler: Traveler, edit record: Record) -> Go {
  var go = Go(Deal { traveler, seed: 7 }, record)
  go.play(:start_turn, edit record)
  go
}

pub fn watch_to(number: Int, edit go: Go, edit record: Record) {
  if go.playback.is_paused { go.toggle_pause() }
  while go.playback.round.seen.size < number { go.tick(250ms, edit record) }
}
