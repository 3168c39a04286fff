// Three tabs on one outfit are played at random, against a model of what the player knows.
import ../helpers/outfits { milos_order }
import ./garments { Garment }
import ./go_steps { hand_in, mistakes, open }
import ./goes { Go }
import ./records { Record }

type Tab = Int where 0 <= it <= 2
type Frames = Int where 1 <= it <= 40
type Mistake = Int where 0 <= it <= 2

type Step =
  | reload
  | hear_other_tabs
  | turn_around
  | skip_turn
  | watch(Frames)
  | watch_to_the_end
  | got_it
  | pause
  | move
  | fix_my_order
  | photo
  | hand_in(mistake: Mistake?)
  | give_up

// What has become of the order that was last moved or handed in.
type Fate = listed | waiting | played_out

// What the player knows of their first go, with no regard to how it's kept.
data Memory {
  has_begun: Bool = false,
  has_ended: Bool = false,
  wrong_orders: Int = 0,
  order: List<Garment> = [:pajamas, :raincoat, :blouse, :vest],
  fate: Fate = :listed,
  finished_glimpses: Int = 0,
  frames_shown: List<Int> = [0, 0, 0],
  photo: Int? = none,
  replays: List<List<Garment>> = [],
  // This alone takes in later goes too.
  has_been_on_screen: List<Bool> = [false, false, false],
}

// What Milo's glimpses show, and what the replay of each of the `mistakes` does.
const stacks = [
  [Garment.blouse, :pajamas, :raincoat],
  [Garment.blouse, :pajamas, :vest],
  [Garment.blouse, :vest, :raincoat],
]

const lessons = [[Garment.vest, :raincoat], [Garment.pajamas, :vest], [Garment.blouse, :pajamas]]

fn Memory.stacks(self) -> List<List<Garment>> {
  if @photo is some(number) { [stacks[number - 1].list()].list() + @replays } else { @replays }
}

fn Memory.forbids(self, order: [Garment]) -> Bool {
  @stacks().any(stack => order.filter(garment => stack.has(garment)) != stack)
}

fn Memory.move_to(edit self, order: [Garment]) {
  if @fate != :waiting { (@order, @fate) = (order.list(), :listed) }
}

fn stacks_of(go: Go) -> List<List<Garment>> {
  (go.clues.photos + go.clues.replays).map(clue => clue.glimpse.layers)
}

fn watch_a_frame(edit go: Go, edit record: Record, edit memory: Memory) {
  go.read_record(record)
  before = copy go.playback.round
  go.tick(250ms, edit record)
  for round in [before, go.playback.round] {
    if round.phase == :showing { memory.has_been_on_screen[round.seen.size - 1] = true }
  }

  if before.phase == :showing and not memory.has_ended {
    expect before.seen.size > memory.finished_glimpses
    memory.frames_shown[before.seen.size - 1] += 1
    if go.playback.round.phase != :showing { memory.finished_glimpses += 1 }
  }

  if go.playback.round.phase == :replay
      and mistakes.find_where(it => it == before.answer) is some(mistake) {
    if not memory.replays.has(lessons[mistake].list()) {
      memory.replays.push(lessons[mistake].list())
    }
  }

  if go.playback.round.phase == :replay and before.answer == memory.order {
    if memory.fate == :waiting { memory.fate = :played_out }
  }

  if before.phase != :boarded and go.playback.round.phase == :boarded {
    expect go.stars() == if memory.has_ended { none } else { some(max(1, 3 - memory.wrong_orders)) }
    memory.has_ended = true
  }
}

fn take_step(step: Step, edit go: Go, edit record: Record, edit memory: Memory) {
  phase = go.playback.round.phase
  match step {
    :reload => go = open(record)
    :hear_other_tabs => go.read_record(record)
    :turn_around => {
      go.play(:start_turn, edit record)
      memory.has_begun = true
    }
    :skip_turn => {
      var without = copy go
      without.read_record(record)
      may_skip = without.playback.round.phase == :ready
        and memory.has_ended
        and not memory.has_been_on_screen.has(false)
      go.play(:skip_turn, edit record)
      expect if may_skip { go.playback.round.phase == :arranging } else { go == without }
    }
    :watch(frames) => for _ in 0..frames { watch_a_frame(edit go, edit record, edit memory) }
    :watch_to_the_end => {
      if go.playback.is_paused { go.toggle_pause() }
      while go.playback.needs_frames() { watch_a_frame(edit go, edit record, edit memory) }
    }
    :got_it => {
      go.play(:carry_on, edit record)
      if phase == :showing and go.playback.round.phase == :turning { memory.finished_glimpses += 1 }
    }
    :pause => go.toggle_pause()
    :move => {
      go.play(:move(0, 3), edit record)
      if phase == :arranging { memory.move_to(go.playback.round.answer) }
    }
    :fix_my_order => go.play(:try_again, edit record)
    :photo => {
      number = go.playback.round.seen.size
      go.take_photo(edit record)
      if phase == :showing and number > memory.finished_glimpses and memory.photo is none {
        memory.photo = number
      }
    }
    :hand_in(mistake) => if phase is :arranging | :replay {
      order = mistake.map(at => mistakes[at]) else milos_order
      if go.playback.round.answer != order { memory.move_to(order) }
      hand_in(edit go, order, edit record)
      if memory.has_ended { return }
      expect (go.playback.round.phase == :arranging) == memory.forbids(order)
      if memory.forbids(order) { return }
      (memory.order, memory.fate) = (order.list(), :waiting)
      if mistake is not none { memory.wrong_orders += 1 }
    }
    :give_up => if phase.is_in_progress() {
      go.give_up(edit record)
      go = open(record)
      memory.has_ended = true
    }
  }
}

test "however three tabs are played and reloaded, the first go is kept, fair and counted once" (
  steps: List<(Tab, Step)>,
  head_start: Bool,
  may_give_up: Bool,
) {
  var record = Record(0), memory = Memory {}
  var tabs = List.filled(3, open(record))
  opening: List<(Tab, Step)> = if head_start {
    [(0, :turn_around), (0, :watch_to_the_end)]
  } else {
    []
  }

  ending: List<(Tab, Step)> = [
    (0, :reload), (0, :skip_turn), (0, :turn_around), (0, :watch_to_the_end), (0, :hand_in(none)),
    (0, :watch_to_the_end), (1, :reload), (1, :skip_turn),
  ]
  for (tab, step) in opening + steps + ending {
    if step == :give_up and not may_give_up { continue }
    take_step(step, edit tabs[tab], edit record, edit memory)
    reopened = open(record)
    expect reopened.is_practice == memory.has_ended
    if tabs.any(go => not go.playback.round.phase.is_watching()) {
      expect not memory.has_been_on_screen.has(false)
    }

    if memory.has_ended { continue }
    expect reopened.playback.round.phase.is_in_progress() == memory.has_begun
    expect reopened.tangles == memory.wrong_orders
    expect reopened.playback.round.answer == memory.order
    expect match reopened.playback.round.phase {
      :undressing | :tangled => memory.fate == :waiting
      :replay => memory.fate == :played_out
      else => memory.fate != :waiting
    }

    expect stacks_of(reopened) == memory.stacks()
    expect tabs.all(go => stacks_of(go).all(stack => memory.stacks().has(stack)))
    if tabs.any(go => not go.playback.round.phase.is_watching()) {
      expect memory.frames_shown.all(frames => frames * 250 >= 800)
    }
  }

  expect memory.has_ended
}
