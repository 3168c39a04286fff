// One traveler's time at the gate, from their turn to their boarding.
import ./bookmarks { Bookmark, Progress }
import ./garments { Garment }
import ./glimpses { Glimpse }
import ./judge { Tangle, first_tangle, is_consistent, is_impossible, stays_consistent }
import ./outfits { Outfit, has_no_repeats }
import ./packing { Puzzle }

pub type Phase =
  | ready
  | turning  // Toward the next glimpse or, after the last one, back to the front.
  | showing
  | arranging
  | undressing
  | tangled
  | rewinding
  | replay
  | boarded

pub fn Phase.is_watching(self) -> Bool { self is :ready | :turning | :showing }

pub fn Phase.is_in_progress(self) -> Bool { self is not :ready | :boarded }

pub fn Phase.is_stuck(self) -> Bool { self is :tangled | :rewinding | :replay }

// `wrong_order` is what the list opens with: the order that was dealt, or the last one that
// tangled.
pub type Round {
  pub readonly outfit: Outfit,
  pub readonly answer: List<Garment>,
  pub readonly wrong_order: List<Garment>,
  pub readonly phase: Phase = :ready,
  pub readonly seen: List<Glimpse> = [],
  pub readonly removed: Size = 0,
}
  claim is_permutation(@answer, @outfit.hidden)
  claim is_permutation(@wrong_order, @outfit.hidden)
  claim first_tangle(@wrong_order, @outfit.glimpses) is not none
  // The player is shown every glimpse, in this go or an earlier one, before they're asked for an
  // answer.
  claim @seen.size <= @outfit.glimpses.size and @seen == @outfit.glimpses[..@seen.size]
  claim @phase.is_watching() or @seen.size == @outfit.glimpses.size
  claim if @phase == :showing { @seen.size > 0 }
  // The undressing goes as far as the first impossible step, and no further.
  claim @removed <= @answer.size
  claim if @phase.is_watching() or @phase == :arranging { @removed == 0 }
  claim if first_tangle(@answer, @seen) is some(tangle) { @removed <= tangle.step }
  claim if @phase == :undressing {
    @removed < @answer.size and not is_caught(@answer, @seen, @removed)
  }
  claim if @phase.is_stuck() { is_caught(@answer, @seen, @removed) }
  claim if @phase == :boarded { @removed == @answer.size }

fn is_caught(answer: [Garment], seen: [Glimpse], step: Int) -> Bool {
  first_tangle(answer, seen) is some(tangle) and tangle.step == step
}

pub fn Round.new(puzzle: Puzzle) -> Round {
  claim result.seen.is_empty() and result.phase == :ready
  claim result.outfit == puzzle.outfit and result.answer == puzzle.dealt_order

  Round { outfit: puzzle.outfit, answer: puzzle.dealt_order, wrong_order: puzzle.dealt_order }
}

pub fn Round.has_reached_last_glimpse(self) -> Bool { @seen.size == @outfit.glimpses.size }

// What the traveler is stuck on.
pub fn Round.tangle(self) -> Tangle? {
  claim (result is not none) == (@phase is :tangled | :rewinding | :replay)

  if @phase.is_stuck() { first_tangle(@answer, @seen) } else { none }
}

// The glimpse that fills the stage.
pub fn Round.close_up(self) -> Glimpse? {
  claim (result is not none) == (@phase is :showing | :replay)

  match @phase {
    :showing => @seen.last()
    :replay => @tangle()?.glimpse
    else => none
  }
}

// The garments that are still on, from the outermost in, as they're drawn. As far as the answer is
// possible it stands in for the hidden order, so that what comes off next is always on top.
pub fn Round.worn(self) -> List<Garment> {
  claim if @phase == :undressing { result.first() == @answer[@removed] }
  claim if is_consistent(@answer, @seen) { result == @answer[@removed..] }

  // Even with a wrong answer, nothing vanishes, comes back, or lies over what was seen to cover it.
  claim every garment: Garment { result.has(garment) == @answer[@removed..].has(garment) }
  claim is_consistent(result, @seen)
  claim has_no_repeats(result)

  possible = @answer[..first_tangle(@answer, @seen)?.step else @answer.size]
  rest = @outfit.without(possible)

  // The rest come later in the answer, so if one covered a possible step, it wouldn't be possible.
  proof permutation_distinct(@answer, @outfit.hidden, it => it)
  prove every garment: Garment { rest.has(garment) == @answer[possible.size..].has(garment) }
  prove every step in 0..possible.size { not is_impossible(@answer, step, @seen) }
  prove is_consistent(rest, @seen)
  proof stays_consistent(possible[@removed..], rest, @seen)
  possible[@removed..].list() + rest
}

// `carry_on` ends a phase that runs by the clock.
pub type Command =
  | start_turn
  | skip_turn
  | carry_on
  | move(from: Size, to: Size)
  | undress
  | try_again

// The garment that was at `from` is now at `to`, and the others have kept their order.
spec fn is_moved(before: [Garment], after: [Garment], from: Size, to: Size) -> Bool {
  from < before.size
    and to < after.size
    and after[to] == before[from]
    and after[..to] + after[to + 1..] == before[..from] + before[from + 1..]
}

// The command that ends each phase, if the turn isn't skipped.
pub spec fn way_out(phase: Phase) -> Command? {
  match phase {
    :ready => :start_turn
    :turning | :showing | :undressing | :tangled | :rewinding => :carry_on
    :arranging => :undress
    :replay => :try_again
    :boarded => none
  }
}

// A tangle always goes on to its replay, and the replay to another try.
spec fn leads_to(phase: Phase, next: Phase) -> Bool {
  match phase {
    :ready | :showing => next == :turning
    :turning => next is :showing | :arranging
    :arranging => next is :undressing | :tangled
    :undressing => next is :undressing | :tangled | :boarded
    :tangled => next == :rewinding
    :rewinding => next == :replay
    :replay => next == :arranging
    :boarded => false
  }
}

pub fn Round.apply(edit self, command: Command) {
  spec is_skip = old @phase == :ready and command == :skip_turn

  // A command that doesn't suit the phase, such as a second click, does nothing.
  claim if is_skip {
    identical(self, Round { ..old self, phase: :arranging, seen: @outfit.glimpses })
  } else if way_out(old @phase) == command {
    leads_to(old @phase, @phase)
  } else {
    identical(self, Round { ..old self, answer: @answer })
  }

  // A glimpse counts as seen only by becoming the close-up. `Go.play` allows a skip only if all of
  // them have done so before.
  claim is_skip
    or @seen == old @seen
    or (@close_up() is some(glimpse) and @seen == old @seen + [glimpse])

  // There's no second turn, and no second look at a glimpse during the first.
  claim if @phase == :showing and old @phase != :showing { @seen.size == old @seen.size + 1 }
  claim if @phase.is_watching() { (old @phase).is_watching() }
  claim @outfit == old @outfit

  // Only the player's moves change the answer, so the order that's judged is the one handed in.
  claim match (old @phase, command) {
    (:arranging, :move(from, to)) if max(from, to) < old @answer.size =>
      is_moved(old @answer, @answer, from, to)
    else => @answer == old @answer
  }

  // An answer that's handed in is played out, one garment at a time.
  claim if old @phase == :arranging and command == :undress {
    @removed == 0 and @phase is :undressing | :tangled
  }

  claim if old @phase == :undressing and command == :carry_on {
    @removed == old @removed + 1 and @phase is :undressing | :tangled | :boarded
  }

  // The knot stays put until the next try.
  claim if @phase is :rewinding | :replay { @tangle() == (old self).tangle() }

  match (@phase, command) {
    (:ready, :start_turn) | (:showing, :carry_on) => @phase = :turning
    (:ready, :skip_turn) => (@phase, @seen) = (:arranging, @outfit.glimpses)
    (:turning, :carry_on) => {
      if @outfit.glimpses.get(@seen.size) is some(glimpse) {
        @seen.push(glimpse)
        @phase = :showing
      } else {
        @phase = :arranging
      }
    }
    (:arranging, :move(from, to)) if from < @answer.size and to < @answer.size => {
      garment = @answer.remove(from)
      @answer.insert(to, garment)
    }
    (:arranging, :undress) => @reach_step(0)
    (:undressing, :carry_on) => @reach_step(@removed + 1)
    (:tangled, :carry_on) => @phase = :rewinding
    (:rewinding, :carry_on) => @phase = :replay
    (:replay, :try_again) => {
      @removed = 0
      @wrong_order = @answer
      @phase = :arranging
    }
    else => {}
  }
}

fn Round.reach_step(edit self, step: Size) {
  proved require not @phase.is_watching() and step <= @answer.size
  proved require if first_tangle(@answer, @seen) is some(tangle) { step <= tangle.step }

  @removed = step
  if is_caught(@answer, @seen, step) {
    @phase = :tangled
  } else {
    @phase = if step == @answer.size { :boarded } else { :undressing }
  }
}

// A round in progress has a bookmark. `shown_ms` is how long the close-up has been on screen.
pub fn Round.bookmark(self, shown_ms: Size) -> Bookmark? {
  claim (result is none) == (@phase is :ready | :boarded)

  progress: Progress = match @phase {
    :ready | :boarded => return none
    :turning if @seen.size < @outfit.glimpses.size => :turn(@seen.size, 0)
    :showing => :turn(@seen.size - 1, shown_ms)
    :turning | :arranging => :list
    :undressing | :tangled | :rewinding => :handed_in(@removed)
    :replay => :replay
  }

  Bookmark { progress, answer: @answer, wrong_order: @wrong_order }
}

// The round at a bookmark, or none if no round of this outfit could be there.
pub fn Round.resume(outfit: Outfit, bookmark: Bookmark) -> Round? {
  claim if result is some(round) { round.outfit == outfit and round.phase.is_in_progress() }

  (answer, wrong_order, glimpses) = (bookmark.answer, bookmark.wrong_order, outfit.glimpses)
  if not outfit.is_listed_by(answer) or not outfit.is_listed_by(wrong_order) { return none }
  if first_tangle(wrong_order, glimpses) is none { return none }

  at_list = Round { outfit, answer, wrong_order, phase: :arranging, seen: glimpses }
  tangle = first_tangle(answer, glimpses)
  match bookmark.progress {
    :turn(finished, _) if finished < glimpses.size => Round {
      ..at_list,
      phase: :showing,
      seen: glimpses[..finished + 1],
    }
    :list => at_list
    :handed_in(removed) if removed < answer.size and removed <= (tangle?.step else removed) => {
      var round = at_list
      round.reach_step(removed)
      round
    }
    :replay => Round { ..at_list, phase: :replay, removed: try tangle?.step }
    else => none
  }
}

// Every round in progress comes back as it was, except that a movement of the camera is cut.
pub proof fn comes_back(round: Round, shown_ms: Size) {
  claim if round.bookmark(shown_ms) is some(bookmark) {
    Round.resume(round.outfit, bookmark) is some(back)
      and back.answer == round.answer
      and back.wrong_order == round.wrong_order
      and back.removed == round.removed
      and match round.phase {
        :turning if round.seen.size < round.outfit.glimpses.size =>
          back.phase == :showing and back.seen.size == round.seen.size + 1
        :turning => back.phase == :arranging
        :rewinding => back.phase == :tangled
        else => back.phase == round.phase and back.seen == round.seen
      }
  }
}

// The brief's rules, for any round that can be reached.
pub proof fn is_fair(round: Round) {
  claim every garment: Garment {
    round.answer.count(it => it == garment) == if round.outfit.hidden.has(garment) { 1 } else { 0 }
  }

  claim if is_consistent(round.answer, round.seen) { not round.phase.is_stuck() }
  claim if round.phase == :boarded { is_consistent(round.answer, round.outfit.glimpses) }
  claim if round.answer == round.outfit.hidden { not round.phase.is_stuck() }
  claim every step in 0..round.removed { not is_impossible(round.answer, step, round.seen) }
  claim if round.phase.is_stuck() {
    is_impossible(round.answer, round.removed, round.seen)
      and round.tangle() == first_tangle(round.answer, round.seen)
  }

  claim if round.phase == :replay {
    round.tangle() is some(tangle)
      and round.close_up() is some(glimpse)
      and round.seen.has(glimpse)
      and glimpse.shows(tangle.outer, tangle.inner)
  }
}
