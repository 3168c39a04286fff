// Judges an order of undressing. The judge is given only what the player saw, so the hidden order
// can't sway it.
import ./garments { Garment }
import ./glimpses { Glimpse }

// At `step`, counted from 0, `inner` is pulled while `outer` is still on. `glimpse` showed the two.
pub data Tangle { step: Size, outer: Garment, inner: Garment, glimpse: Glimpse }

// A step is impossible if its garment was seen under one that comes off later.
pub spec fn is_impossible(order: [Garment], step: Int, seen: [Glimpse]) -> Bool {
  0 <= step and any later in step + 1..order.size {
    any glimpse in seen { glimpse.shows(order[later], order[step]) }
  }
}

pub spec fn is_consistent(order: [Garment], seen: [Glimpse]) -> Bool {
  every step in 0..order.size { not is_impossible(order, step, seen) }
}

pub fn first_tangle(order: [Garment], seen: [Glimpse]) -> Tangle? {
  claim (result is none) == is_consistent(order, seen)
  claim if result is some(tangle) {
    is_impossible(order, tangle.step, seen)
      and every step in 0..tangle.step { not is_impossible(order, step, seen) }
  }

  // Nobody is blamed for an overlap that they weren't shown, or for a pair that they got right.
  claim if result is some(tangle) {
    seen.has(tangle.glimpse) and tangle.glimpse.shows(tangle.outer, tangle.inner)
  }

  claim if result is some(tangle) {
    order.get(tangle.step) == tangle.inner
      and any later in tangle.step + 1..order.size { order[later] == tangle.outer }
  }

  for step, inner in order {
    for later in step + 1..order.size {
      outer = order[later]
      if seen.first_where(glimpse => glimpse.shows(outer, inner)) is some(glimpse) {
        return Tangle { step, outer, inner, glimpse }
      }
    }
  }

  none
}

// Two consistent orders can be joined, if nothing in the second was seen over anything in the
// first.
pub proof fn stays_consistent(first: [Garment], second: [Garment], seen: [Glimpse]) {
  require is_consistent(first, seen) and is_consistent(second, seen)
  require every inner in first {
    every outer in second {
      every glimpse in seen { not glimpse.shows(outer, inner) }
    }
  }

  claim is_consistent(first + second, seen)
}
