// What a traveler has on, and what of it can be seen.
import ./garments { Garment }
import ./glimpses { Glimpse, Spot }
import ./judge { is_consistent }

pub spec fn has_no_repeats(garments: [Garment]) -> Bool {
  every later in 0..garments.size {
    every earlier in 0..later { garments[earlier] != garments[later] }
  }
}

// `hidden` is the order that they're really worn in, from the outermost in.
pub type Outfit { pub readonly hidden: List<Garment>, pub readonly glimpses: List<Glimpse> }
  claim @hidden.size > 0 and has_no_repeats(@hidden)
  // The glimpses never lie, so every outfit has an answer.
  claim is_consistent(@hidden, @glimpses)
  // A glimpse starts with the top garment, and shows only what's worn, and nothing twice.
  claim every glimpse in @glimpses {
    glimpse.layers.first() == @hidden[0]
      and has_no_repeats(glimpse.layers)
      and every garment in glimpse.layers { @hidden.has(garment) }
  }

// A garment that's listed twice is worn once.
pub fn Outfit.new(top: Garment, beneath: [Garment]) -> Outfit {
  var hidden: List<Garment> = [top]
  for garment in beneath {
    if not hidden.has(garment) { hidden.push(garment) }
  }

  Outfit { hidden, glimpses: [] }
}

// Lets some garments peek out at a spot. The top garment is in plain sight there too, so it's part
// of the glimpse.
pub fn Outfit.untuck(edit self, spot: Spot, peeking: [Garment]) {
  var layers = List<Garment>()
  for at, garment in @hidden {
    invariant if at == 0 { layers.is_empty() } else { layers.first() == @hidden[0] }
    invariant has_no_repeats(layers) and every kept in layers { @hidden[..at].has(kept) }

    if at == 0 or peeking.has(garment) { layers.push(garment) }
  }

  @glimpses.push(Glimpse { spot, layers })
}

// Whether an order has each of the garments once, and no other.
pub fn Outfit.is_listed_by(self, order: [Garment]) -> Bool {
  claim result == is_permutation(order, @hidden)

  Garment.all.all(garment => order.count(it => it == garment) == @hidden.count(it => it == garment))
}

// The hidden order, less some of its garments.
pub fn Outfit.without(self, gone: [Garment]) -> List<Garment> {
  claim every garment: Garment {
    result.has(garment) == (@hidden.has(garment) and not gone.has(garment))
  }

  claim is_consistent(result, @glimpses)
  claim has_no_repeats(result)

  @hidden.filter(garment => not gone.has(garment))
}
