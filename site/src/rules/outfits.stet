// What a traveler has on, and what of it can be seen.
import ./garments { Garment }
import ./glimpses { Glimpse, Spot }
import ./judge { is_consistent }

pub spec fn has_no_repeats(garments: [Garment]) -> Bool {
  every later in 0..garments.size {
    every earlier in 0..later { garments[earlier] != garments[later] }
  }
}

// `hidden` is the order that they're really worn in, from the outermost in.
pub type Outfit { pub readonly hidden: List<Garment>, pub readonly glimpses: List<Glimpse> }
  claim @hidden.size > 0 and has_no_repeats(@hidden)
  // The glimpses never lie, so every outfit has an answer.
  claim is_consistent(@hidden, @glimpses)

// A garment that's listed twice is worn once.
pub fn Outfit.new(top: Garment, beneath: [Garment]) -> Outfit {
  var hidden: List<Garment> = [top]
  for garment in beneath {
    if not hidden.has(garment) { hidden.push(garment) }
  }

  Outfit { hidden, glimpses: [] }
}

// Lets some garments peek out at a spot. The top garment is in plain sight there too, so it's part
// of the glimpse.
pub fn Outfit.untuck(edit self, spot: Spot, peeking: [Garment]) {
  var layers = List<Garment>()
  for at, garment in @hidden {
    if at == 0 or peeking.has(garment) { layers.push(garment) }
  }

  @glimpses.push(Glimpse { spot, layers })
}

// The hidden order, less some of its garments.
pub fn Outfit.without(self, gone: [Garment]) -> List<Garment> {
  claim every garment: Garment {
    result.has(garment) == (@hidden.has(garment) and not gone.has(garment))
  }

  claim is_consistent(result, @glimpses)

  @hidden.filter(garment => not gone.has(garment))
}
