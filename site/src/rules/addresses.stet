// What the page's address asks for.
import ./deals { Deal, read_seed }
import ./travelers { Traveler }

// A traveler and a seed together are a link. A tab that wasn't opened by one has its own outfit in
// `playing`. A part that can't be read is left out, and makes the address damaged.
pub data Address { traveler: Traveler?, seed: u32?, playing: Deal?, is_damaged: Bool = false }

// Takes the parameters `traveler`, `outfit` and `playing`.
pub fn Address.read(name: Text?, digits: Text?, deal_name: Text?) -> Address {
  traveler = Traveler.from_name(name else "")
  seed = read_seed(digits else "")
  playing = Deal.from_name(deal_name else "")
  is_damaged = (name is not none and traveler is none)
    or (digits is not none and seed is none)
    or (deal_name is not none and playing is none)
  Address { traveler, seed, playing, is_damaged }
}

// The outfit that it names.
pub fn Address.deal(self) -> Deal? {
  (some(traveler), some(seed)) = (@traveler, @seed) else return @playing
  Deal { traveler, seed }
}

// This is never damaged.
pub fn Address.href(self) -> Href {
  match (@traveler, @seed, @playing) {
    (some(traveler), some(seed), _) => "./?traveler={traveler.name}&outfit={seed}"
    (some(traveler), none, some(deal)) => "./?playing={deal.name()}&traveler={traveler.name}"
    (none, some(seed), some(deal)) => "./?playing={deal.name()}&outfit={seed}"
    (none, none, some(deal)) => "./?playing={deal.name()}"
    (some(traveler), none, none) => "./?traveler={traveler.name}"
    (none, some(seed), none) => "./?outfit={seed}"
    (none, none, none) => "./"
  }
}
