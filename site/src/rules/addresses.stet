// What the page's address asks for.
import ./packing { Deal, read_seed }
import ./travelers { Traveler }

// A traveler and a seed together are a link. A tab that wasn't opened by one has its own outfit in
// `playing`.
pub data Address { traveler: Traveler?, seed: u32?, playing: Deal? }

// Takes the parameters `traveler`, `outfit` and `playing`, and leaves out any that can't be read.
pub fn Address.read(traveler: Text?, outfit: Text?, playing: Text?) -> Address {
  Address {
    traveler: Traveler.from_name(traveler else ""),
    seed: read_seed(outfit else ""),
    playing: Deal.from_name(playing else ""),
  }
}

// The outfit that it names.
pub fn Address.deal(self) -> Deal? {
  (some(traveler), some(seed)) = (@traveler, @seed) else return @playing
  Deal { traveler, seed }
}

pub fn Address.href(self) -> Href {
  match (@traveler, @seed, @playing) {
    (some(traveler), some(seed), _) => "./?traveler={traveler.name}&outfit={seed}"
    (some(traveler), none, some(deal)) => "./?playing={deal.name()}&traveler={traveler.name}"
    (none, some(seed), some(deal)) => "./?playing={deal.name()}&outfit={seed}"
    (none, none, some(deal)) => "./?playing={deal.name()}"
    (some(traveler), none, none) => "./?traveler={traveler.name}"
    (none, some(seed), none) => "./?outfit={seed}"
    (none, none, none) => "./"
  }
}
