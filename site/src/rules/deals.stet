// The name of an outfit, which links, addresses and saves all go by.
import ./travelers { Traveler }

// The same traveler and seed always give the same puzzle.
pub data Deal { traveler: Traveler, seed: u32 }

pub fn Deal.name(self) -> Text { "{@traveler.name}-{@seed}" }

pub fn read_seed(digits: Str) -> u32? { u32.of(try digits.to_int()) }

pub fn Deal.from_name(name: Str) -> Deal? {
  (traveler, digits) = name.cut('-')
  Deal { traveler: try Traveler.from_name(traveler), seed: try read_seed(try digits) }
}
