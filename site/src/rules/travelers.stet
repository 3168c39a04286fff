// The queue at the gate, from the easiest traveler to the hardest.

// `depth` is how many garments peek out from under the top one in each glimpse, and `photos` is how
// many a go allows.
pub table Traveler | first_name: Str | layers: Size | glimpses: Size | depth: Size | photos: Size
    | city: Str | excuse: Str {
  milo  | "Milo"  | 4  | 3 | 2 | 1 | "Lisbon"   | "I just feel the cold."
  priya | "Priya" | 5  | 4 | 2 | 1 | "Nairobi"  | "It's called fashion."
  otto  | "Otto"  | 7  | 6 | 2 | 2 | "Havana"   | "This is all muscle."
  zuri  | "Zuri"  | 9  | 5 | 3 | 2 | "Bangkok"  | "What suitcase?"
  edna  | "Edna"  | 11 | 7 | 3 | 3 | "Honolulu" | "Forty dollars? Never."
}

pub fn Traveler.next(self) -> Traveler? { Traveler.all.get(Int(self) + 1) }
