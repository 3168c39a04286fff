// Counts the orders that would be accepted.
import ./garments { Garment }
import ./glimpses { Glimpse }

pub fn count_all_orders(layers: Size) -> Int {
  var product = 1
  for factor in 1..=layers { product *= factor }
  product
}

// Takes off one garment at a time in every way that's possible, and keeps count of the ways to
// reach each heap of clothes. A set of garments is a number, with a bit for each.
pub fn count_good_orders(garments: [Garment], glimpses: [Glimpse]) -> Int {
  covers = garments.map(garment => seen_over(garment, glimpses))
  var heaps = Map<Int, Int>()
  heaps[0] = 1
  for _ in garments {
    var larger = Map<Int, Int>()
    for heap, ways in heaps {
      for at, garment in garments {
        is_free = (heap & bit(garment)) == 0 and (covers[at] & ~heap) == 0
        if is_free { larger.get_or_insert(heap | bit(garment), 0) += ways }
      }
    }

    heaps = larger
  }

  heaps.values().sum()
}

fn bit(garment: Garment) -> Int { 1 << Int(garment) }

fn seen_over(garment: Garment, glimpses: [Glimpse]) -> Int {
  var found = 0
  for glimpse in glimpses {
    at = glimpse.layers.find(garment) else continue
    if at > 0 { found |= bit(glimpse.layers[at - 1]) }
  }

  found
}
