import codec
import sha256

test "a puzzle has the layers and glimpses that its traveler promises" (
  traveler: Traveler,
  seed: u32,
) {
  outfit = pack(traveler, seed).outfit
  expect outfit.hidden.size == traveler.layers and outfit.hidden[0].has_sleeves()
  expect outfit.glimpses.size == traveler.glimpses
  for glimpse in outfit.glimpses {
    expect glimpse.layers.size == traveler.depth + 1 and glimpse.layers[0] == outfit.hidden[0]
    expect outfit.glimpses.count(other => other.layers == glimpse.layers) == 1
    expect glimpse.layers.all(garment => glimpse.spot.can_show(garment))
  }
}

test "the glimpses come round in a single turn" (traveler: Traveler, seed: u32) {
  angles = pack(traveler, seed).outfit.glimpses.map(glimpse => glimpse.spot.angle)
  for at in 1..angles.size { expect 0.0 < angles[at - 1] < angles[at] < 360.0 }
}

test "a seed repeats its puzzle, and another seed doesn't" {
  expect pack(:edna, 1) == pack(:edna, 1)
  expect pack(:edna, 1) != pack(:edna, 2)
}

// Links that have been shared name an outfit only by its traveler and seed.
test "every link goes on dealing the outfit that it always has" {
  var deals = ""
  for traveler in Traveler.all {
    for seed in [u32(0), 1, 7, 999_999, 4_294_967_295] {
      puzzle = pack(traveler, seed)
      for garment in puzzle.outfit.hidden + puzzle.dealt_order { deals.add("{garment.name} ") }
      for glimpse in puzzle.outfit.glimpses {
        deals.add("{glimpse.spot.name}: {glimpse.layers.map(it => it.name).join(" ")}\n")
      }
    }
  }

  expect codec.hex(sha256.sha256(deals))
    == "7491129e87d108d2c69d6ec4630aa4c9756e8849f460af22f263cdb0cb50e505"
}
