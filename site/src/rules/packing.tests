test "a puzzle has the layers and glimpses that its traveler promises" (
  traveler: Traveler,
  seed: u32,
) {
  outfit = pack(traveler, seed).outfit
  expect outfit.hidden.size == traveler.layers and outfit.hidden[0].has_sleeves()
  expect outfit.glimpses.size == traveler.glimpses
  for glimpse in outfit.glimpses {
    expect glimpse.layers.size == traveler.depth + 1 and glimpse.layers[0] == outfit.hidden[0]
    expect outfit.glimpses.count(other => other.layers == glimpse.layers) == 1
    expect glimpse.layers.all(garment => glimpse.spot.can_show(garment))
  }
}

test "the glimpses come round in a single turn" (traveler: Traveler, seed: u32) {
  angles = pack(traveler, seed).outfit.glimpses.map(glimpse => glimpse.spot.angle)
  for at in 1..angles.size { expect 0.0 < angles[at - 1] < angles[at] < 360.0 }
}

test "a seed repeats its puzzle, and another seed doesn't" {
  expect pack(:edna, 1) == pack(:edna, 1)
  expect pack(:edna, 1) != pack(:edna, 2)
}
