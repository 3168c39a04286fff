import ./judge { first_tangle }
import ./packing { pack }

fn all_orders(garments: [Garment]) -> List<List<Garment>> {
  if garments.is_empty() { return [[]] }
  garments.flat_map(first => {
    all_orders(garments.filter(other => other != first)).map(rest => [first].list() + rest)
  })
}

expect count_all_orders(4) == 24
expect count_all_orders(11) == 39_916_800

// This says what "consistent" means in another way, so it checks the judge's claims as well.
test "the judge accepts just the orders in which each glimpse reads as it was seen" (seed: u32) {
  outfit = pack(:priya, seed).outfit
  for order in all_orders(outfit.hidden) {
    fits =
      outfit.glimpses.all(glimpse => order.filter(it => glimpse.layers.has(it)) == glimpse.layers)
    expect (first_tangle(order, outfit.glimpses) is none) == fits
  }
}

test "the count is what trying every order on the judge gives" (seed: u32) {
  outfit = pack(:priya, seed).outfit
  accepted = all_orders(outfit.hidden).count(order => first_tangle(order, outfit.glimpses) is none)
  expect count_good_orders(outfit.hidden, outfit.glimpses) == accepted
}
