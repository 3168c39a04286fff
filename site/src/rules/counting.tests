import ./judge { first_tangle }
import ./packing { pack }

fn all_orders(garments: [Garment]) -> List<List<Garment>> {
  if garments.is_empty() { return [[]] }
  garments.flat_map(first => {
    all_orders(garments.filter(other => other != first)).map(rest => [first].list() + rest)
  })
}

expect count_all_orders(4) == 24
expect count_all_orders(11) == 39_916_800

test "the count is what trying every order on the judge gives" (seed: u32) {
  outfit = pack(:priya, seed).outfit
  accepted = all_orders(outfit.hidden).count(order => first_tangle(order, outfit.glimpses) is none)
  expect count_good_orders(outfit.hidden, outfit.glimpses) == accepted
}
