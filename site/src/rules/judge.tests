const cuff = Glimpse { spot: :right_cuff, layers: [:parka, :sweater, :blouse] }
const nape = Glimpse { spot: :nape, layers: [:parka, :sweater, :scarf] }

test "garments that were never seen together may come off in either order" {
  expect first_tangle([:parka, :sweater, :blouse, :scarf], [cuff, nape]) is none
  expect first_tangle([:parka, :sweater, :scarf, :blouse], [cuff, nape]) is none
}

test "the first of several impossible steps is the one that tangles" {
  expect first_tangle([:parka, :scarf, :blouse, :sweater], [cuff, nape])
    == Tangle { step: 1, outer: :sweater, inner: :scarf, glimpse: nape }
}

test "a tangle names two garments that touched, and not a pair that had to be worked out" {
  expect first_tangle([:blouse, :parka, :sweater, :scarf], [cuff, nape])
    == Tangle { step: 0, outer: :sweater, inner: :blouse, glimpse: cuff }
}

test "an overlap that wasn't seen counts for nothing" {
  expect first_tangle([:scarf, :parka, :sweater, :blouse], [cuff]) is none
  expect first_tangle([:blouse, :sweater, :parka], []) is none
  expect first_tangle([], [cuff]) is none
}
