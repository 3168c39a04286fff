// What's said of an address that can't be read.
import test_tabs { BoundingBox }
import ./helpers { choose, expect_introduction, expect_readable, is_within, open_game }

with test_tabs

const sentence = "That link didn't work, so this is another outfit."

test "a link with a period on its end says that it didn't work, in sight on a small phone" {
  tab = open_game("/?traveler=milo&outfit=1.")
  tab.resize(360, 640)
  expect_introduction(tab, :milo)
  expect tab.is_visible(sentence)
  for part in [".link-note", ".steps"] { expect_readable(tab, part) }
  window = BoundingBox { x: 0.0, y: 0.0, width: 360.0, height: 640.0 }
  expect is_within(tab.bounding_box("Turn around"), window)
  choose(tab, :priya)
  expect_introduction(tab, :priya)
  expect not tab.is_visible(sentence)
}

// A part of an address, and whether it can be read. The first of each leaves it out.
const travelers = [("", true), ("traveler=milo", true), ("traveler=nobody", false)]
const outfits = [("", true), ("outfit=1", true), ("outfit=1.", false)]
const rounds = [("", true), ("playing=otto-18731", true), ("playing=otto-", false)]

test "the introduction says that a link didn't work just when a part of it can't be read" {
  set_time_limit(240s)
  parts = [travelers[each(0..3)], outfits[each(0..3)], rounds[each(0..3)]]
  query = parts.map(part => part.0).filter(part => part != "").join("&")
  tab = open_game("/?{query}")
  expect tab.is_visible("Turn around")
  expect tab.is_visible(sentence) == parts.any(part => not part.1)
}

test "no damage to a part is guessed at, or passed over" {
  set_time_limit(120s)
  tab = open_game("/")
  for query in [
    "traveler=", "traveler=Milo", "traveler=edna.", "traveler=%E0%A4", "outfit", "outfit=",
    "outfit=-1", "outfit=1%20", "outfit=1e3", "outfit=4294967296", "playing=", "playing=otto",
    "playing=-1", "playing=otto-18731.", "playing=otto-1-2",
  ] {
    tab.visit("/?{query}")
    expect_introduction(tab, :milo)
    expect tab.is_visible(sentence)
  }
}
