// What's said of an address that can't be read.
import test_tabs { BoundingBox }
import ./helpers { choose, expect_introduction, expect_readable, is_within, open_game }

with test_tabs

const sentence = "That link didn't work, so this is another outfit."

test "a link with a period on its end says that it didn't work, in sight on a small phone" {
  tab = open_game("/?traveler=milo&outfit=1.")
  tab.resize(360, 640)
  expect_introduction(tab, :milo)
  expect tab.is_visible(sentence)
  for part in [".link-note", ".steps"] { expect_readable(tab, part) }
  window = BoundingBox { x: 0.0, y: 0.0, width: 360.0, height: 640.0 }
  expect is_within(tab.bounding_box("Turn around"), window)
  choose(tab, :priya)
  expect_introduction(tab, :priya)
  expect not tab.is_visible(sentence)
}
