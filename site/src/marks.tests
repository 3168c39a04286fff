// The marks on rows that break a clue.
import test_tabs { BrowserTab, css }
import ./helpers/geometry { chosen_windows, is_within }
import ./helpers/outfits {
  ednas_link, ednas_mistake, milos_dealt_order, milos_link, milos_mistake, milos_order,
}
import ./helpers/reading { clues, labels_of, marks, photos_on_pass, rack }
import ./helpers/steps {
  arrange, open_game, open_milo, photograph, read_pass, tangle_and_return, watch_the_turn,
}

with test_tabs

test "a row that breaks a photo is marked, and the order can't be handed in until it's mended" {
  set_time_limit(120s)
  tab = open_milo()
  photograph(tab, [1])
  expect rack(tab) == labels_of(milos_dealt_order)
  expect marks(tab) == ["Starry pajama top: Goes under the dotted blouse"]
  expect tab.is_disabled("Move a garment first")
  arrange(tab, [:vest, :pajamas, :raincoat, :blouse])
  expect tab.is_disabled("Check your clues first")
  arrange(tab, milos_order)
  expect marks(tab).is_empty()
  tab.click("Undress in this order")
  expect read_pass(tab) == ["★★★", "0"] and photos_on_pass(tab) == ["Photos", "1"]

  tab.visit(milos_link)
  watch_the_turn(tab)
  expect clues(tab).is_empty() and marks(tab).is_empty()
}

test "marks change at a drop and not before, and a screen reader is told of them" {
  set_time_limit(120s)
  tab = open_milo()
  photograph(tab, [1])
  spoken = css(".sr-only[role=status] > p")
  expect tab.texts(spoken)
    == ["1 row is marked.", "Starry pajama top goes under the dotted blouse."]
  tab.press_in("Move Starry pajama top", "space")
  for _ in 0..2 { tab.press("down") }
  expect marks(tab) == ["Starry pajama top: Goes under the dotted blouse"]
  expect tab.is_disabled("Drop the garment first")
  tab.press("space")
  expect marks(tab) == ["Yellow raincoat: Goes under the starry pajama top"]
  expect tab.texts(spoken)
    == ["1 row is marked.", "Yellow raincoat goes under the starry pajama top."]
  arrange(tab, milos_order)
  expect tab.texts(spoken) == ["0 rows are marked."]
}

test "a replay marks its own pair, and no other that its glimpse showed" {
  set_time_limit(120s)
  tab = open_milo()
  watch_the_turn(tab)
  tangle_and_return(tab, milos_mistake, 3)
  expect marks(tab) == ["Yellow raincoat: Goes under the checkered vest"]
  arrange(tab, [:vest, :blouse, :raincoat, :pajamas])
  expect marks(tab).is_empty() and tab.is_enabled("Undress in this order")
  arrange(tab, [:blouse, :vest, :raincoat, :pajamas])
  expect marks(tab).is_empty() and tab.is_enabled("Undress in this order")
}

test "a mark names the lowest garment that's directly over its row, and fits in any window" {
  set_time_limit(180s)
  tab = open_game(ednas_link)
  photograph(tab, [2, 3, 5])
  expect marks(tab) == [
    "Zigzag turtleneck: Goes under the starry pajama top",
    "Striped sweater: Goes under the heart camisole",
    "Dotted blouse: Goes under the quilted parka",
    "Quilted parka: Goes under the starry pajama top",
  ]
  expect_marks_to_fit(tab)
  arrange(tab, [
    :pajamas, :turtleneck, :camisole, :pullover, :blazer, :parka, :blouse, :vest, :sweater, :scarf,
    :shawl,
  ])
  expect marks(tab).is_empty()
  tab.click("Undress in this order")
  expect read_pass(tab) == ["★★★", "0"] and photos_on_pass(tab) == ["Photos", "3"]
  expect tab.is_visible("Yours is one, though Edna really wore them like this:")
}

fn expect_marks_to_fit(tab: BrowserTab) {
  for (width, height) in chosen_windows {
    tab.resize(width, height)
    rows = tab.bounding_boxes(css(".rack > li:has(.mark)"))
    for at, mark in tab.bounding_boxes(css(".mark")) { expect is_within(mark, rows[at]) }
  }
}

test "the longest mark fits beside the larger pictures of a short list" {
  set_time_limit(180s)
  tab = open_milo()
  photograph(tab, [1])
  arrange(tab, [:raincoat, :pajamas, :blouse, :vest])
  expect_marks_to_fit(tab)
}

test "an order with no marks may still tangle, and is then marked by its replay" {
  set_time_limit(120s)
  tab = open_game(ednas_link)
  photograph(tab, [1, 2, 4])
  arrange(tab, ednas_mistake)
  expect marks(tab).is_empty()
  tangle_and_return(tab, ednas_mistake, 6)
  expect clues(tab).size == 4 and marks(tab) == ["Dotted blouse: Goes under the quilted parka"]
}
