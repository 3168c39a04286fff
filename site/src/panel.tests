// On a small screen the panel has to be scrolled, and these see that nothing gets lost in it.
import test_tabs { BrowserTab, becomes_true, css, wait }
import ./helpers {
  arrange, expect_readable, fill, open_game, open_milo, rack, wait_for, watch_the_turn,
}
import ./rules/garments { Garment }
import ./rules/packing { pack }

with test_tabs

test "the ninth of Edna's rows isn't hidden by the button when Tab gets there" {
  set_time_limit(120s)
  tab = open_game("/?traveler=edna&outfit=15")
  tab.resize(360, 640)
  watch_the_turn(tab)
  for _ in 0..9 { tab.press("tab") }
  expect tab.is_focused("Move Flowery shirt")
  expect not tab.bounding_box(css(":focus")).overlaps(tab.bounding_box(css("footer")))
}

test "a row that's dragged to the last place in sight scrolls the list to its end" {
  set_time_limit(120s)
  tab = open_game("/?traveler=edna&outfit=15")
  tab.resize(360, 640)
  watch_the_turn(tab)
  tab.set_frame_rate(30)
  tab.point_at(css(".rack li:first-child"), 100.0, 20.0)
  tab.pointer_down()
  tab.point_at(css(".panel"), 100.0, 200.0)
  tab.point_at(css("footer"), 100.0, -3.0)
  wait(3s)
  tab.pointer_up()
  expect rack(tab).last() == "Striped sweater"
}

test "the next traveler is introduced from the top, though the pass was scrolled" {
  set_time_limit(120s)
  tab = open_milo()
  tab.resize(320, 568)
  watch_the_turn(tab)
  arrange(tab, [:blouse, :pajamas, :vest, :raincoat])
  tab.click("Undress in this order")
  wait_for(tab, "Cleared to board!")
  tab.scroll_by(css(".panel"), 0.0, 500.0)
  tab.click("Next: 5 layers")
  expect tab.bounding_box(css("h2")).y >= tab.bounding_box(css(".panel")).y
}

// Looks over a screen that has just opened, and leaves it scrolled to its end.
fn tour(tab: BrowserTab) {
  expect_readable(tab, "h2")
  for key in ["tab", "shift+tab"] {
    for _ in 0..tab.count(css(".panel button")) {
      tab.press(key)
      if tab.count(css(".panel :focus:not(footer *)")) > 0 { expect_readable(tab, ":focus") }
    }
  }

  tab.scroll_by(css(".panel"), 0.0, 1000.0)
}

test "every screen opens at its heading, and keeps the focus in sight" {
  set_time_limit(180s)
  (width, height) = each((320, 568), (568, 320), (1366, 650))
  hidden = pack(:edna, 15).outfit.hidden
  tab = open_game("/?traveler=edna&outfit=15")
  tab.resize(width, height)
  tour(tab)
  tab.click("Turn around")
  tour(tab)
  wait_for(tab, "What comes off first?")
  tour(tab)
  arrange(tab, [hidden[1], hidden[0]].list() + hidden[2..])
  tab.click("Undress in this order")
  tour(tab)
  expect becomes_true(30s, () => tab.is_visible("Fix my order"))
  tour(tab)
  tab.click("Fix my order")
  arrange(tab, hidden)
  tab.scroll_by(css(".panel"), 0.0, 1000.0)
  tab.click("Undress in this order")
  tour(tab)
  wait_for(tab, "Cleared to board!")
  tour(tab)
  tab.click("New outfit")
  tour(tab)
  tab.click("Milo, 4 layers, 0 of 3 stars")
  tour(tab)
}

fn row(garment: Garment) -> Text { ".rack > li:has([fill='{fill(garment)}'])" }

test "the shawl is in sight once it's been tapped into a place near the end" {
  set_time_limit(120s)
  tab = open_game("/?traveler=edna&outfit=7")
  tab.resize(360, 640)
  watch_the_turn(tab)
  tab.tap("Move Leopard shawl")
  tab.scroll_by(css(".rack"), 0.0, 1000.0)
  tab.tap(css(".rack > li:last-child"))
  wait(1s)
  expect rack(tab)[9..].has("Leopard shawl")
  expect_readable(tab, row(:shawl))
}
