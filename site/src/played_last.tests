// Which round the plain address returns to.
import test_tabs { css, wait }
import ./helpers { heading, milos_link, open_milo, rack, wait_for, watch_the_turn }
import ./rules/garments { Garment }

with test_tabs

test "a paused round that's only looked at leaves the plain address alone, until it's resumed" {
  set_time_limit(120s)
  tab = open_milo()
  tab.click("Turn around")
  wait_for(tab, "Glimpse 2 of 3")
  wait_for(tab, "Turning…")
  tab.visit("/?traveler=priya&outfit=3")
  watch_the_turn(tab)
  tab.press_in("Move {Garment.turtleneck.label}", "space")
  tab.press("down")
  tab.press("space")

  tab.visit(milos_link)
  wait(3s)
  expect heading(tab) == "Glimpse 3 of 3" and tab.is_visible("Resume")
  tab.visit("/")
  expect rack(tab)
    == [Garment.raincoat, :turtleneck, :scarf, :vest, :pajamas].map(garment => "{garment.label}")

  tab.visit(milos_link)
  tab.click("Resume")
  wait_for(tab, "What comes off first?")
  milos_list = rack(tab)
  tab.visit("/")
  expect rack(tab) == milos_list and milos_list.size == 4
}
