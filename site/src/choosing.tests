// What a reload gives once a traveler has been called to the gate.
import test_tabs
import ./helpers {
  board_any_outfit, choose, ednas_link, expect_introduction, open_game, open_milo, rack,
  watch_the_turn,
}
import ./rules/travelers { Traveler }

with test_tabs

test "a reload keeps the traveler who was chosen, and choosing isn't playing" {
  set_time_limit(120s)
  tab = open_milo()
  watch_the_turn(tab)
  milos_list = rack(tab)
  tab.visit(ednas_link)
  choose(tab, :otto)
  tab.reload()
  expect_introduction(tab, :otto)
  tab.visit("/")
  expect rack(tab) == milos_list
  tab.visit("/?traveler=edna")
  choose(tab, :priya)
  tab.reload()
  expect_introduction(tab, :priya)
}

test "once a chosen traveler has boarded, a reload no longer gives them" {
  set_time_limit(120s)
  (address, next) =
    each(("/", Traveler.milo), ("/?traveler=edna", :edna), (ednas_link, Traveler.milo))
  tab = open_game(address)
  choose(tab, :priya)
  board_any_outfit(tab)
  tab.reload()
  expect_introduction(tab, next)
}
