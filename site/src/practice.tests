import test_tabs { css }
import ./helpers {
  board, hand_in, milos_link, milos_mistake, milos_order, open_milo, read_pass, wait_for_replay,
  watch_the_turn,
}

with test_tabs

test "an outfit that has been boarded opens as practice, which saves no stars" {
  set_time_limit(120s)
  tab = open_milo()
  expect not tab.is_visible("Practice")
  watch_the_turn(tab)
  hand_in(tab, milos_mistake)
  wait_for_replay(tab)
  tab.click("Fix my order")
  hand_in(tab, milos_order)
  expect read_pass(tab) == ["★★☆", "1"]

  tab.visit(milos_link)
  expect tab.has_text(css(".sheet"), "Practice")
  board(tab, milos_order)
  expect read_pass(tab) == ["Practice", "0"] and tab.is_visible("Milo, 4 layers, 2 of 3 stars")
  tab.click("New outfit")
  expect not tab.is_visible("Practice")
}
