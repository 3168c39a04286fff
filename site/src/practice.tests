// An outfit that has been played before.
import test_tabs { css }
import ./helpers/outfits { milos_link, milos_mistake, milos_order }
import ./helpers/steps {
  board, hand_in, open_game, open_milo, read_pass, tangle_and_return, wait_for_replay,
  watch_the_turn,
}

with test_tabs

test "an outfit that has been boarded opens as practice, which saves no stars" {
  set_time_limit(120s)
  tab = open_milo()
  expect not tab.is_visible("Practice")
  watch_the_turn(tab)
  tangle_and_return(tab, milos_mistake, 3)
  hand_in(tab, milos_order)
  expect read_pass(tab) == ["★★☆", "1"]

  tab.visit(milos_link)
  expect tab.has_text(css(".sheet"), "Practice")
  board(tab, milos_order)
  expect read_pass(tab) == ["Practice", "0"] and tab.is_visible("Milo, 4 layers, 2 of 3 stars")
  tab.click("New outfit")
  expect not tab.is_visible("Practice")
}

test "a first go is one go with its tangles counted once, at its link or its round's address" {
  set_time_limit(120s)
  tab = open_game("/?playing=milo-1")
  watch_the_turn(tab)
  hand_in(tab, milos_mistake)
  tab.visit(milos_link)
  wait_for_replay(tab)
  tab.visit("/?playing=milo-01")
  tab.click("Fix my order")
  hand_in(tab, milos_order)
  expect read_pass(tab) == ["★★☆", "1"]

  tab.visit("/?playing=milo-1")
  tab.click("Skip to the list")
  hand_in(tab, milos_order)
  expect read_pass(tab) == ["Practice", "0"] and tab.is_visible("Milo, 4 layers, 2 of 3 stars")
}
