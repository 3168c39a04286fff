// The question that comes before a round in progress is given up.
import test_tabs { css, role, wait }
import ./helpers/outfits { milos_link, milos_mistake, milos_order }
import ./helpers/reading { deal_in_address, expect_introduction, heading, labels, rack }
import ./helpers/steps {
  arrange, board, choose, hand_in, open_game, open_milo, read_pass, wait_for, wait_for_replay,
  watch_the_turn,
}
import ./rules/deals { Deal }

with test_tabs

test "the question names the traveler whose round would end, and has two answers" {
  tab = open_game("/?traveler=priya&outfit=3")
  tab.click("Turn around")
  choose(tab, :otto)
  expect tab.is_visible("Give up this round?")
  expect tab.is_visible("You could play Priya's outfit again only as practice.")
  expect tab.texts(css("dialog button")) == ["Keep playing", "Give up"]
}

test "a portrait asks before it ends a round, and an outfit that's given up becomes practice" {
  set_time_limit(120s)
  tab = open_milo()
  tab.resize(1280, 720)
  tab.click("Milo, 4 layers, 0 of 3 stars")
  expect tab.address() == milos_link and not tab.is_visible(role(:dialog))
  tab.click("Turn around")
  wait_for(tab, "Glimpse 2 of 3")
  tab.click("Edna, 11 layers, 0 of 3 stars")
  wait(1m)
  tab.click("Keep playing")
  expect heading(tab) == "Glimpse 2 of 3"
  expect labels(tab) == ["Dotted blouse", "Starry pajama top", "Checkered vest"]
  tab.click("Edna, 11 layers, 0 of 3 stars")
  tab.click("Give up")
  expect_introduction(tab, :edna)

  tab.visit(milos_link)
  expect tab.is_visible("Practice")
  board(tab, milos_order)
  expect read_pass(tab) == ["Practice", "0"] and tab.is_visible("Milo, 4 layers, 0 of 3 stars")
}

test "declining changes nothing at the list, in the undressing or at a replay" {
  set_time_limit(120s)
  tab = open_milo()
  watch_the_turn(tab)
  arrange(tab, milos_mistake)
  arranged = rack(tab)
  tab.click("New outfit")
  expect tab.is_visible("Give up this round?")
  tab.press("escape")
  expect rack(tab) == arranged

  tab.click("Undress in this order")
  tab.click("Milo, 4 layers, 0 of 3 stars")
  wait(1m)
  tab.click("Keep playing")
  expect tab.is_visible("0 of 4 off")

  wait_for_replay(tab)
  tab.click("New outfit")
  tab.click("Keep playing")
  tab.click("Fix my order")
  hand_in(tab, milos_order)
  expect read_pass(tab) == ["★★☆", "1"]
}

test "the list offers a new outfit" {
  tab = open_milo()
  watch_the_turn(tab)
  tab.click("New outfit")
  tab.click("Give up")
  expect_introduction(tab, :milo)
  expect deal_in_address(tab) is Deal { traveler: :milo, seed } and seed != 1
}

test "choosing another traveler before the turn asks nothing, and uses up no go" {
  tab = open_milo()
  tab.click("Edna, 11 layers, 0 of 3 stars")
  expect_introduction(tab, :edna)
  tab.visit(milos_link)
  expect not tab.is_visible("Practice")
}

test "a traveler who's called up in the middle of a paused turn starts afresh" {
  tab = open_milo()
  tab.click("Turn around")
  wait_for(tab, "Glimpse 2 of 3")
  tab.click("Pause")
  tab.click("Edna, 11 layers, 0 of 3 stars")
  tab.click("Give up")
  wait(10s)
  expect_introduction(tab, :edna)
  tab.click("Turn around")
  wait_for(tab, "Glimpse 1 of 7")
}
