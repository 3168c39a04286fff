// The page as a whole. Each of its subjects has a file of tests of its own.
import test_tabs { BrowserTab, css }
import ./helpers/outfits { milos_mistake, milos_order }
import ./helpers/reading { heading }
import ./helpers/steps { hand_in, open_milo, wait_for, wait_for_replay, watch_the_turn }

with test_tabs

fn remarks(tab: BrowserTab) -> List<Text> { tab.texts(css(".bubble text")) }

test "the traveler has a word for each stage of a round, and none during the turn or a replay" {
  set_time_limit(120s)
  tab = open_milo()
  expect remarks(tab) == ["I just feel the cold."]
  tab.click("Turn around")
  always(
    () => remarks(tab).is_empty() or heading(tab) == "What comes off first?",
    () => wait_for(tab, "What comes off first?"),
  )
  expect remarks(tab) == ["There. All tucked in."]
  hand_in(tab, milos_mistake)
  wait_for(tab, "Tangled at step 3!")
  expect remarks(tab) == ["This is fine."]
  wait_for_replay(tab)
  expect remarks(tab).is_empty()
  tab.click("Fix my order")
  expect remarks(tab) == ["That never happened."]
  hand_in(tab, milos_order)
  wait_for(tab, "Cleared to board!")
  expect remarks(tab) == ["I have elbows!"]
}

test "clicking about at random breaks nothing" {
  set_time_limit(120s)
  tab = open_milo()
  if each(false, true) { watch_the_turn(tab) }
  tab.run_random_steps(40)
}
