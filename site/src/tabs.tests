// How tabs that have one outfit open keep in step, and which order a reload returns to.
import test_tabs { BrowserTab, wait }
import ./helpers/outfits { milos_mistake, milos_order }
import ./helpers/reading { clues, heading, labels_of, rack }
import ./helpers/steps {
  arrange, board, hand_in, move_a_row, open_milo, read_pass, wait_for, wait_for_replay,
  watch_the_turn,
}

with test_tabs

// The older tab is left hidden, just after it has handed in the mistake.
fn mend_in_a_newer_tab() -> (BrowserTab, BrowserTab) {
  older = open_milo()
  watch_the_turn(older)
  hand_in(older, milos_mistake)
  expect heading(older) == "Here goes…"
  older.hide()
  newer = open_milo()
  wait_for_replay(newer)
  newer.click("Fix my order")
  arrange(newer, milos_order)
  (older, newer)
}

type Look = briefly | to_the_replay | back_to_the_list

test "a look at an older tab leaves the order that was mended in a newer one" {
  set_time_limit(120s)
  look = each(Look.briefly, :to_the_replay, :back_to_the_list)
  (older, newer) = mend_in_a_newer_tab()
  older.show()
  wait(2s)
  if look != :briefly { wait_for_replay(older) }
  if look == :back_to_the_list { older.click("Fix my order") }
  older.close()
  newer.reload()
  expect heading(newer) == "What comes off first?"
  expect rack(newer) == labels_of(milos_order)
  expect clues(newer) is [clue] and clue.starts_with("Replay")
  newer.click("Undress in this order")
  expect read_pass(newer) == ["★★☆", "1"]
}

test "a right order that was handed in boards, though an older tab has since reached its replay" {
  set_time_limit(120s)
  (older, newer) = mend_in_a_newer_tab()
  newer.click("Undress in this order")
  expect heading(newer) == "Here goes…"
  newer.close()
  older.show()
  wait_for_replay(older)
  older.reload()
  expect heading(older) == "Here goes…"
  expect rack(older) == labels_of(milos_order)
  expect read_pass(older) == ["★★☆", "1"]
}

test "a second tab keeps up with the turn, and gives no second look" {
  (first, second) = (open_milo(), open_milo())
  first.click("Turn around")
  wait_for(first, "Glimpse 3 of 3")
  expect heading(second) == "Glimpse 3 of 3" and second.is_visible("Resume")
  wait_for(first, "What comes off first?")
  expect heading(second) == "What comes off first?"
}

test "a tangle in either tab counts, and only the first boarding earns stars" {
  set_time_limit(120s)
  first = open_milo()
  watch_the_turn(first)
  second = open_milo()
  expect heading(second) == "What comes off first?"
  hand_in(first, milos_mistake)
  wait_for_replay(first)
  hand_in(second, milos_order)
  expect read_pass(second) == ["★★☆", "1"] and second.is_visible("Milo, 4 layers, 2 of 3 stars")
  first.click("Fix my order")
  hand_in(first, milos_order)
  expect read_pass(first) == ["Practice", "1"] and first.is_visible("Milo, 4 layers, 2 of 3 stars")
}

test "a tab that has heard nothing of a boarding still knows that it's practice" {
  tab = open_milo()
  tab.store(:local, "outfit/milo-1", `{"goes_ended":1,"tangles":0}`, is_heard: false)
  board(tab, milos_order)
  expect read_pass(tab) == ["Practice", "0"]
}

test "a move gives way to an order that a closed tab handed in" {
  set_time_limit(120s)
  first = open_milo()
  watch_the_turn(first)
  second = open_milo()
  hand_in(first, milos_mistake)
  expect heading(first) == "Here goes…"
  first.close()
  _ = move_a_row(second)
  second.reload()
  expect heading(second) == "Here goes…"
  wait_for(second, "Tangled at step 3!")
  wait_for_replay(second)
  second.click("Fix my order")
  expect rack(second) == labels_of(milos_mistake)
  hand_in(second, milos_order)
  expect read_pass(second) == ["★★☆", "1"]
}
