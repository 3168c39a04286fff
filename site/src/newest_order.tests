// Which order a reload returns to, when one outfit is open in two tabs.
import test_tabs { BrowserTab, wait }
import ./helpers/outfits { milos_mistake, milos_order }
import ./helpers/reading { clues, heading, labels_of, rack }
import ./helpers/steps { arrange, hand_in, open_milo, read_pass, wait_for_replay, watch_the_turn }

with test_tabs

// The older tab is left hidden, just after it has handed in the mistake.
fn mend_in_a_newer_tab() -> (BrowserTab, BrowserTab) {
  older = open_milo()
  watch_the_turn(older)
  hand_in(older, milos_mistake)
  expect heading(older) == "Here goes…"
  older.hide()
  newer = open_milo()
  wait_for_replay(newer)
  newer.click("Fix my order")
  arrange(newer, milos_order)
  (older, newer)
}

type Look = briefly | to_the_replay | back_to_the_list

test "a look at an older tab leaves the order that was mended in a newer one" {
  set_time_limit(120s)
  look = each(Look.briefly, :to_the_replay, :back_to_the_list)
  (older, newer) = mend_in_a_newer_tab()
  older.show()
  wait(2s)
  if look != :briefly { wait_for_replay(older) }
  if look == :back_to_the_list { older.click("Fix my order") }
  older.close()
  newer.reload()
  expect heading(newer) == "What comes off first?"
  expect rack(newer) == labels_of(milos_order)
  expect clues(newer) is [clue] and clue.starts_with("Replay")
  newer.click("Undress in this order")
  expect read_pass(newer) == ["★★☆", "1"]
}

test "a right order that was handed in boards, though an older tab has since reached its replay" {
  set_time_limit(120s)
  (older, newer) = mend_in_a_newer_tab()
  newer.click("Undress in this order")
  expect heading(newer) == "Here goes…"
  newer.close()
  older.show()
  wait_for_replay(older)
  older.reload()
  expect heading(older) == "Here goes…"
  expect rack(older) == labels_of(milos_order)
  expect read_pass(older) == ["★★☆", "1"]
}
