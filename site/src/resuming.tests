// How a round comes back at a reload, and how it plays if it can't be saved or read.
import test_tabs { css, wait }
import ./helpers/outfits { milos_mistake, milos_order }
import ./helpers/reading { heading, labels, rack }
import ./helpers/steps {
  arrange, hand_in, open_milo, read_pass, tangle_and_return, wait_for, wait_for_replay,
  watch_the_turn,
}

with test_tabs

test "a reload in a glimpse comes back paused there, and the turn goes on from it" {
  set_time_limit(120s)
  tab = open_milo()
  tab.click("Turn around")
  wait_for(tab, "Glimpse 2 of 3")
  wait(2s)
  tab.reload()
  wait(1m)
  expect heading(tab) == "Glimpse 2 of 3"
  expect labels(tab) == ["Dotted blouse", "Starry pajama top", "Checkered vest"]
  tab.click("Resume")
  always(
    () => heading(tab) != "Glimpse 1 of 3",
    () => {
      wait(1.5s)
      expect heading(tab) == "Glimpse 2 of 3"
      wait(1.5s)
      expect heading(tab) == "Turning…"
      wait_for(tab, "Glimpse 3 of 3")
      wait_for(tab, "What comes off first?")
    },
  )
  hand_in(tab, milos_order)
  expect read_pass(tab) == ["★★★", "0"]
}

test "a reload dodges no tangle, and doesn't count it twice" {
  set_time_limit(120s)
  tab = open_milo()
  watch_the_turn(tab)
  hand_in(tab, milos_mistake)
  handed_in = rack(tab)
  expect tab.texts(css(".pulling")) == ["Dotted blouse"]
  tab.reload()
  wait_for(tab, "Tangled at step 3!")
  tab.reload()
  wait_for_replay(tab)
  expect labels(tab) == ["Checkered vest", "Yellow raincoat"]
  expect tab.is_visible("You saw it in glimpse 3, at the split seam")
  tab.reload()
  tab.click("Fix my order")
  expect rack(tab) == handed_in and tab.is_disabled("Move a garment first")
  hand_in(tab, milos_order)
  expect read_pass(tab) == ["★★☆", "1"]
}

test "a right order can be handed in after a reload, and then boards after another" {
  set_time_limit(120s)
  tab = open_milo()
  watch_the_turn(tab)
  tab.reload()
  expect tab.is_disabled("Move a garment first")
  arrange(tab, milos_order)
  tab.reload()
  tab.click("Undress in this order")
  wait(2.5s)
  tab.reload()
  expect tab.is_visible("2 of 4 off")
  expect read_pass(tab) == ["★★★", "0"] and tab.is_visible("Milo, 4 layers, 3 of 3 stars")
}

test "the game plays, and counts its tangles, when the browser can't save" {
  set_time_limit(120s)
  tab = open_milo()
  tab.store(:local, "scores", `{"stars":{"priya":2}}`)
  tab.set_storage_full(true)
  watch_the_turn(tab)
  tangle_and_return(tab, milos_mistake, 3)
  hand_in(tab, milos_order)
  expect read_pass(tab) == ["★★☆", "1"]
  tab.reload()
  expect tab.is_visible("Priya, 5 layers, 2 of 3 stars")
}

test "a saved round that can't be read starts again as practice, and the stars are kept" {
  set_time_limit(120s)
  bookmark = `{"progress":"list","answer":["kilt"],"wrong_order":[]}`
  damaged = each("", `{"goes_en`, `{}`, `{"goes_ended":0,"tangles":2,"bookmark":` + bookmark + `}`)
  tab = open_milo()
  tab.store(:local, "scores", `{"stars":{"milo":1}}`)
  tab.store(:local, "outfit/milo-1", damaged)
  tab.reload()
  expect tab.is_visible("Practice")
  watch_the_turn(tab)
  tab.reload()
  hand_in(tab, milos_order)
  expect read_pass(tab) == ["Practice", "0"] and tab.is_visible("Milo, 4 layers, 1 of 3 stars")
}
