// "Skip to the list".
import test_tabs { BrowserTab, css, open_blank_tab }
import ./helpers/geometry { expect_readable, is_within, window_box }
import ./helpers/outfits { ednas_link, milos_dealt_order, milos_link, milos_mistake, milos_order }
import ./helpers/reading { clues, heading, labels_of, marks, photos_on_pass, rack }
import ./helpers/steps {
  board, hand_in, open_game, open_milo, photograph, read_pass, tangle_and_return, wait_for,
  wait_for_replay, watch_the_turn,
}
import ./rules/packing { pack }

with test_tabs

const skip = "Skip to the list"
const hint = "Watch it all once, and you can skip next time."

const as_dealt = labels_of(milos_dealt_order)

fn open_milo_as_practice() -> BrowserTab {
  tab = open_milo()
  board(tab, milos_order)
  tab.visit(milos_link)
  tab
}

test "a first go can't skip its turn, even after a reload" {
  tab = open_milo()
  for _ in 0..2 {
    expect tab.is_visible("Turn around") and not tab.is_visible(skip) and not tab.is_visible(hint)
    tab.reload()
  }
}

test "practice skips to the list as it's dealt, changes no stars, and can skip again" {
  set_time_limit(120s)
  tab = open_milo()
  watch_the_turn(tab)
  tangle_and_return(tab, milos_mistake, 3)
  hand_in(tab, milos_order)
  expect read_pass(tab) == ["★★☆", "1"]

  tab.visit(milos_link)
  expect tab.is_visible("Practice") and tab.is_focused("Turn around") and not tab.is_visible(hint)
  tab.click(skip)
  expect rack(tab) == as_dealt and clues(tab).is_empty() and marks(tab).is_empty()
  expect tab.is_disabled("Move a garment first") and not tab.is_visible(skip)
  hand_in(tab, milos_order)
  expect read_pass(tab) == ["Practice", "0"] and photos_on_pass(tab) == ["Photos", "0"]
  expect tab.is_visible("Milo, 4 layers, 2 of 3 stars")

  tab.visit(milos_link)
  tab.click(skip)
  expect rack(tab) == as_dealt and tab.is_visible("Milo, 4 layers, 2 of 3 stars")
}

test "a tangle after a skip has its replay, whose clue and mark survive a reload" {
  set_time_limit(120s)
  tab = open_milo_as_practice()
  tab.click(skip)
  hand_in(tab, milos_mistake)
  wait_for_replay(tab)
  expect heading(tab) == "Tangled at step 3!"
  expect tab.is_visible("You saw it in glimpse 3, at the split seam")
  tab.click("Fix my order")
  found = clues(tab)
  expect found.size == 1
  for _ in 0..2 {
    expect rack(tab) == labels_of(milos_mistake) and clues(tab) == found
    expect marks(tab) == ["Yellow raincoat: Goes under the checkered vest"]
    tab.reload()
  }
}

test "a skip brings no photo from the go before, and its round is protected like any other" {
  set_time_limit(120s)
  tab = open_milo()
  photograph(tab, [1])
  tab.click("New outfit")
  tab.click("Give up")
  tab.visit(milos_link)
  tab.click(skip)
  expect rack(tab) == as_dealt and clues(tab).is_empty()
  tab.click("New outfit")
  expect tab.is_visible("Give up this round?")
  tab.click("Keep playing")
  expect rack(tab) == as_dealt and clues(tab).is_empty()
  for address in [milos_link, "/"] {
    tab.visit(address)
    expect rack(tab) == as_dealt
  }
}

test "practice can still watch the turn, which has its photo and no skip" {
  set_time_limit(120s)
  tab = open_milo_as_practice()
  expect tab.is_visible(skip)
  tab.click("Turn around")
  always(
    () => not tab.is_visible(skip),
    () => {
      for number in 1..=3 {
        wait_for(tab, "Glimpse {number} of 3")
        expect tab.is_visible("1 photo left")
      }

      tab.click("Take a photo")
      wait_for(tab, "What comes off first?")
    },
  )
  expect clues(tab).size == 1
}

test "another tab follows a skip to the list" {
  set_time_limit(120s)
  (first, second) = (open_milo_as_practice(), open_milo())
  expect second.is_visible(skip)
  first.click(skip)
  wait_for(second, "What comes off first?")
  expect rack(first) == as_dealt and rack(second) == as_dealt
}

test "a small phone shows Edna's three steps and both buttons, and the keyboard can skip" {
  set_time_limit(180s)
  tab = open_game(ednas_link)
  tab.resize(360, 640)
  board(tab, pack(:edna, 7).outfit.hidden)
  tab.visit(ednas_link)
  for step in 1..=3 { expect_readable(tab, ".steps li:nth-child({step})") }
  window = window_box(360, 640)
  for button in [skip, "Turn around"] { expect is_within(tab.bounding_box(button), window) }
  tab.press("shift+tab")
  expect tab.is_focused(skip)
  tab.press("enter")
  expect rack(tab)[..3] == ["Leopard shawl", "Checkered vest", "Zigzag turtleneck"]
  expect rack(tab).last() == "Heart camisole" and tab.is_focused(css("h2"))
}

test "a finger can skip" {
  set_time_limit(120s)
  tab = open_blank_tab()
  tab.add_touch_screen()
  tab.resize(360, 640)
  tab.visit(milos_link)
  tab.store(:local, "outfit/milo-1", `{"goes_ended":1,"tangles":0,"is_turn_seen":true}`)
  tab.tap(skip)
  expect rack(tab) == as_dealt
}

// Otherwise a tangle could be on an overlap that was never on screen.
fn expect_a_turn_before_any_skip(tab: BrowserTab) {
  tab.visit(milos_link)
  expect tab.is_visible("Practice") and tab.is_visible(hint) and not tab.is_visible(skip)
  board(tab, milos_order)
  tab.visit(milos_link)
  tab.click(skip)
  expect rack(tab) == as_dealt
}

test "a turn that was given up before its last glimpse has to be watched once" {
  set_time_limit(120s)
  tab = open_milo()
  tab.click("Turn around")
  wait_for(tab, "Glimpse 2 of 3")
  tab.click("Edna, 11 layers, 0 of 3 stars")
  tab.click("Give up")
  expect_a_turn_before_any_skip(tab)
}

test "so has the turn of an outfit whose record is from before skipping, or can't be read" {
  set_time_limit(120s)
  tab = open_milo()
  tab.store(:local, "outfit/milo-1", each(`{"goes_ended":1,"tangles":0}`, `{"goes_en`))
  expect_a_turn_before_any_skip(tab)
}
