// What an address opens when a part of it can't be read, and what's said of that.
import test_tabs
import ../helpers/geometry { expect_readable, is_within, window_box }
import ../helpers/outfits { ednas_link }
import ../helpers/reading { damaged_link_sentence, expect_introduction, heading }
import ../helpers/steps { board_any_outfit, choose, open_game }
import ../rules/travelers { Traveler }

with test_tabs

test "a link with a period on its end says that it didn't work, in sight on a small phone" {
  tab = open_game("/?traveler=milo&outfit=1.")
  tab.resize(360, 640)
  expect_introduction(tab, :milo)
  expect tab.is_visible(damaged_link_sentence)
  for part in [".link-note", ".steps"] { expect_readable(tab, part) }
  window = window_box(360, 640)
  expect is_within(tab.bounding_box("Turn around"), window)
  choose(tab, :priya)
  expect_introduction(tab, :priya)
  expect not tab.is_visible(damaged_link_sentence)
}

// A part of an address, and whether it can be read. The first of each leaves it out.
const names = [("", true), ("traveler=milo", true), ("traveler=nobody", false)]
const seeds = [("", true), ("outfit=1", true), ("outfit=1.", false)]
const rounds = [("", true), ("playing=otto-18731", true), ("playing=otto-", false)]

test "the introduction says that a link didn't work just when a part of it can't be read" {
  set_time_limit(240s)
  parts = [names[each(0..3)], seeds[each(0..3)], rounds[each(0..3)]]
  query = parts.map(part => part.0).filter(part => part != "").join("&")
  tab = open_game("/?{query}")
  expect tab.is_visible("Turn around")
  expect tab.is_visible(damaged_link_sentence) == parts.any(part => not part.1)
}

test "no damage to a part is guessed at, or passed over" {
  set_time_limit(120s)
  tab = open_game("/")
  for query in [
    "traveler=", "traveler=Milo", "traveler=edna.", "traveler=%E0%A4", "outfit", "outfit=",
    "outfit=-1", "outfit=1%20", "outfit=1e3", "outfit=4294967296", "playing=", "playing=otto",
    "playing=-1", "playing=otto-18731.", "playing=otto-1-2", "outfit=99999999999",
    "traveler=nobody&outfit=-1",
  ] {
    tab.visit("/?{query}")
    expect_introduction(tab, :milo)
    expect tab.is_visible(damaged_link_sentence)
  }
}

test "the sentence lasts until another traveler is called, and no reload brings it back" {
  tab = open_game(each("/?traveler=milo&outfit=1.", "/?traveler=nobody", "/?playing=otto-"))
  for traveler in [Traveler.milo, :priya] {
    choose(tab, traveler)
    for _ in 0..2 {
      expect_introduction(tab, traveler)
      expect tab.is_visible(damaged_link_sentence) == (traveler == :milo)
      tab.reload()
    }
  }
}

test "the sentence goes with the turn, and a reload at the pass doesn't bring it back" {
  set_time_limit(120s)
  tab = open_game("/?traveler=milo&outfit=1.")
  expect tab.is_visible(damaged_link_sentence)
  board_any_outfit(tab)
  tab.reload()
  expect_introduction(tab, :milo)
  expect not tab.is_visible(damaged_link_sentence)
}

test "an address with no part that can be read returns to the round played last" {
  tab = open_game(ednas_link)
  tab.click("Turn around")
  tab.visit("/?playing=otto-")
  expect heading(tab) == "Glimpse 1 of 7" and tab.address() == "/?playing=edna-7"
}
