// Which outfit an address opens.
import test_tabs { BrowserTab }
import ./helpers/outfits { ednas_link }
import ./helpers/reading { expect_introduction, labels, labels_of, rack }
import ./helpers/steps { board_any_outfit, choose, move_a_row, open_game, wait_for, watch_the_turn }
import ./rules/garments { Garment }
import ./rules/packing { Deal, pack }
import ./rules/travelers { Traveler }

with test_tabs

test "a tab that plays on as practice keeps its outfit at a reload" {
  set_time_limit(120s)
  first = open_game("/")
  watch_the_turn(first)
  as_dealt = rack(first)
  second = open_game("/")
  second.click("New outfit")
  second.click("Give up")
  expect move_a_row(first) != as_dealt
  first.reload()
  expect_introduction(first, :milo, is_practice: true)
  first.click("Skip to the list")
  expect rack(first) == as_dealt
}

test "a round's address gives a friend its outfit, and then gives it as practice" {
  set_time_limit(120s)
  address = each("/?playing=otto-18731", "/?traveler=otto&outfit=18731")
  as_dealt = [Garment.parka, :blazer, :sweater, :blouse, :turtleneck, :pajamas, :shawl]
  tab = open_game(address)
  expect_introduction(tab, :otto)
  watch_the_turn(tab)
  expect rack(tab) == labels_of(as_dealt)
  tab.click("New outfit")
  tab.click("Give up")
  tab.visit(address)
  expect_introduction(tab, :otto, is_practice: true)
  tab.click("Skip to the list")
  expect rack(tab) == labels_of(as_dealt)
}

test "a reload at the pass deals by the traveler or the number that the tab was opened with" {
  set_time_limit(180s)
  (address, next) =
    each(("/?playing=milo-1", Traveler.priya), ("/?outfit=3", :priya), ("/?traveler=milo", :milo))
  tab = open_game(address)
  board_any_outfit(tab)
  tab.reload()
  expect_introduction(tab, next)
  if address == "/?outfit=3" {
    watch_the_turn(tab)
    expect rack(tab) == labels_of(pack(:priya, 3).rack)
  }
}

// The tab has to be at an introduction or at its first glimpse.
fn expect_outfit(tab: BrowserTab, deal: Deal) {
  if tab.is_visible("Turn around") { tab.click("Turn around") }
  wait_for(tab, "Glimpse 1 of {deal.traveler.glimpses}")
  first = pack(deal.traveler, deal.seed).outfit.glimpses[0]
  expect labels(tab) == labels_of(first.layers)
}

type Past = unplayed | in_progress | given_up

test "an address that names an outfit opens it, whatever has been played" {
  set_time_limit(240s)
  link = "/?traveler=otto&outfit=18731"
  address = each(
    link,
    "/?playing=otto-18731",
    "/?playing=otto-18731&traveler=edna",
    "/?outfit=5&playing=otto-18731",
  )
  past = each(Past.unplayed, :in_progress, :given_up)
  tab = open_game(link)
  if past != :unplayed { tab.click("Turn around") }
  if past == :given_up {
    choose(tab, :milo)
    tab.click("Give up")
  }

  if each(false, true) {
    tab.visit(ednas_link)
    tab.click("Turn around")
  }

  tab.visit(address)
  for _ in 0..2 {
    if past == :in_progress {
      expect tab.is_visible("Resume")
    } else {
      expect_introduction(tab, :otto, is_practice: past == :given_up)
    }

    tab.reload()
  }

  expect_outfit(tab, Deal { traveler: :otto, seed: 18731 })
}
