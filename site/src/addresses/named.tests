// What a link opens, and any other address that names an outfit.
import test_tabs { BrowserTab }
import ../helpers/outfits { ednas_link, milos_dealt_order, milos_link, milos_order }
import ../helpers/reading {
  cloths, damaged_link_sentence, expect_introduction, labels, labels_of, rack,
}
import ../helpers/steps { board, choose, open_game, open_milo, wait_for, watch_the_turn }
import ../rules/deals { Deal }
import ../rules/garments { Garment }
import ../rules/packing { pack }

with test_tabs

test "a round's address gives a friend its outfit, and then gives it as practice" {
  set_time_limit(120s)
  address = each("/?playing=otto-18731", "/?traveler=otto&outfit=18731")
  as_dealt = [Garment.parka, :blazer, :sweater, :blouse, :turtleneck, :pajamas, :shawl]
  tab = open_game(address)
  expect_introduction(tab, :otto)
  watch_the_turn(tab)
  expect rack(tab) == labels_of(as_dealt)
  tab.click("New outfit")
  tab.click("Give up")
  tab.visit(address)
  expect_introduction(tab, :otto, is_practice: true)
  tab.click("Skip to the list")
  expect rack(tab) == labels_of(as_dealt)
}

// The tab has to be at an introduction or at its first glimpse.
fn expect_outfit(tab: BrowserTab, deal: Deal) {
  if tab.is_visible("Turn around") { tab.click("Turn around") }
  wait_for(tab, "Glimpse 1 of {deal.traveler.glimpses}")
  first = pack(deal.traveler, deal.seed).outfit.glimpses[0]
  expect labels(tab) == labels_of(first.layers)
}

type Past = unplayed | in_progress | given_up

test "an address that names an outfit opens it, whatever has been played" {
  set_time_limit(240s)
  link = "/?traveler=otto&outfit=18731"
  address = each(
    link,
    "/?playing=otto-18731",
    "/?playing=otto-18731&traveler=edna",
    "/?outfit=5&playing=otto-18731",
  )
  past = each(Past.unplayed, :in_progress, :given_up)
  tab = open_game(link)
  if past != :unplayed { tab.click("Turn around") }
  if past == :given_up {
    choose(tab, :milo)
    tab.click("Give up")
  }

  if each(false, true) {
    tab.visit(ednas_link)
    tab.click("Turn around")
  }

  tab.visit(address)
  for _ in 0..2 {
    if past == :in_progress {
      expect tab.is_visible("Resume")
    } else {
      expect_introduction(tab, :otto, is_practice: past == :given_up)
    }

    tab.reload()
  }

  expect_outfit(tab, Deal { traveler: :otto, seed: 18731 })
}

test "the challenge links to the outfit that was just played" {
  set_time_limit(120s)
  tab = open_milo()
  board(tab, milos_order)
  tab.click("Challenge a friend")
  expect tab.is_visible("Link copied.")
  expect tab.copied() is some(link)
    and link.starts_with("http")
    and link.ends_with("/?traveler=milo&outfit=1")
  tab.click("New outfit")
  watch_the_turn(tab)
  expect cloths(tab, ".rack").size == 4
    and cloths(tab, ".rack") != [:raincoat, :blouse, :pajamas, :vest]
}

test "a link outranks the round beside it, and the address is then just the link" {
  set_time_limit(120s)
  tab = open_game("{milos_link}&playing=otto-18731&ref=chat")
  expect_introduction(tab, :milo)
  expect not tab.is_visible(damaged_link_sentence)
  watch_the_turn(tab)
  expect rack(tab) == labels_of(milos_dealt_order) and tab.address() == milos_link
}

test "the challenge is a whole link, though boarding has left the address plain" {
  set_time_limit(120s)
  tab = open_game("/?playing=milo-1")
  board(tab, milos_order)
  expect tab.address() == "/"
  tab.click("Challenge a friend")
  expect tab.copied() is some(link) and link.starts_with("http") and link.ends_with(milos_link)
}
