// What a tab's address becomes as it's played, and so what a reload gives.
import test_tabs { BrowserTab }
import ../helpers/outfits { ednas_link, milos_link, milos_order }
import ../helpers/reading { deal_in_address, expect_introduction, heading, labels_of, rack }
import ../helpers/steps {
  board, board_any_outfit, choose, hand_in, move_a_row, open_game, open_milo, read_pass,
  watch_the_turn,
}
import ../rules/deals { Deal }
import ../rules/packing { pack }
import ../rules/travelers { Traveler }

with test_tabs

test "a reload keeps the traveler who was chosen, and choosing isn't playing" {
  set_time_limit(120s)
  tab = open_milo()
  watch_the_turn(tab)
  milos_list = rack(tab)
  tab.visit(ednas_link)
  choose(tab, :otto)
  tab.reload()
  expect_introduction(tab, :otto)
  tab.visit("/")
  expect rack(tab) == milos_list
  tab.visit("/?traveler=edna")
  choose(tab, :priya)
  tab.reload()
  expect_introduction(tab, :priya)
}

test "once a chosen traveler has boarded, a reload no longer gives them" {
  set_time_limit(120s)
  (address, next) =
    each(("/", Traveler.milo), ("/?traveler=edna", :edna), (ednas_link, Traveler.milo))
  tab = open_game(address)
  choose(tab, :priya)
  board_any_outfit(tab)
  tab.reload()
  expect_introduction(tab, next)
}

// Another tab then leaves a round unfinished, which the plain address would return to.
fn expect_reloads_to_give(tab: BrowserTab, traveler: Traveler) {
  expect_introduction(tab, traveler)
  elsewhere = open_game("/?traveler=zuri")
  elsewhere.click("Turn around")
  elsewhere.close()
  for _ in 0..2 {
    tab.reload()
    expect_introduction(tab, traveler)
  }
}

// Milo is at the gate already at three of these addresses.
test "a reload gives whoever's portrait was pressed last, at any address" {
  set_time_limit(240s)
  tab = open_game(each("/", "/?traveler=edna", "/?outfit=5", milos_link, "/?playing=edna-7"))
  is_in_turn = each(false, true)
  chosen = each([Traveler.milo].list(), [Traveler.priya, :otto].list())
  if is_in_turn { tab.click("Turn around") }
  for at, traveler in chosen {
    choose(tab, traveler)
    if is_in_turn and at == 0 { tab.click("Give up") }
  }

  expect_reloads_to_give(tab, chosen[chosen.size - 1])
}

test "a reload gives whoever was called from the pass" {
  set_time_limit(120s)
  (button, called) = each(("New outfit", Traveler.priya), ("Next: 7 layers", :otto))
  tab = open_game("/?traveler=priya&outfit=3")
  board(tab, pack(:priya, 3).outfit.hidden)
  tab.click(button)
  expect_reloads_to_give(tab, called)
}

test "a tab that plays on as practice keeps its outfit at a reload" {
  set_time_limit(120s)
  first = open_game("/")
  watch_the_turn(first)
  as_dealt = rack(first)
  second = open_game("/")
  second.click("New outfit")
  second.click("Give up")
  expect move_a_row(first) != as_dealt
  first.reload()
  expect_introduction(first, :milo, is_practice: true)
  first.click("Skip to the list")
  expect rack(first) == as_dealt
}

test "a reload at the pass deals by the traveler or the number that the tab was opened with" {
  set_time_limit(180s)
  (address, next) =
    each(("/?playing=milo-1", Traveler.priya), ("/?outfit=3", :priya), ("/?traveler=milo", :milo))
  tab = open_game(address)
  board_any_outfit(tab)
  tab.reload()
  expect_introduction(tab, next)
  if address == "/?outfit=3" {
    watch_the_turn(tab)
    expect rack(tab) == labels_of(pack(:priya, 3).dealt_order)
  }
}

test "a reload returns to its own tab's round, though another tab's was played since" {
  set_time_limit(120s)
  tab = open_game(each("/", "/?traveler=priya", "/?outfit=5"))
  watch_the_turn(tab)
  moved = move_a_row(tab)
  edna = open_game(ednas_link)
  edna.click("Turn around")
  edna.close()
  tab.reload()
  expect rack(tab) == moved
  tab.visit("/")
  expect heading(tab) == "Glimpse 1 of 7"
}

test "once a round from the plain address has boarded, a reload brings the next in line" {
  set_time_limit(120s)
  tab = open_milo()
  watch_the_turn(tab)
  tab.visit("/")
  hand_in(tab, milos_order)
  expect read_pass(tab) == ["★★★", "0"]
  tab.reload()
  expect_introduction(tab, :priya)
}

test "a reload at the pass gives a round that was played while the traveler undressed" {
  set_time_limit(120s)
  milo = open_game("/?playing=milo-1")
  watch_the_turn(milo)
  hand_in(milo, milos_order)
  expect heading(milo) == "Here goes…"
  milo.hide()
  edna = open_game(ednas_link)
  edna.click("Turn around")
  edna.close()
  milo.show()
  expect read_pass(milo) == ["★★★", "0"]
  milo.reload()
  expect heading(milo) == "Glimpse 1 of 7" and milo.is_visible("Resume")
  expect deal_in_address(milo) == Deal { traveler: :edna, seed: 7 }
}
