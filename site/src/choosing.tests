// What a reload gives once a traveler has been called to the gate.
import test_tabs { BrowserTab }
import ./helpers/outfits { ednas_link, milos_link }
import ./helpers/reading { expect_introduction, rack }
import ./helpers/steps { board, board_any_outfit, choose, open_game, open_milo, watch_the_turn }
import ./rules/packing { pack }
import ./rules/travelers { Traveler }

with test_tabs

test "a reload keeps the traveler who was chosen, and choosing isn't playing" {
  set_time_limit(120s)
  tab = open_milo()
  watch_the_turn(tab)
  milos_list = rack(tab)
  tab.visit(ednas_link)
  choose(tab, :otto)
  tab.reload()
  expect_introduction(tab, :otto)
  tab.visit("/")
  expect rack(tab) == milos_list
  tab.visit("/?traveler=edna")
  choose(tab, :priya)
  tab.reload()
  expect_introduction(tab, :priya)
}

test "once a chosen traveler has boarded, a reload no longer gives them" {
  set_time_limit(120s)
  (address, next) =
    each(("/", Traveler.milo), ("/?traveler=edna", :edna), (ednas_link, Traveler.milo))
  tab = open_game(address)
  choose(tab, :priya)
  board_any_outfit(tab)
  tab.reload()
  expect_introduction(tab, next)
}

// Another tab then leaves a round unfinished, which the plain address would return to.
fn expect_reloads_to_give(tab: BrowserTab, traveler: Traveler) {
  expect_introduction(tab, traveler)
  elsewhere = open_game("/?traveler=zuri")
  elsewhere.click("Turn around")
  elsewhere.close()
  for _ in 0..2 {
    tab.reload()
    expect_introduction(tab, traveler)
  }
}

// Milo is at the gate already at three of these addresses.
test "a reload gives whoever's portrait was pressed last, at any address" {
  set_time_limit(240s)
  tab = open_game(each("/", "/?traveler=edna", "/?outfit=5", milos_link, "/?playing=edna-7"))
  is_in_turn = each(false, true)
  chosen = each([Traveler.milo].list(), [Traveler.priya, :otto].list())
  if is_in_turn { tab.click("Turn around") }
  for at, traveler in chosen {
    choose(tab, traveler)
    if is_in_turn and at == 0 { tab.click("Give up") }
  }

  expect_reloads_to_give(tab, chosen[chosen.size - 1])
}

test "a reload gives whoever was called from the pass" {
  set_time_limit(120s)
  (button, called) = each(("New outfit", Traveler.priya), ("Next: 7 layers", :otto))
  tab = open_game("/?traveler=priya&outfit=3")
  board(tab, pack(:priya, 3).outfit.hidden)
  tab.click(button)
  expect_reloads_to_give(tab, called)
}
