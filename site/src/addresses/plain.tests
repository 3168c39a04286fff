// What the plain address opens, and which round counts as played last.
import test_tabs { wait }
import ../helpers/outfits { ednas_link, milos_link, milos_mistake, milos_order }
import ../helpers/reading { deal_in_address, expect_introduction, heading, labels_of, rack }
import ../helpers/steps {
  choose, hand_in, move_a_row, open_game, open_milo, read_pass, wait_for, wait_for_replay,
  watch_the_turn,
}
import ../rules/garments { Garment }
import ../rules/travelers { Traveler }

with test_tabs

test "the plain address introduces the first traveler who has no stars, or else Edna" {
  (scores, next) = each(
    (`{"stars":{"milo":3,"otto":1}}`, Traveler.priya),
    (`{"stars":{"milo":3,"priya":2,"otto":1,"zuri":2,"edna":3}}`, :edna),
  )
  tab = open_game("/")
  tab.store(:local, "scores", scores)
  tab.visit("/")
  expect_introduction(tab, next)
}

test "a paused round that's only looked at leaves the plain address alone, until it's resumed" {
  set_time_limit(120s)
  tab = open_milo()
  tab.click("Turn around")
  wait_for(tab, "Glimpse 2 of 3")
  wait_for(tab, "Turning…")
  tab.visit("/?traveler=priya&outfit=3")
  watch_the_turn(tab)
  tab.press_in("Move {Garment.turtleneck.label}", "space")
  tab.press("down")
  tab.press("space")

  tab.visit(milos_link)
  wait(3s)
  expect heading(tab) == "Glimpse 3 of 3" and tab.is_visible("Resume")
  tab.visit("/")
  expect rack(tab) == labels_of([:raincoat, :turtleneck, :scarf, :vest, :pajamas])

  tab.visit(milos_link)
  tab.click("Resume")
  wait_for(tab, "What comes off first?")
  milos_list = rack(tab)
  tab.visit("/")
  expect rack(tab) == milos_list and milos_list.size == 4
}

// Starts Edna's round in a tab of its own.
fn play_edna() {
  tab = open_game(ednas_link)
  tab.click("Turn around")
  tab.close()
}

fn plain_address_gives() -> Text {
  tab = open_game("/")
  title = heading(tab)
  tab.close()
  title
}

const ednas_round = "Glimpse 1 of 7"

test "no clock makes a round the one played last, in the turn, at a tangle or at boarding" {
  set_time_limit(120s)
  tab = open_milo()
  tab.click("Turn around")
  play_edna()
  wait_for(tab, "What comes off first?")
  expect plain_address_gives() == ednas_round

  for order in [milos_mistake, milos_order] {
    hand_in(tab, order)
    tab.hide()
    edna = open_game(ednas_link)
    edna.click("Resume")
    edna.close()
    tab.show()
    if order == milos_order { expect read_pass(tab) == ["★★☆", "1"] } else { wait_for_replay(tab) }
    expect plain_address_gives() == ednas_round
    if order != milos_order { tab.click("Fix my order") }
  }
}

test "each press in the turn makes its round the one played last, unless it does nothing" {
  (button, is_too_soon, title) = each(
    ("Resume", false, "Glimpse 1 of 3"),
    ("Take a photo", false, "Glimpse 1 of 3"),
    ("Got it", false, "Glimpse 2 of 3"),
    ("Got it", true, "Glimpse 1 of 7"),
  )
  tab = open_milo()
  tab.click("Turn around")
  play_edna()
  tab.reload()
  if not is_too_soon { wait(2s) }
  tab.press_in(button, "enter")
  tab.close()
  expect plain_address_gives() == title
}

test "a move makes its round the one played last, unless another tab has ended that round" {
  set_time_limit(120s)
  is_ended = each(false, true)
  tab = open_milo()
  watch_the_turn(tab)
  if is_ended {
    other = open_milo()
    choose(other, :otto)
    other.click("Give up")
  }

  play_edna()
  _ = move_a_row(tab)
  expect plain_address_gives() == if is_ended { ednas_round } else { "What comes off first?" }
}

test "the plain address returns to the round played last, though a link was opened since" {
  set_time_limit(120s)
  tab = open_game("/")
  tab.click("Turn around")
  expect tab.is_focused("Pause")
  wait_for(tab, "What comes off first?")
  moved = move_a_row(tab)
  tab.reload()
  expect rack(tab) == moved
  tab.visit(ednas_link)
  expect_introduction(tab, :edna)
  tab.visit("/")
  expect rack(tab) == moved

  given_up = deal_in_address(tab)
  tab.click("New outfit")
  tab.click("Give up")
  expect deal_in_address(tab) != given_up
  tab.reload()
  expect_introduction(tab, :milo)
  tab.visit("/")
  expect_introduction(tab, :milo)
}
