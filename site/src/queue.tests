import test_tabs { BrowserTab, css, wait }
import ./helpers { arrange, cloths, heading, open_game, open_milo, wait_for, watch_the_turn }
import ./rules/garments { Garment }

with test_tabs

fn board(tab: BrowserTab, order: [Garment]) {
  watch_the_turn(tab)
  arrange(tab, order)
  tab.click("Undress in this order")
  wait_for(tab, "Cleared to board!")
}

test "stars are kept, and a reload goes on with the next traveler in line" {
  set_time_limit(120s)
  tab = open_milo()
  board(tab, [:blouse, :pajamas, :vest, :raincoat])
  tab.click("Next: 5 layers")
  expect heading(tab) == "Priya is wearing the whole suitcase."
  tab.reload()
  expect heading(tab) == "Priya is wearing the whole suitcase."
  expect tab.texts(css(".queue .stars")) == ["★★★", "☆☆☆", "☆☆☆", "☆☆☆", "☆☆☆"]
}

test "a traveler who's called up in the middle of a paused turn starts afresh" {
  tab = open_milo()
  tab.click("Turn around")
  wait_for(tab, "Glimpse 2 of 3")
  tab.click("Pause")
  tab.click("Edna, 11 layers, 0 of 3 stars")
  wait(10s)
  expect heading(tab) == "Edna is wearing the whole suitcase."
  tab.click("Turn around")
  wait_for(tab, "Glimpse 1 of 7")
}

test "the challenge links to the outfit that was just played" {
  set_time_limit(120s)
  tab = open_milo()
  board(tab, [:blouse, :pajamas, :vest, :raincoat])
  tab.click("Challenge a friend")
  expect tab.is_visible("Link copied.")
  expect tab.copied() is some(link)
    and link.starts_with("http")
    and link.ends_with("/?traveler=milo&outfit=1")
  tab.click("New outfit")
  watch_the_turn(tab)
  expect cloths(tab, ".rack").size == 4
    and cloths(tab, ".rack") != [:raincoat, :blouse, :pajamas, :vest]
}

test "a mangled link still gives a game" {
  tab = open_game(each("/?traveler=nobody&outfit=-1", "/?outfit=99999999999", "/?outfit="))
  expect heading(tab) == "Milo is wearing the whole suitcase."
}
