// The steps by which a test plays the page.
import test_tabs { BrowserTab, becomes_true, css, open_tab }
import ../rules/garments { Garment }
import ../rules/packing { pack }
import ../rules/travelers { Traveler }
import ./outfits { milos_link }
import ./reading { deal_in_address, heading, labels_of, rack }

pub fn open_game(address: Str) -> BrowserTab {
  tab = open_tab(address)
  tab.set_frame_rate(4)
  tab
}

pub fn open_milo() -> BrowserTab { open_game(milos_link) }

pub fn wait_for(tab: BrowserTab, title: Str) {
  expect becomes_true(2m, () => heading(tab) == title)
}

// Presses a traveler's portrait.
pub fn choose(tab: BrowserTab, traveler: Traveler) {
  tab.click(css(".queue button:nth-child({Int(traveler) + 1})"))
}

pub fn watch_the_turn(tab: BrowserTab) {
  tab.click("Turn around")
  wait_for(tab, "What comes off first?")
}

// Plays the turn, and photographs the glimpses with these numbers.
pub fn photograph(tab: BrowserTab, numbers: [Int]) {
  tab.click("Turn around")
  for number in numbers {
    expect becomes_true(2m, () => heading(tab).starts_with("Glimpse {number} "))
    tab.click("Take a photo")
  }

  wait_for(tab, "What comes off first?")
}

// Sorts the list with the keyboard.
pub fn arrange(tab: BrowserTab, order: [Garment]) {
  for to, garment in order {
    from = rack(tab).find(garment.label) else panic("{garment.label} isn't listed")
    if from == to { continue }
    tab.press_in(css(".rack li:nth-child({from + 1}) button"), "space")
    for _ in to..from { tab.press("up") }
    tab.press("space")
  }

  expect rack(tab) == labels_of(order)
}

// Moves the top row down a place, and gives the list.
pub fn move_a_row(tab: BrowserTab) -> List<Text> {
  before = rack(tab)
  tab.press_in(css(".rack li:first-child button"), "space")
  tab.press("down")
  tab.press("space")
  expect rack(tab)[1] == before[0]
  rack(tab)
}

pub fn hand_in(tab: BrowserTab, order: [Garment]) {
  arrange(tab, order)
  tab.click("Undress in this order")
}

pub fn wait_for_replay(tab: BrowserTab, within: Duration = 30s) {
  expect becomes_true(within, () => tab.is_visible("Fix my order"))
}

pub fn tangle_and_return(tab: BrowserTab, order: [Garment], step: Int) {
  hand_in(tab, order)
  wait_for_replay(tab)
  expect heading(tab) == "Tangled at step {step}!"
  tab.click("Fix my order")
}

// Waits for the boarding pass, and gives its stars and its tangles.
pub fn read_pass(tab: BrowserTab) -> List<Text> {
  wait_for(tab, "Cleared to board!")
  tab.texts(css(".pass p > *, .pass dl > :nth-child(4) dd"))
}

// The same, but gives its stars, name, city, layers, tangles and photos.
pub fn read_whole_pass(tab: BrowserTab) -> List<Text> {
  wait_for(tab, "Cleared to board!")
  tab.texts(css(".pass dd, .pass .stars"))
}

pub fn board(tab: BrowserTab, order: [Garment]) {
  watch_the_turn(tab)
  hand_in(tab, order)
  wait_for(tab, "Cleared to board!")
}

pub fn board_any_outfit(tab: BrowserTab) {
  watch_the_turn(tab)
  deal = deal_in_address(tab)
  hand_in(tab, pack(deal.traveler, deal.seed).outfit.hidden)
  wait_for(tab, "Cleared to board!")
}
