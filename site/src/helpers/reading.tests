// What a tab shows, in a form that a test can compare.
import test_tabs { BrowserTab, css }
import ../rules/deals { Deal }
import ../rules/garments { Garment }
import ../rules/travelers { Traveler }

pub const damaged_link_sentence = "That link didn't work, so this is another outfit."

pub fn heading(tab: BrowserTab) -> Text { tab.texts(css("h2")).join("|") }

pub fn expect_introduction(tab: BrowserTab, traveler: Traveler, is_practice: Bool = false) {
  expect heading(tab) == "{traveler.first_name} is wearing the whole suitcase."
  expect tab.is_visible("Practice") == is_practice
}

// The garments as the page names them.
pub fn labels_of(garments: [Garment]) -> List<Text> { garments.map(garment => "{garment.label}") }

// The garments that are named in a close-up.
pub fn labels(tab: BrowserTab) -> List<Text> { tab.texts(css(".label text")) }

// The player's order, from the top row down.
pub fn rack(tab: BrowserTab) -> List<Text> { tab.texts(css(".rack .swatch")) }

// Each clue, in the words that it's given in.
pub fn clues(tab: BrowserTab) -> List<Text> {
  List.filled_by(tab.count(css(".clues li")), at => {
    tab.texts(css(".clues li:nth-child({at + 1}) > :is(h4, p)")).join(" ")
  })
}

// Each marked row, from the top down.
pub fn marks(tab: BrowserTab) -> List<Text> {
  names = tab.texts(css(".rack li:has(.mark) .swatch"))
  said = tab.texts(css(".rack .mark"))
  List.filled_by(names.size, at => "{names[at]}: {said[at]}")
}

pub fn photos_on_pass(tab: BrowserTab) -> List<Text> {
  tab.texts(css(".pass dl > :last-child > *"))
}

// The outfit of a tab that wasn't opened by a link.
pub fn deal_in_address(tab: BrowserTab) -> Deal {
  address = tab.address()
  name = address.cut_text("playing=").1 else panic("{address} names no round")
  Deal.from_name(name.cut('&').0) else panic("{name} isn't an outfit")
}

pub fn fill(garment: Garment) -> Text { "url(#cloth-{Int(garment)})" }

// The garments whose cloth is drawn in a part of the page, in the order of `Garment.all`.
pub fn cloths(tab: BrowserTab, part: Str) -> List<Garment> {
  Garment.all.filter(it => tab.count(css("{part} [fill='{fill(it)}']")) > 0)
}
