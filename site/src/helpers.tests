// Steps that the page tests share.
import test_tabs { BoundingBox, BrowserTab, becomes_true, css, open_tab }
import ./art/shape { Point }
import ./rules/garments { Garment }
import ./rules/packing { Deal, pack }
import ./rules/travelers { Traveler }

// Phones both ways up, larger screens, and windows that are just past a breakpoint in style.css.
pub const chosen_windows = [
  (320, 568), (375, 553), (360, 640), (320, 705), (320, 801), (390, 800), (545, 560), (768, 1024),
  (568, 320), (640, 360), (844, 390), (993, 513), (993, 577), (1280, 800), (1920, 1080),
]

// A window can be any shape, and zooming in makes it smaller, so these are tried in every pair.
const sides = [200, 256, 320, 400, 480, 560, 625, 705, 835, 1100]
pub const windows = chosen_windows.list() + sides.flat_map(wide => sides.map(tall => (wide, tall)))

// Milo wears a blouse, a pajama top, a vest and a raincoat, and only that order works.
pub const milos_link = "/?traveler=milo&outfit=1"
pub const milos_order = [Garment.blouse, :pajamas, :vest, :raincoat]

// This tangles at step 3, on what glimpse 3 showed.
pub const milos_mistake = [Garment.blouse, :pajamas, :raincoat, :vest]

pub const ednas_link = "/?traveler=edna&outfit=7"

pub fn open_milo() -> BrowserTab { open_game(milos_link) }

pub fn open_game(address: Str) -> BrowserTab {
  tab = open_tab(address)
  tab.set_frame_rate(4)
  tab
}

pub fn heading(tab: BrowserTab) -> Text { tab.texts(css("h2")).join("|") }

pub fn wait_for(tab: BrowserTab, title: Str) {
  expect becomes_true(2m, () => heading(tab) == title)
}

pub fn expect_introduction(tab: BrowserTab, traveler: Traveler, is_practice: Bool = false) {
  expect heading(tab) == "{traveler.first_name} is wearing the whole suitcase."
  expect tab.is_visible("Practice") == is_practice
}

pub fn labels(tab: BrowserTab) -> List<Text> { tab.texts(css(".label text")) }

// Presses a traveler's portrait.
pub fn choose(tab: BrowserTab, traveler: Traveler) {
  tab.click(css(".queue button:nth-child({Int(traveler) + 1})"))
}

pub fn watch_the_turn(tab: BrowserTab) {
  tab.click("Turn around")
  wait_for(tab, "What comes off first?")
}

// Plays the turn, and photographs the glimpses with these numbers.
pub fn photograph(tab: BrowserTab, numbers: [Int]) {
  tab.click("Turn around")
  for number in numbers {
    expect becomes_true(2m, () => heading(tab).starts_with("Glimpse {number} "))
    tab.click("Take a photo")
  }

  wait_for(tab, "What comes off first?")
}

pub fn rack(tab: BrowserTab) -> List<Text> { tab.texts(css(".rack .swatch")) }

// Sorts the list with the keyboard.
pub fn arrange(tab: BrowserTab, order: [Garment]) {
  for to, garment in order {
    from = rack(tab).find(garment.label) else panic("{garment.label} isn't listed")
    if from == to { continue }
    tab.press_in(css(".rack li:nth-child({from + 1}) button"), "space")
    for _ in to..from { tab.press("up") }
    tab.press("space")
  }

  expect rack(tab) == order.map(garment => "{garment.label}")
}

// Moves the top row down a place, and gives the list.
pub fn move_a_row(tab: BrowserTab) -> List<Text> {
  before = rack(tab)
  tab.press_in(css(".rack li:first-child button"), "space")
  tab.press("down")
  tab.press("space")
  expect rack(tab)[1] == before[0]
  rack(tab)
}

pub fn hand_in(tab: BrowserTab, order: [Garment]) {
  arrange(tab, order)
  tab.click("Undress in this order")
}

pub fn wait_for_replay(tab: BrowserTab) {
  expect becomes_true(30s, () => tab.is_visible("Fix my order"))
}

// Waits for the boarding pass, and gives its stars and its tangles.
pub fn read_pass(tab: BrowserTab) -> List<Text> {
  wait_for(tab, "Cleared to board!")
  tab.texts(css(".pass p > *, .pass dl > :nth-child(4) dd"))
}

pub fn photos_on_pass(tab: BrowserTab) -> List<Text> {
  tab.texts(css(".pass dl > :last-child > *"))
}

pub fn board(tab: BrowserTab, order: [Garment]) {
  watch_the_turn(tab)
  hand_in(tab, order)
  wait_for(tab, "Cleared to board!")
}

// The outfit of a tab that wasn't opened by a link.
pub fn deal_in_address(tab: BrowserTab) -> Deal {
  address = tab.address()
  name = address.cut_text("playing=").1 else panic("{address} names no round")
  Deal.from_name(name.cut('&').0) else panic("{name} isn't an outfit")
}

pub fn board_any_outfit(tab: BrowserTab) {
  watch_the_turn(tab)
  deal = deal_in_address(tab)
  hand_in(tab, pack(deal.traveler, deal.seed).outfit.hidden)
  wait_for(tab, "Cleared to board!")
}

pub fn fill(garment: Garment) -> Text { "url(#cloth-{Int(garment)})" }

// The garments whose cloth is drawn in a part of the page, in the order of `Garment.all`.
pub fn cloths(tab: BrowserTab, part: Str) -> List<Garment> {
  Garment.all.filter(it => tab.count(css("{part} [fill='{fill(it)}']")) > 0)
}

pub fn is_within(inner: BoundingBox, outer: BoundingBox) -> Bool {
  outer.x <= inner.x
    and inner.x + inner.width <= outer.x + outer.width
    and outer.y <= inner.y
    and inner.y + inner.height <= outer.y + outer.height
}

// The panel's footer stays put, so whatever doesn't fit above it is out of sight.
pub fn expect_readable(tab: BrowserTab, part: Str) {
  var in_sight = tab.bounding_box(css(".panel"))
  if tab.count(css("footer")) > 0 {
    in_sight.height = tab.bounding_box(css("footer")).y - in_sight.y
  }

  expect is_within(tab.bounding_box(css(part)), in_sight)
  expect not tab.overflows_horizontally(css(part))
}

// How far a point is from the nearest part of the line between two others.
pub fn distance_to_line(point: Point, from: Point, to: Point) -> F64 {
  (across, down) = (to.x - from.x, to.y - from.y)
  (x, y) = (point.x - from.x, point.y - from.y)
  along = ((x * across + y * down) / (across * across + down * down)).clamp(0.0, 1.0)
  (x - along * across).hypot(y - along * down)
}

// A pin reaches 7.2 from its middle and a line 3, and this leaves a gap between them.
pub const pin_clearance = 14.0

// A `picture` is 600 units across its shorter side. A line of text is taller than its font's size,
// which would show if a style had overridden that.
pub fn expect_legible_labels(tab: BrowserTab, picture: Str) {
  frame = tab.bounding_box(css(picture))
  for text in [":nth-child(1 of .label) text", ":nth-child(1 of .over)"] {
    size = tab.attribute(css(text), "font-size")?.to_float() else panic("{text} has no size")
    expect size * min(frame.width, frame.height) / 600.0 >= 11.0
  }

  expect tab.bounding_boxes(css(".label tspan, .over")).all(line => line.height >= 12.0)
}

// Each clue, in the words that it's given in.
pub fn clues(tab: BrowserTab) -> List<Text> {
  List.filled_by(tab.count(css(".clues li")), at => {
    tab.texts(css(".clues li:nth-child({at + 1}) > :is(h4, p)")).join(" ")
  })
}

// Each marked row, from the top down.
pub fn marks(tab: BrowserTab) -> List<Text> {
  names = tab.texts(css(".rack li:has(.mark) .swatch"))
  said = tab.texts(css(".rack .mark"))
  List.filled_by(names.size, at => "{names[at]}: {said[at]}")
}

// This tangles at step 6, on the parka over the blouse.
pub const ednas_mistake = [
  Garment.pajamas,
  :pullover,
  :turtleneck,
  :scarf,
  :blazer,
  :blouse,
  :parka,
  :camisole,
  :shawl,
  :vest,
  :sweater,
]

pub fn tangle_and_return(tab: BrowserTab, order: [Garment], step: Int) {
  hand_in(tab, order)
  wait_for_replay(tab)
  expect heading(tab) == "Tangled at step {step}!"
  tab.click("Fix my order")
}
