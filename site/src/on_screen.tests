// The judge trusts that each glimpse was really visible, so these look at the page's layout.
import test_tabs { BrowserTab, css, wait }
import ./art/shape { Point }
import ./helpers/geometry {
  chosen_windows, distance_to_line, expect_legible_labels, expect_readable, is_within,
  pin_clearance, window_box, windows,
}
import ./helpers/outfits { ednas_link }
import ./helpers/reading { cloths, fill, labels, labels_of, rack }
import ./helpers/steps { hand_in, open_game, photograph, wait_for, wait_for_replay, watch_the_turn }
import ./rules/garments { Garment }
import ./rules/glimpses { Glimpse }
import ./rules/packing { pack }
import ./rules/travelers { Traveler }

with test_tabs

fn expect_close_up_in_sight(tab: BrowserTab, width: Int, height: Int) {
  window = window_box(width, height)
  stage = tab.bounding_box(css("#stage"))
  expect is_within(stage, window) and not tab.overflows_horizontally(css("html"))
  expect min(stage.width, stage.height) >= min(window.width, window.height) / 3.0
  expect tab.bounding_boxes(css(".label")).all(label => is_within(label, stage))
  expect is_within(tab.bounding_box(css(".panel")), window)
  if (width, height) == (360, 640) { expect_legible_labels(tab, "#stage") }
}

// At a cuff the top garment shows as its sleeve, and at a hem as its body.
fn cloth_at(picture: Str, glimpse: Glimpse, garment: Garment) -> Text {
  (peek, cloth) = ("{picture} [data-spot={glimpse.spot.name}]", "[fill='{fill(garment)}']")
  css(match (garment == glimpse.layers[0], glimpse.spot.edge) {
    (true, :cuff) => "{peek} + {cloth} > path"
    (true, :hem) => "{picture} .torso > {cloth} rect"
    else => "{peek} > {cloth} > :last-child"
  })
}

// Pointing at a shape fails if anything else is drawn over it there.
fn expect_labeled(tab: BrowserTab, glimpse: Glimpse, named: [Garment], picture: Str = "#stage") {
  expect labels(tab) == labels_of(named)
  expect_pins_clear(tab)
  pins = tab.bounding_boxes(css(".pin"))
  (names, cards) =
    (tab.bounding_boxes(css(".label text")), tab.bounding_boxes(css(".label > rect")))
  for row, garment in named {
    expect is_within(names[row], cards[row])
    expect cloths(tab, ":nth-child({row + 1} of .label)") == [garment]
    cloth = cloth_at(picture, glimpse, garment)
    (pin, box) = (pins[row], tab.bounding_box(cloth))
    tab.point_at(cloth, pin.x + pin.width / 2.0 - box.x, pin.y + pin.height / 2.0 - box.y)
  }
}

fn expect_glow_on_the_edge_of(tab: BrowserTab, glimpse: Glimpse, garment: Garment) {
  edge = css("[data-spot={glimpse.spot.name}] > [fill='{fill(garment)}'] > .cast-shadow")
  glow = css(".glow > :first-child")
  expect tab.attribute(glow, "d") == tab.attribute(edge, "d")
  (found, wanted) = (tab.bounding_box(glow), tab.bounding_box(edge))
  expect (found.x - wanted.x).hypot(found.y - wanted.y) < 1.0
}

test "every garment of every glimpse is named, uncovered and inside the window" {
  set_time_limit(120s)
  (traveler, width, height) = each(
    (Traveler.edna, 1280, 800),
    (Traveler.edna, 360, 640),
    (Traveler.zuri, 768, 1024),
    (Traveler.otto, 844, 390),
    (Traveler.priya, 1920, 1080),
    (Traveler.milo, 390, 800),
  )
  tab = open_game("/?traveler={traveler.name}&outfit=1")
  tab.resize(width, height)
  tab.click("Turn around")
  for at, glimpse in pack(traveler, 1).outfit.glimpses {
    wait_for(tab, "Glimpse {at + 1} of {traveler.glimpses}")
    expect_close_up_in_sight(tab, width, height)
    expect_readable(tab, ".caption")
    names = glimpse.layers.map(garment => garment.label.lower_ascii()).join(" over the ")
    expect tab.texts(css(".caption")) == ["At the {glimpse.spot.label}: the {names}."]
    expect_labeled(tab, glimpse, glimpse.layers)
  }
}

fn read_point(text: Str) -> Point {
  numbers = text.split(' ').list().map(it => it.to_float() else panic("{it} isn't a number"))
  Point { x: numbers[0], y: numbers[1] }
}

fn expect_pins_clear(tab: BrowserTab) {
  count = tab.count(css(".label"))
  lines = List.filled_by(count, row => {
    path = tab.attribute(css(":nth-child({row + 1} of .label) > :first-child"), "d") else ""
    path.replace("M", "").split('L').list().map(read_point)
  })

  for row, own in lines {
    for other, line in lines {
      expect other == row or distance_to_line(own[0], line[0], line[1]) >= pin_clearance
    }
  }
}

test "all four pins can be seen whole in Edna's glimpse of the back of her collar" {
  set_time_limit(120s)
  tab = open_game(ednas_link)
  tab.resize(360, 640)
  tab.click("Turn around")
  wait_for(tab, "Glimpse 4 of 7")
  expect tab.count(css(".pin")) == 4
  expect_pins_clear(tab)
}

test "a long sentence about a glimpse can be read to its end in any window" {
  set_time_limit(480s)

  // The first was once cut off on a phone, and the second is as long as a sentence gets.
  (seed, beneath) = each(
    (7, "the argyle pullover over the rainbow scarf over the leopard shawl"),
    (15, "the zigzag turtleneck over the yellow raincoat over the striped sweater"),
  )
  tab = open_game("/?traveler=edna&outfit={seed}")
  tab.click("Turn around")
  wait_for(tab, "Glimpse 4 of 7")
  tab.click("Pause")
  for (width, height) in windows {
    tab.resize(width, height)
    expect tab.is_visible("At the back of the collar: the starry pajama top over {beneath}.")
    expect_readable(tab, ".caption")
    expect_close_up_in_sight(tab, width, height)
  }
}

test "a glimpse is on screen on half of a phone, and in a window that's zoomed to 400%" {
  set_time_limit(120s)
  (width, height) = each((412, 400), (320, 256))
  tab = open_game("/?traveler=edna&outfit=15")
  tab.resize(width, height)
  tab.click("Turn around")
  wait_for(tab, "Glimpse 1 of 7")
  expect tab.bounding_box(css("#stage")).width >= 100.0
  expect_readable(tab, ".caption")
}

// Hands in the hidden order with `inner` moved to just before `outer`, and waits for the replay.
fn overlook(tab: BrowserTab, hidden: [Garment], outer: Garment, inner: Garment) {
  var order = hidden.filter(garment => garment != inner)
  order.insert(order.find(outer) else panic("{outer.label} isn't worn"), inner)
  hand_in(tab, order)
  wait_for_replay(tab)
}

test "a replay points at its two garments, and lights up the edge between them" {
  set_time_limit(120s)

  // Every spot and every depth, with the top garment at a cuff, a hem and an opening.
  (number, outer, inner) = each(
    (1, Garment.sweater, Garment.blouse),
    (2, Garment.sweater, Garment.blazer),
    (3, Garment.sweater, Garment.kilt),
    (4, Garment.pajamas, Garment.parka),
    (5, Garment.camisole, Garment.tutu),
    (6, Garment.blazer, Garment.pajamas),
    (7, Garment.tutu, Garment.parka),
  )
  outfit = pack(:edna, 1).outfit
  glimpse = outfit.glimpses[number - 1]
  tab = open_game("/?traveler=edna&outfit=1")
  watch_the_turn(tab)
  overlook(tab, outfit.hidden, outer, inner)
  expect tab.is_visible("You saw it in glimpse {number}, at the {glimpse.spot.label}")
  for (width, height) in [(1280, 800), (360, 640)] {
    tab.resize(width, height)
    expect_close_up_in_sight(tab, width, height)
    expect_labeled(tab, glimpse, [outer, inner])
    expect_glow_on_the_edge_of(tab, glimpse, outer)

    // "Glimpse" and its number are on one line.
    expect tab.bounding_box(css(".evidence span", text: "glimpse {number},")).height < 25.0
  }
}

test "a replay's explanation can be read to its end in any window" {
  set_time_limit(480s)
  tab = open_game("/?traveler=edna&outfit=15")
  watch_the_turn(tab)
  overlook(tab, pack(:edna, 15).outfit.hidden, :raincoat, :sweater)
  for (width, height) in windows {
    tab.resize(width, height)
    expect tab.is_visible("You saw it in glimpse 4, at the back of the collar")
    expect_readable(tab, ".lead")
    expect_readable(tab, ".evidence")
    expect_close_up_in_sight(tab, width, height)
  }
}

fn expect_photo_in_sight(tab: BrowserTab, width: Int, height: Int) {
  window = window_box(width, height)
  photo = tab.bounding_box(css("#photo"))
  expect is_within(photo, window) and is_within(tab.bounding_box("Close"), window)
  expect tab.bounding_boxes(css(".label")).all(label => is_within(label, photo))
}

test "a photo opens on a phone, and the list is then as it was left" {
  set_time_limit(120s)
  tab = open_game(ednas_link)
  tab.resize(360, 640)
  photograph(tab, [2, 3, 5])
  tab.scroll_by(css(".rack"), 0.0, 1000.0)
  (order, place) = (rack(tab), tab.bounding_box(css(".rack")))
  expect_readable(tab, ".end-mark:last-of-type")
  tab.tap("Open the photo of glimpse 3")
  wait(1m)
  expect labels(tab) == ["Starry pajama top", "Quilted parka", "Dotted blouse", "Striped sweater"]
  expect tab.is_visible("Glimpse 3, at the back hem")
  expect_photo_in_sight(tab, 360, 640)
  expect_legible_labels(tab, "#photo")
  tab.tap("Close")
  expect labels(tab).is_empty() and rack(tab) == order and tab.bounding_box(css(".rack")) == place
}

test "a photo opens and closes by the keys, and is in sight in any window" {
  set_time_limit(240s)
  tab = open_game(ednas_link)
  photograph(tab, [4])
  tab.press("shift+tab")
  tab.press("enter")
  for (width, height) in chosen_windows.list() + [(200, 200), (1100, 200), (200, 1100)] {
    tab.resize(width, height)
    expect_photo_in_sight(tab, width, height)
  }

  tab.press("escape")
  expect labels(tab).is_empty() and tab.is_focused("Open the photo of glimpse 4")
}

test "a photo points at each of its garments, and shows no other garment or glimpse" {
  set_time_limit(180s)
  numbers: List<Int> = each([1, 2, 3].list(), [4, 5, 6].list(), [7].list())
  tab = open_game(ednas_link)
  tab.resize(360, 640)
  photograph(tab, numbers)
  for number in numbers {
    glimpse = pack(:edna, 7).outfit.glimpses[number - 1]
    tab.click("Open the photo of glimpse {number}")
    expect_labeled(tab, glimpse, glimpse.layers, picture: "#photo")
    expect tab.count(css(".peek")) == 1
    expect cloths(tab, "#photo") == Garment.all.filter(garment => glimpse.layers.has(garment))
    tab.click("Close")
  }
}
