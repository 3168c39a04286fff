// The judge trusts that each glimpse was really visible, so these look at the page's layout.
import test_tabs { BoundingBox, BrowserTab, css }
import ./helpers { labels, open_game, wait_for }
import ./rules/glimpses { Glimpse }
import ./rules/packing { pack }
import ./rules/travelers { Traveler }

with test_tabs

// Phones both ways up, larger screens, and the tightest window of each layout in style.css.
const windows = [
  (320, 568), (375, 553), (360, 640), (320, 705), (320, 801), (390, 800), (545, 560), (768, 1024),
  (568, 320), (640, 360), (844, 390), (993, 513), (993, 577), (1280, 800), (1920, 1080),
]

fn is_within(inner: BoundingBox, outer: BoundingBox) -> Bool {
  outer.x <= inner.x
    and inner.x + inner.width <= outer.x + outer.width
    and outer.y <= inner.y
    and inner.y + inner.height <= outer.y + outer.height
}

fn expect_close_up_in_sight(tab: BrowserTab, width: Int, height: Int) {
  window = BoundingBox { x: 0.0, y: 0.0, width: F64(width), height: F64(height) }
  stage = tab.bounding_box(css("#stage"))
  expect is_within(stage, window) and not tab.overflows_horizontally(css("html"))
  expect tab.bounding_boxes(css(".label")).all(label => is_within(label, stage))
  expect is_within(tab.bounding_box(css(".panel")), window)
}

// The panel's footer stays put, and covers whatever doesn't fit above it.
fn expect_readable(tab: BrowserTab, part: Str) {
  panel = tab.bounding_box(css(".panel"))
  above_footer = BoundingBox { ..panel, height: tab.bounding_box(css("footer")).y - panel.y }
  expect is_within(tab.bounding_box(css(part)), above_footer)
  expect not tab.overflows_horizontally(css(part))
}

// Pointing at a shape fails if anything else is drawn over it there. The top garment is left out,
// since its label may rest on its sleeve or its body.
fn expect_pins_on_their_cloth(tab: BrowserTab, glimpse: Glimpse) {
  pins = tab.bounding_boxes(css(".pin"))
  for depth in 1..glimpse.layers.size {
    fill = "url(#cloth-{Int(glimpse.layers[depth])})"
    cloth = css("[data-spot={glimpse.spot.name}] > [fill='{fill}'] > :last-child")
    (pin, box) = (pins[depth], tab.bounding_box(cloth))
    tab.point_at(cloth, pin.x + pin.width / 2.0 - box.x, pin.y + pin.height / 2.0 - box.y)
  }
}

test "every garment of every glimpse is named, uncovered and inside the window" {
  set_time_limit(120s)
  (traveler, width, height) = each(
    (Traveler.edna, 1280, 800),
    (Traveler.edna, 360, 640),
    (Traveler.zuri, 768, 1024),
    (Traveler.otto, 844, 390),
    (Traveler.priya, 1920, 1080),
    (Traveler.milo, 390, 800),
  )
  tab = open_game("/?traveler={traveler.name}&outfit=1")
  tab.resize(width, height)
  tab.click("Turn around")
  for at, glimpse in pack(traveler, 1).outfit.glimpses {
    wait_for(tab, "Glimpse {at + 1} of {traveler.glimpses}")
    expect_close_up_in_sight(tab, width, height)
    expect_readable(tab, ".caption")
    names = glimpse.layers.map(garment => garment.label.lower_ascii()).join(" over the ")
    expect tab.texts(css(".caption")) == ["At the {glimpse.spot.label}: the {names}."]
    expect labels(tab) == glimpse.layers.map(garment => "{garment.label}")
    expect_pins_on_their_cloth(tab, glimpse)
  }
}

test "a long sentence about a glimpse can be read to its end in any window" {
  set_time_limit(120s)

  // The first was once cut off on a phone, and the second is as long as a sentence gets.
  (seed, beneath) = each(
    (7, "the argyle pullover over the rainbow scarf over the leopard shawl"),
    (15, "the zigzag turtleneck over the yellow raincoat over the striped sweater"),
  )
  tab = open_game("/?traveler=edna&outfit={seed}")
  tab.click("Turn around")
  wait_for(tab, "Glimpse 4 of 7")
  tab.click("Pause")
  for (width, height) in windows {
    tab.resize(width, height)
    expect tab.is_visible("At the back of the collar: the starry pajama top over {beneath}.")
    expect_readable(tab, ".caption")
    expect_close_up_in_sight(tab, width, height)
  }
}
