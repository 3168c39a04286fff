// The judge trusts that each glimpse was really visible, so these look at the page's layout.
import test_tabs { BoundingBox, BrowserTab, css }
import ./helpers { labels, open_game, wait_for }
import ./rules/glimpses { Glimpse }
import ./rules/packing { pack }
import ./rules/travelers { Traveler }

with test_tabs

fn is_within(inner: BoundingBox, outer: BoundingBox) -> Bool {
  outer.x <= inner.x
    and inner.x + inner.width <= outer.x + outer.width
    and outer.y <= inner.y
    and inner.y + inner.height <= outer.y + outer.height
}

// Pointing at a shape fails if anything else is drawn over it there. The top garment is left out,
// since its label may rest on its sleeve or its body.
fn expect_pins_on_their_cloth(tab: BrowserTab, glimpse: Glimpse) {
  pins = tab.bounding_boxes(css(".pin"))
  for depth in 1..glimpse.layers.size {
    fill = "url(#cloth-{Int(glimpse.layers[depth])})"
    cloth = css("[data-spot={glimpse.spot.name}] > [fill='{fill}'] > :last-child")
    (pin, box) = (pins[depth], tab.bounding_box(cloth))
    tab.point_at(cloth, pin.x + pin.width / 2.0 - box.x, pin.y + pin.height / 2.0 - box.y)
  }
}

test "every garment of every glimpse is named, uncovered and inside the window" {
  set_time_limit(120s)
  (traveler, width, height) = each(
    (Traveler.edna, 1280, 800),
    (Traveler.edna, 360, 640),
    (Traveler.zuri, 768, 1024),
    (Traveler.otto, 844, 390),
    (Traveler.priya, 1920, 1080),
    (Traveler.milo, 390, 800),
  )
  tab = open_game("/?traveler={traveler.name}&outfit=1")
  tab.resize(width, height)
  tab.click("Turn around")
  window = BoundingBox { x: 0.0, y: 0.0, width: F64(width), height: F64(height) }
  for at, glimpse in pack(traveler, 1).outfit.glimpses {
    wait_for(tab, "Glimpse {at + 1} of {traveler.glimpses}")
    stage = tab.bounding_box(css("#stage"))
    expect is_within(stage, window) and not tab.overflows_horizontally(css("html"))
    expect tab.bounding_boxes(css(".label")).all(label => is_within(label, stage))
    expect labels(tab) == glimpse.layers.map(garment => "{garment.label}")
    expect_pins_on_their_cloth(tab, glimpse)
  }
}
