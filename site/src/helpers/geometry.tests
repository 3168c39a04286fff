// The windows that the page is tried in, and what it takes for a part of it to be in sight.
import test_tabs { BoundingBox, BrowserTab, css }
import ../art/shape { Point }

// Phones both ways up, larger screens, and windows that are just past a breakpoint in style.css.
pub const chosen_windows = [
  (320, 568), (375, 553), (360, 640), (320, 705), (320, 801), (390, 800), (545, 560), (768, 1024),
  (568, 320), (640, 360), (844, 390), (993, 513), (993, 577), (1280, 800), (1920, 1080),
]

// A window can be any shape, and zooming in makes it smaller, so these are tried in every pair.
const sides = [200, 256, 320, 400, 480, 560, 625, 705, 835, 1100]
pub const windows = chosen_windows.list() + sides.flat_map(wide => sides.map(tall => (wide, tall)))

pub fn window_box(width: Int, height: Int) -> BoundingBox {
  BoundingBox { x: 0.0, y: 0.0, width: F64(width), height: F64(height) }
}

pub fn is_within(inner: BoundingBox, outer: BoundingBox) -> Bool {
  outer.x <= inner.x
    and inner.x + inner.width <= outer.x + outer.width
    and outer.y <= inner.y
    and inner.y + inner.height <= outer.y + outer.height
}

// The panel's footer stays put, so whatever doesn't fit above it is out of sight.
pub fn expect_readable(tab: BrowserTab, part: Str) {
  var in_sight = tab.bounding_box(css(".panel"))
  if tab.count(css("footer")) > 0 {
    in_sight.height = tab.bounding_box(css("footer")).y - in_sight.y
  }

  expect is_within(tab.bounding_box(css(part)), in_sight)
  expect not tab.overflows_horizontally(css(part))
}

// A `picture` is 600 units across its shorter side. A line of text is taller than its font's size,
// which would show if a style had overridden that.
pub fn expect_legible_labels(tab: BrowserTab, picture: Str) {
  frame = tab.bounding_box(css(picture))
  for text in [":nth-child(1 of .label) text", ":nth-child(1 of .over)"] {
    size = tab.attribute(css(text), "font-size")?.to_float() else panic("{text} has no size")
    expect size * min(frame.width, frame.height) / 600.0 >= 11.0
  }

  expect tab.bounding_boxes(css(".label tspan, .over")).all(line => line.height >= 12.0)
}

// How far a point is from the nearest part of the line between two others.
pub fn distance_to_line(point: Point, from: Point, to: Point) -> F64 {
  (across, down) = (to.x - from.x, to.y - from.y)
  (x, y) = (point.x - from.x, point.y - from.y)
  along = ((x * across + y * down) / (across * across + down * down)).clamp(0.0, 1.0)
  (x - along * across).hypot(y - along * down)
}

// A pin reaches 7.2 from its middle and a line 3, and this leaves a gap between them.
pub const pin_clearance = 14.0
