// Draws a glimpse: the edges of a few garments, each casting a shadow on the one beneath.
import ../rules/glimpses { Edge, Glimpse }
import ./fabrics { Cloth }
import ./shape { Point }

// How far each cuff or hem sticks out beyond the one that's over it.
pub const overhang = 21.0

// The corners of a ragged hole, from -1 to 1.
const rip = [
  (-1.0, 0.0), (-0.7, -0.6), (-0.4, -0.65), (0.2, -1.0), (0.45, -0.65), (0.75, -0.55), (1.0, 0.1),
  (0.6, 0.7), (0.3, 0.7), (-0.2, 1.0), (-0.45, 0.6), (-0.75, 0.5), (-1.0, 0.0),
]

// One garment's part of a glimpse. `rim` is its free edge, and `pin` is a place on it for a label.
pub data Band { cloth: Text, rim: Text, pin: Point }

pub fn band(glimpse: Glimpse, depth: Size) -> Band {
  beneath = F64(glimpse.layers.size - 1 - depth)
  match glimpse.spot.edge {
    :cuff => cuff(F64(depth), if glimpse.spot == :left_cuff { 1.0 } else { -1.0 })
    :hem => hem(F64(depth))
    else => ring(glimpse.spot.edge, beneath)
  }
}

// At a cuff or a hem, the deeper a garment is, the further it sticks out. An arm can be nearly
// level, so its pins step down across it from the `upper` side, to keep out of each other's lines.
fn cuff(depth: F64, upper: F64) -> Band {
  (wide, end) = (30.0 - 3.0 * depth, overhang * depth)
  rim = "M{-wide} {end}Q0 {end + min(depth, 1.0) * 6.0} {wide} {end}"
  Band {
    cloth: "{rim}V-12H{-wide}z",
    rim,
    pin: Point { x: upper * (12.0 - 8.0 * depth), y: end - 8.0 },
  }
}

fn hem(depth: F64) -> Band {
  (wide, end) = (70.0 - 4.0 * depth, overhang * depth)
  rim = "M{-wide} {end * 0.5}Q0 {end * 1.5} {wide} {end * 0.5}"
  Band { cloth: "{rim}V-12H{-wide}z", rim, pin: Point { x: 9.0, y: end - 10.0 } }
}

// Elsewhere each garment has an opening, through which the ones beneath it show.
fn ring(edge: Edge, beneath: F64) -> Band {
  outside = opening(edge, beneath + 1.0)
  pin = match edge {
    :gap => Point {
      x: 3.0 * beneath + 4.0,
      y: if beneath == 0.0 { 0.0 } else { -14.0 * beneath - 7.0 },
    }
    else => Point { x: 16.0 * beneath + 12.0, y: 19.0 - 3.0 * beneath }
  }

  if beneath == 0.0 { return Band { cloth: "{outside}z", rim: "", pin } }
  rim = opening(edge, beneath)
  Band { cloth: "{outside}z{rim}z", rim, pin }
}

// An opening that's large enough to show this many garments.
fn opening(edge: Edge, garments: F64) -> Text {
  wide = 12.0 + 14.0 * garments
  match edge {
    :neckline => {
      deep = 16.0 + 26.0 * garments
      "M{-wide} 0Q{-wide * 0.8} {deep * 0.6} 0 {deep}Q{wide * 0.8} {deep * 0.6} {wide} 0"
    }
    :collar => "M{-wide} 0A{wide} {14.0 + 19.0 * garments} 0 0 0 {wide} 0"
    else => "M" + rip.map(((x, y)) => "{x * wide * 1.1} {y * 14.0 * garments}").join("L")
  }
}

// The innermost garment is painted first, so each one really does cover the next.
pub view Peek(glimpse: Glimpse, transform: Str) {
  <g class="peek" data-spot={glimpse.spot.name} transform={transform}>
    for depth, garment in reverse glimpse.layers key garment {
      part = band(glimpse, depth)
      <Cloth garment={garment}>
        <path class="cast-shadow" d={part.rim} pathLength="100" stroke-dasharray="0 5 90 5"/>
        <path d={part.cloth} fill-rule="evenodd"/>
      </Cloth>
    }
  </g>
}
