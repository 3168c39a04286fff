// Names the garments in a close-up, with a line to each.
import ../rules/garments { Garment }
import ../rules/glimpses { Glimpse }
import ../rules/judge { Tangle }
import ./camera { spotlight }
import ./flat { Flat }
import ./peeks { band }
import ./shape { Placement, Point }

const left_edge = 52.0
const spacing = 92.0

// This is over 11 pixels on a screen of 360 by 640.
const text_size = 25

// A line from a pin on a garment to the edge of its label.
data Leader { pin: Point, end: Point }

// The line for one of the labels, which are listed from the top down.
fn leader(
  glimpse: Glimpse,
  depth: Size,
  row: Size,
  rows: Size,
  patch: Placement,
  camera: Placement,
) -> Leader {
  Leader {
    pin: camera.locate(patch.locate(band(glimpse, depth).pin)),
    end: Point { x: left_edge, y: spotlight.y + spacing * (F64(row) - F64(rows - 1) / 2.0) },
  }
}

// In a replay, only the two garments of the `tangle` are named, and the edge between them glows.
pub view Labels(glimpse: Glimpse, tangle: Tangle?, patch: Placement, camera: Placement) {
  live named = tangle.map(it => [it.outer, it.inner].list()) else glimpse.layers

  <g class.overlooked={tangle is not none}>
    for row, garment in @named key garment {
      depth = glimpse.layers.find(garment) else continue
      part = band(glimpse, depth)
      line = leader(glimpse, depth, row, @named.size, patch, camera)
      if tangle?.outer == garment {
        <g class="glow" transform="{camera.transform()} {patch.transform()}">
          <path d={part.rim} stroke-width="8"/>
          <path d={part.rim} stroke="white" stroke-width="6"/>
          <path d={part.rim} stroke="#ff3b2f" stroke-width="3.5" stroke-dasharray="3 6"/>
        </g>
      }
      <Label garment={garment} y={line.end.y} pin={line.pin}/>
      if row > 0 {
        <text class="over" x={left_edge + 120.0} y={line.end.y - 39.5} font-size={text_size}>
          "over"
        </text>
      }
    }
  </g>
}

pub view ReplayBadge() {
  <rect x="-76" y="-532" width="152" height="44" rx="22" fill="#cf402d" stroke="white"/>
  <text y="-502" font-size="22" fill="white">"REPLAY"</text>
}

view Label(garment: Garment, y: F64, pin: Point) {
  live leader = "M{pin.x} {pin.y}L{left_edge} {y}"

  (pattern, noun) = garment.label.cut(' ')

  <g class="label">
    <path d={@leader} stroke-width="6"/>
    <path d={@leader} stroke="white"/>
    <circle class="pin" cx={pin.x} cy={pin.y} r="6"/>
    <rect x={left_edge} y={y - 32.0} width="240" height="64" rx="14"/>
    <g transform="translate({left_edge + 36.0} {y}) scale(0.68)"><Flat garment={garment}/></g>
    // A name takes two lines, so that it can be large enough to read on a phone.
    <text x={left_edge + 74.0} y={y - 5.0} font-size={text_size}>
      "{pattern} "<tspan x={left_edge + 74.0} dy="26">{noun else ""}</tspan>
    </text>
  </g>
}

// Dims the stage away from the close-up.
pub view Vignette(strength: F64) {
  <radialGradient
    id="vignette"
    gradientUnits="userSpaceOnUse"
    cx={spotlight.x}
    cy={spotlight.y}
    r="250"
  >
    <stop offset="0.62" stop-color="#191633" stop-opacity="0"/>
    <stop offset="1" stop-color="#191633" stop-opacity="0.8"/>
  </radialGradient>
  <path class="shading" d="M-900-1200H900V700H-900z" fill="url(#vignette)" opacity={strength}/>
}
