// Names the garments in a close-up, with a line to each.
import ../rules/garments { Garment }
import ../rules/glimpses { Glimpse }
import ./camera { spotlight }
import ./flat { Flat }
import ./peeks { band }
import ./shape { Placement, Point }

const left_edge = 52.0
const spacing = 92.0

pub view Labels(glimpse: Glimpse, patch: Placement, camera: Placement) {
  <g class="labels">
    for depth, garment in glimpse.layers key garment {
      y = spotlight.y + spacing * (F64(depth) - F64(glimpse.layers.size - 1) / 2.0)
      <Label garment={garment} y={y} pin={camera.locate(patch.locate(band(glimpse, depth).pin))}/>
      if depth > 0 {
        <text class="over" x={left_edge + 120.0} y={y - 40.0}>"over"</text>
      }
    }
  </g>
}

view Label(garment: Garment, y: F64, pin: Point) {
  live leader = "M{pin.x} {pin.y}L{left_edge} {y}"

  <g class="label">
    <path d={@leader} stroke-width="6"/>
    <path d={@leader} stroke="white"/>
    <circle class="pin" cx={pin.x} cy={pin.y} r="6"/>
    <rect x={left_edge} y={y - 28.0} width="240" height="56" rx="14"/>
    <g transform="translate({left_edge + 30.0} {y}) scale(0.58)"><Flat garment={garment}/></g>
    <text x={left_edge + 144.0} y={y + 6.0}>{garment.label}</text>
  </g>
}

// Dims the stage away from the close-up.
pub view Vignette(strength: F64) {
  <radialGradient
    id="vignette"
    gradientUnits="userSpaceOnUse"
    cx={spotlight.x}
    cy={spotlight.y}
    r="250"
  >
    <stop offset="0.62" stop-color="#191633" stop-opacity="0"/>
    <stop offset="1" stop-color="#191633" stop-opacity="0.8"/>
  </radialGradient>
  <path class="shading" d="M-900-900H900V400H-900z" fill="url(#vignette)" opacity={strength}/>
}
