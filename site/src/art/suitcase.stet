// The open suitcase, and the clothes that are thrown into it.
import ../rules/garments { Garment }
import ./camera { ease, mix }
import ./flat { Flat }
import ./shape { Point }

// The part of each step of the undressing that's spent tugging, before the garment flies off.
pub const tugging = 0.4

pub view Suitcase(packed: [Garment]) {
  <g class="suitcase">
    <path class="line" d="M-236-122v-13h52v13" stroke-width="6"/>
    <rect x="-286" y="-124" width="152" height="96" rx="14" fill="#2d8f8a"/>
    <rect x="-275" y="-113" width="130" height="80" rx="8" fill="#f6dfb4"/>
    for height, garment in packed key garment {
      <Tossed garment={garment} height={height} flight={1.0}/>
    }
    <rect x="-292" y="-40" width="164" height="48" rx="10" fill="#36a8a2"/>
    <path d="M-262-40h14v18h-14zM-172-40h14v18h-14z" fill="#ffd22e"/>
  </g>
}

// As `flight` goes from 0 to 1, the garment arcs from the traveler to its `height` in the heap.
pub view Tossed(garment: Garment, height: Size, flight: F64) {
  live landing = Point { x: -210.0 + F64(height * 7 % 5 - 2) * 5.0, y: -50.0 - 12.0 * F64(height) }
  live x = mix(0.0, @landing.x, ease(flight))
  live y = mix(-330.0, @landing.y, flight) - 900.0 * flight * (1.0 - flight)
  live size = "{mix(2.8, 1.9, flight)} {mix(2.8, 0.7, flight)}"
  live spin = flight * (F64(height * 5 % 7) * 8.0 - 384.0)

  <g transform="translate({@x} {@y}) scale({@size}) rotate({@spin})" stroke-width="1.4">
    <Flat garment={garment}/>
  </g>
}
