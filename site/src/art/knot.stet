// The traveler at an impossible step. They hop about with one garment stuck over their head, and
// the one that was on top of it wound round and round.
import ../rules/garments { Garment }
import ../rules/judge { Tangle }
import ./fabrics { Cloth }
import ./figure { Body, Leg }
import ./flat { Flat }
import ./shape { Shape }

pub view Knot(tangle: Tangle, worn: [Garment]) {
  live rest = worn.filter(garment => garment != tangle.outer and garment != tangle.inner)
  live shape = Shape { layers: @rest.size }

  <g class="knot">
    <Leg shape={@shape} side={:right}/>
    <g class="kicking"><Leg shape={@shape} side={:left}/></g>
    <Body worn={@rest} shape={@shape}/>
    <g class="caught"><OverTheHead garment={tangle.inner}/></g>
    <g class="coils"><Coils garment={tangle.outer} girth={@shape.girth()}/></g>
    <path
      class="sweat"
      d="M-104-392q-26-22-26-6t26 6M-112-350q-32-6-26 6t26-6M106-380q30-16 28-2t-28 2"
      fill="#8fd3f4"
    />
  </g>
}

view OverTheHead(garment: Garment) {
  <g class="flailing">
    <circle class="skin" cx="46" cy="-500" r="15"/>
    <circle class="skin" cx="-58" cy="-492" r="15"/>
    <Cloth garment={garment}>
      <path d="M-76-370Q-50-460 24-506l24 30Q-14-440-30-360z"/>
      <path d="M76-370Q44-460-38-500l-20 32Q10-436 30-360z"/>
    </Cloth>
  </g>
  <Cloth garment={garment}>
    <path d="M-74-280Q-90-370-52-414Q0-456 52-414Q90-370 74-280Q0-256-74-280z"/>
  </Cloth>

  // One eye peers out through a buttonhole.
  <circle class="skin" cx="18" cy="-384" r="26"/>
  <circle cx="18" cy="-384" r="17" fill="white"/>
  <path class="pupils shifty" d="M18-384v1"/>
}

view Coils(garment: Garment, girth: F64) {
  live loops = [(-236, girth + 12.0, -12), (-276, girth + 10.0, 11), (-318, 92.0, -9)]

  <g transform="translate({girth + 44.0} -214) scale(1.7)" stroke-width="1.4">
    <g class="dangling"><Flat garment={garment}/></g>
  </g>
  <Cloth garment={garment}>
    for (y, wide, tilt) in @loops key y {
      <path
        transform="translate(0 {y}) rotate({tilt})"
        d="M{-wide} -18Q0 4 {wide} -18q16 18 0 36Q0 40 {-wide} 18q-16-18 0-36z"
      />
    }
    <path d="M-74-300q-84-44-86-6t86 12q-70 30-48 56t52-54z"/>
    <circle cx="-72" cy="-297" r="19"/>
  </Cloth>
}
