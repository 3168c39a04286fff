// The traveler, in whatever they still have on.
import ../rules/garments { Garment }
import ../rules/glimpses { Glimpse }
import ../rules/travelers { Traveler }
import ./fabrics { Cloth }
import ./head { Head, Mood }
import ./peeks { Peek, overhang }
import ./shape { Shape, Side, hem_y, neck_y }

// `worn` goes from the outermost in, and `untucked` is what peeks out from under it.
pub view Figure(
  traveler: Traveler,
  worn: [Garment],
  untucked: [Glimpse],
  shape: Shape,
  mood: Mood,
) {
  <g class="figure">
    for side in Side.all { <Leg shape={shape} side={side}/> }
    <Arms worn={worn} untucked={untucked} shape={shape} in_front={false}/>
    <Patches glimpses={untucked.filter(it => it.spot.edge == :hem)} shape={shape}/>
    <g class="torso"><Body worn={worn} shape={shape}/></g>
    <Patches
      glimpses={untucked.filter(it => it.spot.edge is :neckline | :collar | :gap)}
      shape={shape}
    />
    <g transform="translate(0 {neck_y - 38.0})">
      <Head traveler={traveler} angle={shape.angle} mood={mood}/>
    </g>
    <Arms worn={worn} untucked={untucked} shape={shape} in_front={true}/>
  </g>
}

// Draws those of the glimpses that are on the near side of the body.
view Patches(glimpses: [Glimpse], shape: Shape) {
  for glimpse in glimpses {
    place = shape.place(glimpse.spot)
    if place.is_near_side() { <Peek glimpse={glimpse} transform={place.transform()}/> }
  }
}

pub view Leg(shape: Shape, side: Side) {
  live x = 23.0 * shape.across(side.bearing)

  <rect x={@x - 15.0} y="-150" width="30" height="138" rx="6" fill="#59627c"/>
  <path
    d="M{@x + 14.0 * shape.across(side.bearing * 0.25) - 23.0} 0q0-22 23-22t23 22z"
    fill="#fffaf0"
  />
}

// Scarves and skirts show down to the first garment that covers the chest, which hides the rest.
pub view Body(worn: [Garment], shape: Shape) {
  live loose = worn.find_where(garment => garment.covers_chest()) else worn.size

  if worn.get(@loose) is some(top) {
    <Top garment={top} shape={shape}/>
  } else {
    <path d={shape.torso()} fill="#fffaf0"/>
    <path class="skin" d="M-24 {neck_y}q24 60 48 0z"/>
  }
  <path class="shading" d={shape.torso()} fill="url(#roundness)"/>
  for garment in worn[..@loose].reversed() { <Accessory garment={garment} girth={shape.girth()}/> }
}

view Top(garment: Garment, shape: Shape) {
  <clipPath id="torso-{shape.layers}"><path d={shape.torso()}/></clipPath>
  <Cloth garment={garment}>
    // The cloth slides behind the outline, so the body seems to spin.
    <g clip-path="url(#torso-{shape.layers})">
      <rect
        x="-900"
        y="-350"
        width="1100"
        height="240"
        transform="translate({shape.angle * 1.8} 0)"
      />
    </g>
    <path class="line" d={shape.torso()}/>
  </Cloth>
  if garment.cut is :coat | :shirt and shape.facing(0.0) > 0.0 {
    for y in [-226, -190, -154] {
      <circle
        r="6"
        fill="#fffaf0"
        transform={shape.wrap(0.0, shape.girth() * 0.94, F64(y)).transform()}
      />
    }
  }
}

view Accessory(garment: Garment, girth: F64) {
  <Cloth garment={garment}>
    if garment.cut == :scarf {
      <path d="M12-320l-2 120l38 3l-2-123z"/>
      <rect x="-56" y="-352" width="112" height="46" rx="23"/>
    } else {
      <path d="M{-girth - 2.0} -200H{girth + 2.0}l28 96Q0-76 {-girth - 30.0} -104z"/>
      <path class="line" d="M{-girth - 6.0} -186H{girth + 6.0}M-30-186l-12 94M30-186l12 94"/>
    }
  </Cloth>
}

view Arms(worn: [Garment], untucked: [Glimpse], shape: Shape, in_front: Bool) {
  for side in Side.all {
    arm = shape.arm(side)
    if arm.is_in_front != in_front { continue }
    hang = "translate({arm.shoulder.x} {arm.shoulder.y}) rotate({arm.tilt})"
    cuffs: read Glimpse? = untucked.first_where(it => it.spot == side.cuff)
    wrist = arm.length + overhang * F64(cuffs.map(it => it.layers.size - 1) else 0)
    <g class="skin" transform={hang}>
      <rect x="-10" y="-12" width="20" height={wrist + 20.0} rx="10"/>
      <circle cy={wrist + 12.0} r="15"/>
    </g>
    if cuffs is some(glimpse) {
      <Peek glimpse={glimpse} transform={shape.place(side.cuff).transform()}/>
    }
    if worn.first_where(it => it.has_sleeves()) is some(garment) {
      wide = shape.sleeve()
      <Cloth garment={garment}>
        <path transform={hang} d="M{-wide} 0A{wide} {wide} 0 0 1 {wide} 0V{arm.length}H{-wide}z"/>
      </Cloth>
    }
  }
}
