// The traveler's measurements. The origin is on the floor between their feet, and up is negative.
import ../rules/glimpses { Spot }

pub const neck_y = -338.0
pub const hem_y = -128.0

pub data Point { x: F64, y: F64 }

// Where a patch lies on the traveler: its origin, and where a step along each of its axes goes.
pub data Placement { origin: Point, right: Point, down: Point }

pub fn Placement.transform(self) -> Text {
  "matrix({@right.x} {@right.y} {@down.x} {@down.y} {@origin.x} {@origin.y})"
}

pub fn Placement.is_near_side(self) -> Bool { @right.x > 0.0 and @down.y > 0.0 }

pub fn Placement.locate(self, point: Point) -> Point {
  Point {
    x: @origin.x + point.x * @right.x + point.y * @down.x,
    y: @origin.y + point.x * @right.y + point.y * @down.y,
  }
}

// `angle` is how many degrees they've turned, and `reach` is 1 when their arms are right up.
pub data Shape { layers: Size, angle: F64 = 0.0, reach: F64 = 0.0 }

// An arm hangs from its shoulder, and is then rotated by `tilt` degrees.
pub data Arm { shoulder: Point, tilt: F64, length: F64, is_in_front: Bool }

pub table Side | bearing: F64 | cuff: Spot {
  right        | -90.0        | :right_cuff
  left         | 90.0         | :left_cuff
}

// Half the width of the belly.
pub fn Shape.girth(self) -> F64 { 46.0 + 19.0 * F64(@layers).pow(0.7) }

// How far to the right something is, from -1 to 1, if it's `bearing` degrees round from the navel.
pub fn Shape.across(self, bearing: F64) -> F64 { (@angle + bearing).to_radians().sin() }

// How squarely it faces the player. This is negative when it's on the far side.
pub fn Shape.facing(self, bearing: F64) -> F64 { (@angle + bearing).to_radians().cos() }

pub fn Shape.torso(self) -> Text {
  girth = @girth()
  (shoulder, hip) = (girth * 0.55 + 22.0, girth * 0.9)
  "M-22 {neck_y}H22C{shoulder} {neck_y} {girth} -290 {girth} -205Q{girth} -155 {hip} {hem_y}"
    + "H{-hip}Q{-girth} -155 {-girth} -205C{-girth} -290 {-shoulder} {neck_y} -22 {neck_y}z"
}

// The more they wear, the further their arms stick out.
pub fn Shape.arm(self, side: Side) -> Arm {
  resting = 22.0 + 3.6 * F64(@layers)
  lift = (resting + (155.0 - resting) * @reach).to_radians()
  across = @across(side.bearing)
  (out, down) = (98.0 * lift.sin() * across, 98.0 * lift.cos())
  Arm {
    shoulder: Point { x: (@girth() * 0.62 + 10.0) * across, y: -292.0 },
    tilt: (-out).atan2(down).to_degrees(),
    length: out.hypot(down),
    is_in_front: @facing(side.bearing) > -0.2,
  }
}

// Half the width of a sleeve at the shoulder.
pub fn Shape.sleeve(self) -> F64 { 17.0 + 1.6 * F64(@layers) }

// Places a patch on the body, `radius` out from the spine. It narrows as it turns away, and `slope`
// is how much the body widens for each step down.
pub fn Shape.wrap(self, bearing: F64, radius: F64, y: F64, slope: F64 = 0.0) -> Placement {
  across = @across(bearing)
  Placement {
    origin: Point { x: radius * across, y },
    right: Point { x: @facing(bearing), y: 0.0 },
    down: Point { x: slope * across, y: 1.0 },
  }
}

pub fn Shape.place(self, spot: Spot) -> Placement {
  match spot {
    :neckline => @wrap(0.0, 40.0, neck_y, slope: @girth() / 200.0)
    :nape => @wrap(180.0, 40.0, neck_y, slope: @girth() / 200.0)
    :seam => @wrap(-spot.angle, @girth() * 0.7, -194.0)
    :back_hem | :front_hem => @tails(-spot.angle)
    :right_cuff => @wrist(:right)
    :left_cuff => @wrist(:left)
  }
}

// A hem is drawn 70 to each side, and is stretched to fit the hips. It rides up as it turns away.
fn Shape.tails(self, bearing: F64) -> Placement {
  Placement {
    origin: Point { x: 0.0, y: hem_y },
    right: Point { x: @girth() * 0.9 / 70.0, y: 0.0 },
    down: Point { x: 0.3 * @across(bearing), y: @facing(bearing) },
  }
}

// A cuff is drawn 30 to each side, and is stretched to fit the sleeve.
fn Shape.wrist(self, side: Side) -> Placement {
  arm = @arm(side)
  (sin, cos) = (arm.tilt.to_radians().sin(), arm.tilt.to_radians().cos())
  stretch = @sleeve() / 30.0
  Placement {
    origin: Point { x: arm.shoulder.x - sin * arm.length, y: arm.shoulder.y + cos * arm.length },
    right: Point { x: cos * stretch, y: sin * stretch },
    down: Point { x: -sin, y: cos },
  }
}
