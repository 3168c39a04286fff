// Where the camera is, and which way the traveler faces, at each moment of a round.
import ../rules/glimpses { Edge, Spot }
import ../rules/round { Round }
import ./shape { Placement, Point, Shape }

const close_zoom = 2.5

// The middle of the stage, and where a close-up is put so as to leave room for its labels.
const middle = Point { x: 0.0, y: -250.0 }
pub const spotlight = Point { x: -125.0, y: -250.0 }

// The camera moves in on `target` as `closeness` goes from 0 to 1.
pub data Shot { angle: F64 = 0.0, closeness: F64 = 0.0, target: Point = middle }

pub fn Shot.placement(self) -> Placement {
  zoom = mix(1.0, close_zoom, @closeness)
  Placement {
    origin: Point {
      x: (spotlight.x - @target.x * close_zoom) * @closeness,
      y: (spotlight.y - @target.y * close_zoom) * @closeness,
    },
    right: Point { x: zoom, y: 0.0 },
    down: Point { x: 0.0, y: zoom },
  }
}

// `progress` goes from 0 to 1 during the round's phase.
pub fn shot(round: Round, progress: F64) -> Shot {
  layers = round.outfit.hidden.size
  match round.phase {
    :turning => {
      from = close_on(round.seen.last()?.spot, layers) else Shot {}
      to = close_on(round.outfit.glimpses.get(round.seen.size)?.spot, layers)
        else Shot { angle: 360.0 }
      swoop(from, to, progress)
    }
    :rewinding =>
      swoop(Shot {}, close_on(round.tangle()?.glimpse.spot, layers) else Shot {}, progress)
    else => close_on(round.close_up()?.spot, layers) else Shot {}
  }
}

// How far down a patch the camera aims. At the neck the pins are side by side, and have to be well
// above the middle of the labels for each line to pass under the next pin.
table aim(edge: Edge) -> F64 {
  :gap                 => 0.0
  :cuff or :hem        => 22.0
  :neckline or :collar => 42.0
}

pub fn close_on(subject: Spot?, layers: Size) -> Shot? {
  spot = try subject
  center = Point { x: 0.0, y: aim(spot.edge) }
  target = Shape { layers, angle: spot.angle }.place(spot).locate(center)
  Shot { angle: spot.angle, closeness: 1.0, target }
}

// Backs away from one shot while the traveler turns, and then moves in on the next.
fn swoop(from: Shot, to: Shot, progress: F64) -> Shot {
  near = if progress < 0.5 { from } else { to }
  Shot {
    angle: mix(from.angle, to.angle, ease(progress)),
    closeness: near.closeness * ease((progress - 0.5).abs() * 2.6 - 0.3),
    target: near.target,
  }
}

pub fn mix(from: F64, to: F64, amount: F64) -> F64 { from + (to - from) * amount }

// Goes gently from 0 to 1, and stays put outside that range.
pub fn ease(amount: F64) -> F64 {
  clamped = amount.clamp(0.0, 1.0)
  clamped * clamped * (3.0 - 2.0 * clamped)
}
