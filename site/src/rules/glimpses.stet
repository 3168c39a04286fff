// The places where layers peek out, and what can be seen at one.
import ./garments { Garment }

pub type Edge = neckline | collar | cuff | hem | gap

// These are in the order that they come round. `angle` is how many degrees the traveler has turned
// when the spot is shown.
pub table Spot | label: Str           | edge: Edge | angle: F64 {
  neckline     | "neckline"           | :neckline  | 8.0
  right_cuff   | "right cuff"         | :cuff      | 30.0
  back_hem     | "back hem"           | :hem       | 145.0
  nape         | "back of the collar" | :collar    | 180.0
  seam         | "split seam"         | :gap       | 205.0
  left_cuff    | "left cuff"          | :cuff      | 325.0
  front_hem    | "front hem"          | :hem       | 345.0
}

pub fn Spot.can_show(self, garment: Garment) -> Bool {
  match @edge {
    :neckline | :collar => garment.cut != :skirt
    :cuff => garment.has_sleeves()
    :hem | :gap => garment.cut != :scarf
  }
}

// The garments that show at one spot, from the outermost in.
pub data Glimpse { key spot: Spot, layers: List<Garment> }

// Whether the edge of `outer` can be seen lying directly on `inner`.
pub fn Glimpse.shows(self, outer: Garment, inner: Garment) -> Bool {
  claim result == any at in 1..@layers.size { @layers[at - 1] == outer and @layers[at] == inner }

  for at in 1..@layers.size {
    if @layers[at - 1] == outer and @layers[at] == inner { return true }
  }

  false
}
