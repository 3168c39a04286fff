// The sentences that say what's happening.
import ../rules/glimpses { Glimpse }

pub fn describe(glimpse: Glimpse) -> Text {
  "At the {glimpse.spot.label}: {glimpse.layers.map(garment => garment.phrase()).join(" over ")}."
}
