// The outfits that tests play most, and what's known of them.
import ../rules/garments { Garment }

// Milo wears a blouse, a pajama top, a vest and a raincoat, and only that order works.
pub const milos_link = "/?traveler=milo&outfit=1"
pub const milos_order = [Garment.blouse, :pajamas, :vest, :raincoat]

// His list opens in this order.
pub const milos_dealt_order = [Garment.pajamas, :raincoat, :blouse, :vest]

// This tangles at step 3, on what glimpse 3 showed.
pub const milos_mistake = [Garment.blouse, :pajamas, :raincoat, :vest]

pub const ednas_link = "/?traveler=edna&outfit=7"

// This tangles at step 6, on the parka over the blouse.
pub const ednas_mistake = [
  Garment.pajamas,
  :pullover,
  :turtleneck,
  :scarf,
  :blazer,
  :blouse,
  :parka,
  :camisole,
  :shawl,
  :vest,
  :sweater,
]
