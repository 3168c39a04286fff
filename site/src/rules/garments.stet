// Everything that a traveler might have packed.

pub type Cut = coat | knit | shirt | vest | scarf | skirt

// No two garments share a pattern or a noun, so none is known by its color alone.
pub table Garment | label: Str          | cut: Cut {
  raincoat        | "Yellow raincoat"   | :coat
  parka           | "Quilted parka"     | :coat
  blazer          | "Tweed blazer"      | :coat
  bathrobe        | "Wavy bathrobe"     | :coat
  sweater         | "Striped sweater"   | :knit
  pullover        | "Argyle pullover"   | :knit
  turtleneck      | "Zigzag turtleneck" | :knit
  blouse          | "Dotted blouse"     | :shirt
  pajamas         | "Starry pajama top" | :shirt
  shirt           | "Flowery shirt"     | :shirt
  vest            | "Checkered vest"    | :vest
  camisole        | "Heart camisole"    | :vest
  scarf           | "Rainbow scarf"     | :scarf
  shawl           | "Leopard shawl"     | :scarf
  tutu            | "Pink tutu"         | :skirt
  kilt            | "Tartan kilt"       | :skirt
}

// The garment as it's named in the middle of a sentence.
pub fn Garment.phrase(self) -> Text { "the {@label.lower_ascii()}" }

pub fn Garment.has_sleeves(self) -> Bool { @cut is :coat | :knit | :shirt }

pub fn Garment.covers_chest(self) -> Bool { @has_sleeves() or @cut == :vest }
