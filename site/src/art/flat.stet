// A garment that's laid flat, in a square of 80 around the origin.
import ../rules/garments { Cut, Garment }
import ./fabrics { Cloth }

table outline(cut: Cut) -> Str {
  :coat  => "M-9-34h18l15 7l14 41l-12 4l-6-21l4 38h-48l4-38l-6 21l-12-4l14-41z"
  :knit  => "M-10-33h20v5l15 4l13 42l-12 4l-5-22v30h-42v-30l-5 22l-12-4l13-42l15-4z"
  :shirt => "M-9-31h18l16 7l13 40l-12 4l-5-21v28q-21 12-42 0v-28l-5 21l-12-4l13-40z"
  :vest  => "M-20-33h10q10 26 20 0h10q0 20 7 24v41h-54v-41q7-4 7-24z"
  :scarf => "M-26-29q26-10 52 0q8 12-2 21l9 37l-25 5l-6-37q-20 1-27-6q-8-9-1-20z"
  :skirt => "M-20-24h40v8l17 38q-37 15-74 0l17-38z"
}

table seams(cut: Cut) -> Str {
  :coat  => "M-9-34l-4 13l13 9l13-9l-4-13l-9 22zM0-12v47M-17 16h9M8 16h9"
  :knit  => "M-10-28q10 8 20 0M-21 23h42"
  :shirt => "M-9-31l-3 13l12-4l12 4l-3-13l-9 9zM0-22v55"
  :vest  => "M-27 26h54"
  :scarf => "M-26-29q26 16 52 0M2-3q14 0 22-5M11 34l1 4M18 32l1 5M25 31l1 5M31 30l1 4"
  :skirt => "M-20-16h40M-9-16l-8 44M9-16l8 44"
}

pub view Flat(garment: Garment) {
  <Cloth garment={garment}>
    <path d={outline(garment.cut)}/>
    <path class="line" d={seams(garment.cut)}/>
  </Cloth>
}

// A garment's picture and its name.
pub view Swatch(garment: Garment) {
  <span class="swatch">
    <svg class="art" viewBox="-40 -40 80 80" aria-hidden="true"><Flat garment={garment}/></svg>
    {garment.label}
  </span>
}
