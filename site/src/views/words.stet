// The sentences that say what's happening.
import ../rules/glimpses { Glimpse }
import ../rules/round { Round }
import ../rules/travelers { Traveler }

const cries = ["Mmf! A little help?", "It's dark in here!", "Whose arm is this?", "This is fine."]

pub fn describe(glimpse: Glimpse) -> Text {
  "At the {glimpse.spot.label}: {glimpse.layers.map(garment => garment.phrase()).join(" over ")}."
}

pub fn remark(round: Round, tangles: Size, traveler: Traveler) -> Text? {
  match round.phase {
    :ready => traveler.excuse
    :arranging => if tangles == 0 { "There. All tucked in." } else { "That never happened." }
    :tangled => cries[(tangles + round.removed) % cries.size]
    :boarded => "I have elbows!"
    else => none
  }
}
