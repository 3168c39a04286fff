// A traveler's head, around the origin. The face slides across it as they turn.
import ../rules/travelers { Traveler }

pub type Mood = innocent | straining | delighted

table skin(traveler: Traveler) -> Literal {
  :milo  => "#f6c9a4"
  :priya => "#c98c5c"
  :otto  => "#f3b79c"
  :zuri  => "#96603f"
  :edna  => "#f4d0b8"
}

table hair(traveler: Traveler) -> Literal {
  :milo  => "#c9612c"
  :priya => "#352c42"
  :otto  => "#8a6a4c"
  :zuri  => "#3b2a2c"
  :edna  => "#dcd8ea"
}

// Gives the traveler's coloring to whatever inside has the class `skin` or `hair`.
pub view Coloring(traveler: Traveler, children: view()) {
  <g style.--skin={skin(traveler)} style.--hair={hair(traveler)}>children()</g>
}

pub view Head(traveler: Traveler, angle: F64 = 0.0, mood: Mood = :innocent) {
  live turned = if angle > 180.0 { angle - 360.0 } else { angle }
  live across = angle.to_radians().sin()

  <Hairdo traveler={traveler}/>
  <circle class="hair" r="44"/>
  <g clip-path="url(#head)">
    <g transform="translate({@turned * 0.5} 0)">
      <path class="skin" d="M-40 50V0Q-38-20-14-28Q10-16 34-22Q40-10 40 0V50z"/>
      <Face mood={mood}/>
      <Features traveler={traveler}/>
    </g>
  </g>
  <circle class="line" r="44"/>
  if @turned.abs() < 105.0 {
    <ellipse class="skin" cx={46.0 * @across} cy="9" rx="6.5" ry="5.5"/>
  }
}

view Hairdo(traveler: Traveler) {
  <g class="hair">
    match traveler {
      :milo => <path d="M-32-28l-6-24l18 8l4-20l14 16l14-18l4 20l20-8l-6 26z"/>
      :priya => <path d="M-52 0a52 52 0 0 1 104 0q0 26 10 40q-62 16-124 0q10-14 10-40z"/>
      :otto => <path d="M-38-20q-22 6-10 16q-10 12 8 16h80q18-4 8-16q12-10-10-16z"/>
      :zuri => {
        <circle cx="-38" cy="-38" r="25"/>
        <circle cx="38" cy="-38" r="25"/>
      }
      :edna => {
        <path d="M-32-68L30-46"/>
        <circle cy="-52" r="20"/>
      }
    }
  </g>
}

view Face(mood: Mood) {
  <path class="blush" d="M-27 15h4M23 15h4"/>
  match mood {
    :innocent => {
      <ellipse cx="-15" cy="-1" rx="7.5" ry="8" fill="white"/>
      <ellipse cx="15" cy="-1" rx="7.5" ry="8" fill="white"/>
      <path class="pupils shifty" d="M-15-1v1M15-1v1"/>
      <path class="line" d="M-9 26q9 6 19-2"/>
    }
    :straining => {
      <path class="line" d="M-22-6l12 5l-12 5M22-6l-12 5l12 5"/>
      <rect x="-12" y="22" width="24" height="10" rx="5" fill="white"/>
    }
    :delighted => {
      <path class="line" d="M-22 1q7-10 14 0M8 1q7-10 14 0"/>
      <path d="M-14 21h28q-2 15-14 15t-14-15z" fill="#a8323e"/>
    }
  }
}

view Features(traveler: Traveler) {
  match traveler {
    :milo => <path class="line" d="M-28 12v.1M-22 15v.1M-27 18v.1M28 12v.1M22 15v.1M27 18v.1"/>
    :priya | :zuri => <path class="line" d="M-22-5l-5-3M22-5l5-3"/>
    :otto => <path class="hair" d="M0 13q-16-3-27 11q18 4 27-4q9 8 27 4q-11-14-27-11z"/>
    :edna => <path
      d="M-3-2a12 12 0 1 0 0 .1h6a12 12 0 1 0 0-.1"
      fill="none"
      stroke="#c22f57"
      stroke-width="3"
    />
  }
}

pub view Portrait(traveler: Traveler, mood: Mood) {
  <svg class="art portrait" viewBox="-68 -78 136 132" aria-hidden="true">
    <Coloring traveler={traveler}><Head traveler={traveler} mood={mood}/></Coloring>
  </svg>
}
