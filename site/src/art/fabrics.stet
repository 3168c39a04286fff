// The cloth of each garment, as patterns that every picture on the page shares.
import ../rules/garments { Garment }

// The page draws this once. It also holds the shading of a body, and the outline of a head.
pub view Fabrics() {
  <svg class="fabrics" aria-hidden="true">
    <defs>
      for garment in Garment.all {
        <pattern id="cloth-{Int(garment)}" width="18" height="18" patternUnits="userSpaceOnUse">
          <rect x="-1" y="-1" width="20" height="20" fill={ground(garment)}/>
          <Motif garment={garment}/>
        </pattern>
      }
      <linearGradient id="roundness">
        <stop offset="0" stop-color="#1c1740" stop-opacity="0.22"/>
        <stop offset="0.25" stop-color="#1c1740" stop-opacity="0"/>
        <stop offset="0.65" stop-color="#1c1740" stop-opacity="0"/>
        <stop offset="1" stop-color="#1c1740" stop-opacity="0.3"/>
      </linearGradient>
      <clipPath id="head"><circle r="44"/></clipPath>
    </defs>
  </svg>
}

// The shapes inside are cut from this garment's cloth.
pub view Cloth(garment: Garment, children: view()) {
  <g class="cloth" fill="url(#cloth-{Int(garment)})">children()</g>
}

table ground(garment: Garment) -> Literal {
  :raincoat   => "#ffd22e"
  :parka      => "#f47b2a"
  :blazer     => "#7d5a3e"
  :bathrobe   => "#bfe4f8"
  :sweater    => "#fff6e8"
  :pullover   => "#b9d36a"
  :turtleneck => "#7d47b8"
  :blouse     => "#2f74e0"
  :pajamas    => "#232c63"
  :shirt      => "#14aaa5"
  :vest       => "#f6f3ec"
  :camisole   => "#fff0f0"
  :scarf      => "#e5443c"
  :shawl      => "#e3b269"
  :tutu       => "#ff93c6"
  :kilt       => "#1e6b43"
}

view Motif(garment: Garment) {
  match garment {
    :raincoat => <path d="M5 2q3 5 0 5t0-5M14 11q3 5 0 5t0-5" fill="#eaa800"/>
    :parka => <path d="M0 0L18 18M18 0L0 18" stroke="#b94a0c" stroke-width="1.1"/>
    :blazer => <path
      d="M1 4l7-3M1 10l7-3M1 16l7-3M10 2l7 3M10 8l7 3M10 14l7 3"
      stroke="#bd9c74"
      stroke-width="1.4"
    />
    :bathrobe => <path
      d="M-9 4.5q4.5 5 9 0t9 0t9 0t9 0M-9 13.5q4.5 5 9 0t9 0t9 0t9 0"
      fill="none"
      stroke="#4b9fd6"
      stroke-width="1.7"
    />
    :sweater => <path d="M-1 2h20v5h-20zM-1 11h20v5h-20z" fill="#dc3a36"/>
    :pullover => {
      <path d="M9 0l9 9l-9 9l-9-9z" fill="#5f9a3c"/>
      <path d="M0 0L18 18M18 0L0 18" stroke="#fffbe2" stroke-width="0.7" stroke-dasharray="2 1.2"/>
    }
    :turtleneck => <path
      d="M-4.5 2.5l4.5 4l4.5-4l4.5 4l4.5-4l4.5 4l4.5-4M-4.5 11.5l4.5 4l4.5-4l4.5 4l4.5-4l4.5 4l4.5-4"
      fill="none"
      stroke="#dcc3fa"
      stroke-width="1.8"
    />
    :blouse => {
      <circle cx="4.5" cy="4.5" r="3" fill="white"/>
      <circle cx="13.5" cy="13.5" r="3" fill="white"/>
    }
    :pajamas => <path
      d="M4.5 .7l2.4 7.2l-6.2-4.5h7.6l-6.2 4.5zM13.5 9.7l2.4 7.2l-6.2-4.5h7.6l-6.2 4.5z"
      fill="#ffe27a"
    />
    :shirt => {
      <path d="M6 6c-5-7 5-7 0 0c7-5 7 5 0 0c5 7-5 7 0 0c-7 5-7-5 0 0" fill="#fff4ec"/>
      <circle cx="6" cy="6" r="1.6" fill="#ff6f59"/>
      <path d="M11 17q0-6 6-6q0 6-6 6" fill="#08655f"/>
    }
    :vest => <path d="M0 0h9v18h9v-9h-18z" fill="#34323d"/>
    :camisole => <path
      d="M4.5 8c-8-5-2-9 0-5c2-4 8 0 0 5M13.5 17c-8-5-2-9 0-5c2-4 8 0 0 5"
      fill="#e02663"
    />
    :scarf => {
      <path d="M3-1h16v20h-16z" fill="#f7932f"/>
      <path d="M6-1h13v20h-13z" fill="#ffdd45"/>
      <path d="M9-1h10v20h-10z" fill="#4cb963"/>
      <path d="M12-1h7v20h-7z" fill="#3a8ee6"/>
      <path d="M15-1h4v20h-4z" fill="#8a55c9"/>
    }
    :shawl => <path
      d="M3 7q-2-5 3-5q3 2 1 5M15 10q3 5-2 6q-4-2-2-5M13.5 3.5l1 1M4 13.5l1-.5"
      fill="#b8702c"
      stroke="#3d2514"
      stroke-width="1.7"
      stroke-linecap="round"
    />
    :tutu => <path d="M3-1v20M9-1v20M15-1v20" stroke="#ffd0e7" stroke-width="1.3"/>
    :kilt => {
      <path d="M5-1v20M-1 5h20" stroke="#0d2b3a" stroke-width="6" opacity="0.6"/>
      <path d="M14-1v20M-1 14h20" stroke="#ee5148" stroke-width="1.4"/>
      <path d="M5-1v20M-1 5h20" stroke="#f3d557" stroke-width="0.6"/>
    }
  }
}
