// The departure gate. It's wider than any window, and the traveler stands at the origin.

pub view Gate(city: Str, is_fee_waived: Bool) {
  <g class="backdrop">
    <Runway/>
    <path class="wall" d="M-900-1200H900V-474H-900zM-900-150H900V-60H-900z"/>
    <path
      class="frames"
      d="M-900-474H900M-900-150H900M-450-474v324M-150-474v324M150-474v324M450-474v324"
    />
    <path class="floor" d="M-900-70H900V700H-900z"/>
    <ellipse rx="120" ry="16" fill="#1c1740" opacity="0.16"/>
  </g>
  <Sign city={city}/>
  <Desk is_fee_waived={is_fee_waived}/>
}

view Runway() {
  <path class="sky" d="M-900-480H900V-140H-900z"/>
  <path class="clouds" d="M-400-340h90M-375-358h40M190-420h110M220-440h44M520-350h80M-640-410h90"/>
  <path class="tarmac" d="M-900-190H900V-140H-900z"/>
  <g transform="translate(-254 -212) scale(0.76)">
    <path d="M-112-12l-16-52h22l44 50z" fill="#e8604c"/>
    <path d="M-120-18H70q40 4 48 28q-2 12-30 12H-70q-34-8-50-40z" fill="#fdfdff"/>
    <path d="M-56-2H66" stroke="#6d8fb5" stroke-width="7" stroke-dasharray="0 15"/>
    <path d="M86-8h10l10 10h-20zM-30 10h56l-50 22h-20z" fill="#9db4cf"/>
    <path d="M-4 30v1M76 28v3" stroke="#59627c" stroke-width="12"/>
  </g>
}

view Sign(city: Str) {
  <g transform="translate(-196 -452)">
    <path d="M-56-750V-30M56-750V-30"/>
    <rect x="-84" y="-36" width="168" height="72" rx="9" fill="#262a4a"/>
    <text y="-4" font-size="27" fill="#ffd22e">"GATE 11"</text>
    <text y="22" font-size="17" fill="white">{city.upper_ascii()}</text>
  </g>
}

view Desk(is_fee_waived: Bool) {
  <g class="desk" transform="translate(284 -52) scale(0.85)">
    <path d="M-44-120q0-76 44-76t44 76z" fill="#33407a"/>
    <path d="M-14-194h28l-14 30z" fill="#e8604c"/>
    <circle cy="-222" r="31" fill="#dca47a"/>
    <path d="M-32-236l6-26h52l6 26z" fill="#33407a"/>
    <path class="line" d="M-22-224h14M2-224h14M-12-206q7 {if is_fee_waived { 9 } else { 0 }} 15 0"/>
    <path class="pupils" d="M-18-221v.1M6-221v.1"/>
    <rect x="-70" y="-126" width="140" height="126" fill="#fffaf0"/>
    <rect x="-80" y="-138" width="160" height="16" rx="5" fill="#e8604c"/>
    <text y="-88" font-size="17" fill="#262a4a">"BAG FEE"</text>
    if is_fee_waived {
      <text y="-52" font-size="28" fill="#1e7d4d">"WAIVED"</text>
      <text y="-22" font-size="12" fill="#59627c">"Just this once"</text>
    } else {
      <text y="-48" font-size="40" fill="#cf402d">"$40"</text>
      <text y="-22" font-size="12" fill="#59627c">"Worn items fly free"</text>
    }
  </g>
}
