/* What all the drawings share. They're inked like a cartoon. */
.art { --ink: #262238; stroke: var(--ink); stroke-width: 2.4; stroke-linejoin: round; stroke-linecap: round }
.art text { stroke: none; text-anchor: middle; font-weight: 800 }
.art .line { fill: none }

/* Patterns stop working if their <svg> has `display: none`. */
.fabrics { position: absolute; width: 0; height: 0 }

.swatch { display: inline-flex; align-items: center; gap: 0.6rem; font-weight: 600 }
.swatch svg { width: var(--swatch, 2.25rem); height: var(--swatch, 2.25rem); flex: none }

.skin { fill: var(--skin) }
.hair { fill: var(--hair) }
.blush { stroke: #f0605a; stroke-width: 13; opacity: 0.35 }
.pupils { stroke-width: 6.5 }
.shading { stroke: none; pointer-events: none }
.peek { stroke-width: 1.8 }
.cast-shadow { fill: none; stroke-width: 9; stroke-linecap: butt; opacity: 0.3 }
.glow { fill: none }
.kicking { transform-origin: 23px -140px; rotate: -58deg }
.dangling { rotate: -44deg }
.flailing { transform-origin: 0 -360px }

.backdrop { stroke: none }
.sky { fill: #c4e6f5 }
.clouds { stroke: #fff; stroke-width: 32 }
.tarmac { fill: #aec3cf }
.wall { fill: #f7e9d2 }
.frames { stroke: #fffaf0; stroke-width: 12 }
.floor { fill: #dcc7a8 }

@media (prefers-color-scheme: dark) {
  .sky { fill: #47569a }
  .clouds { stroke: #6572b3 }
  .tarmac { fill: #39426f }
  .wall { fill: #7a6f96 }
  .frames { stroke: #9c93b8 }
  .floor { fill: #8b7b90 }
}

@media (prefers-reduced-motion: no-preference) {
  .shifty { animation: shifty 4s infinite }
  .knot { animation: stagger 1.3s ease-in-out infinite alternate, hop 0.22s ease-out infinite alternate }
  .kicking, .dangling { animation: kick 0.3s ease-in-out infinite alternate }
  .flailing { animation: stagger 0.18s infinite alternate }
  .glow, .sweat { animation: throb 0.6s infinite alternate }
  .bubble { animation: pop 0.35s ease-out }
  .cheering .figure { animation: hop 0.3s ease-out 10 alternate }
}

@keyframes pop { from { scale: 0 } 70% { scale: 1.08 } }
@keyframes stagger { from { rotate: -8deg } to { rotate: 6deg } }
@keyframes kick { to { rotate: -12deg } }
@keyframes throb { to { opacity: 0.45 } }
@keyframes hop { to { translate: 0 -26px } }

@keyframes shifty {
  0%, 35%, 100% { translate: 0 }
  40%, 65% { translate: 3.5px }
  70%, 95% { translate: -3.5px }
}

.label { fill: #fffaf0; pointer-events: none }
.label text, .bubble text { fill: var(--ink); font-weight: 700 }
.label text { text-anchor: start }
.bubble text { font-size: 18px }
.overlooked .label rect { stroke: #ff3b2f; stroke-width: 5 }
.art .over { fill: white; stroke: var(--ink); stroke-width: 6; paint-order: stroke; font-style: italic }
