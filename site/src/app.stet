import ./art/fabrics { Fabrics }
import ./art/figure { Figure }
import ./art/head { Coloring }
import ./art/shape { Shape }
import ./rules/packing { pack }
import ./rules/travelers { Traveler }

view Page() {
  <main>
    <Fabrics/>
    for angle in [0, 30, 90, 180] {
      for traveler in Traveler.all {
        outfit = pack(traveler, 1).outfit
        <svg
          class="art"
          id="pose-{traveler.name}-{angle}"
          viewBox="-270 -490 540 500"
          width="250"
          role="img"
          aria-label={traveler.first_name}
        >
          <Coloring traveler={traveler}>
            <Figure
              traveler={traveler}
              worn={outfit.hidden}
              untucked={outfit.glimpses}
              shape={Shape { layers: traveler.layers, angle: F64(angle) }}
              mood={:innocent}
            />
          </Coloring>
        </svg>
      }
    }
  </main>
}
