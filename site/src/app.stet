import ./art/fabrics { Fabrics }
import ./art/figure { Figure }
import ./art/flat { Swatch }
import ./art/gate { Gate }
import ./art/head { Coloring }
import ./art/shape { Shape }
import ./rules/garments { Garment }

view Page() {
  <main>
    <Fabrics/>
    <h1>"Eleven Layers at the Gate"</h1>
    <svg
      class="art"
      viewBox="-400 -550 800 600"
      width="800"
      role="img"
      aria-label="Edna at the gate"
    >
      <Gate city="Honolulu"/>
      <Coloring traveler={:edna}>
        <Figure traveler={:edna} worn={[:parka]} shape={Shape { layers: 11 }} mood={:innocent}/>
      </Coloring>
    </svg>
    for garment in Garment.all { <Swatch garment={garment}/> }
  </main>
}
