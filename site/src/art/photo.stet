// A glimpse's close-up, drawn from that glimpse alone. On the stage, others peek out at its edges.
import ../rules/glimpses { Glimpse }
import ../rules/travelers { Traveler }
import ./camera { close_on }
import ./figure { Figure }
import ./gate { Gate }
import ./head { Coloring }
import ./labels { Labels, Vignette }
import ./shape { Shape }

pub view Photo(traveler: Traveler, glimpse: Glimpse, description: Str) {
  shot = close_on(glimpse.spot, traveler.layers) else panic("every spot has a close-up")
  shape = Shape { layers: traveler.layers, angle: shot.angle }

  <svg id="photo" class="art" viewBox="-300 -550 600 600" role="img" aria-label={description}>
    <g transform={shot.placement().transform()}>
      <Gate city={traveler.city} is_fee_waived={false}/>
      <Coloring traveler={traveler}>
        <Figure
          traveler={traveler}
          worn={glimpse.layers}
          untucked={[copy glimpse]}
          shape={shape}
          mood={:innocent}
        />
      </Coloring>
    </g>
    <Vignette strength={1.0}/>
    <Labels
      glimpse={glimpse}
      tangle={none}
      patch={shape.place(glimpse.spot)}
      camera={shot.placement()}
    />
  </svg>
}
