// The picture of the gate, as the camera sees it.
import math { pi }
import ../art/bubble { Bubble }
import ../art/camera
import ../art/figure { Figure }
import ../art/gate { Gate }
import ../art/head { Coloring, Mood }
import ../art/knot { Knot }
import ../art/labels { Labels, ReplayBadge, Vignette }
import ../art/shape { Shape }
import ../art/suitcase { Suitcase, Tossed, tugging }
import ../game
import ../rules/garments { Garment }
import ./words { remark }

pub view Stage() {
  var prefers_stillness = false

  // The preference can change at any time, so it's read as each movement begins.
  task read_preference {
    restart on game.round

    @prefers_stillness = Window.matches_media("(prefers-reduced-motion: reduce)")
  }

  // Someone who prefers stillness gets a cut in place of each movement.
  live progress = if @prefers_stillness { game.progress.round() } else { game.progress }
  live shot = camera.shot(game.round, @progress)
  live dressed = Shape { layers: game.round.outfit.hidden.size, angle: @shot.angle }

  <svg
    id="stage"
    class="art"
    viewBox="-300 -550 600 600"
    role="img"
    aria-label="{game.traveler.first_name} at the gate"
  >
    <g transform={@shot.placement().transform()}>
      <Gate city={game.traveler.city} is_fee_waived={game.round.phase == :boarded}/>
      <Coloring traveler={game.traveler}>
        match game.round.phase {
          :ready | :turning | :showing | :rewinding | :replay => <Untucked shape={@dressed}/>
          :arranging => <Tidy worn={game.round.worn()} reach={0.0} mood={:innocent}/>
          :undressing => <Shedding progress={@progress}/>
          :tangled => <Tangled/>
          :boarded => <g class="cheering"><Tidy worn={[]} reach={0.85} mood={:delighted}/></g>
        }
      </Coloring>
    </g>
    if remark(game.round, game.tangles, game.traveler) is some(words) {
      <Bubble words={words} key={words}/>
    }
    if @shot.closeness > 0.0 { <Vignette strength={@shot.closeness}/> }
    if game.round.close_up() is some(glimpse) {
      <Labels
        glimpse={glimpse}
        tangle={game.round.tangle()}
        patch={@dressed.place(glimpse.spot)}
        camera={@shot.placement()}
      />
    }
    if game.round.phase is :rewinding | :replay { <ReplayBadge/> }
  </svg>
}

// The traveler as they arrived, with everything on and the layers peeking out.
view Untucked(shape: Shape) {
  live outfit = game.round.outfit

  <Suitcase packed={[]}/>
  <Figure
    traveler={game.traveler}
    worn={@outfit.hidden}
    untucked={@outfit.glimpses}
    shape={shape}
    mood={:innocent}
  />
}

// The traveler with everything tucked in, so that the player has to go by memory.
view Tidy(worn: [Garment], reach: F64, mood: Mood) {
  live shape = Shape { layers: worn.size, reach }

  <Suitcase packed={game.round.answer[..game.round.removed]}/>
  <Figure traveler={game.traveler} worn={worn} untucked={[]} shape={@shape} mood={mood}/>
}

view Tangled() {
  tangle = game.round.tangle() else return

  <Suitcase packed={game.round.answer[..game.round.removed]}/>
  <Knot tangle={tangle} worn={game.round.worn()}/>
}

view Shedding(progress: F64) {
  garment = game.round.answer.get(game.round.removed) else return
  flight = (progress - tugging) / (1.0 - tugging)
  worn = game.round.worn().filter(other => other != garment or flight < 0.0)

  <Tidy
    worn={worn}
    reach={(progress * pi).sin()}
    mood={if flight < 0.0 { :straining } else { :delighted }}
  />
  if flight >= 0.0 {
    <g class="flying"><Tossed garment={garment} height={game.round.removed} flight={flight}/></g>
  }
}
