// The picture of the gate, as the camera sees it.
import ../art/camera
import ../art/figure { Figure }
import ../art/gate { Gate }
import ../art/head { Coloring }
import ../art/labels { Labels, Vignette }
import ../art/shape { Shape }
import ../game

pub view Stage() {
  var prefers_stillness = Window.matches_media("(prefers-reduced-motion: reduce)")

  // Someone who prefers stillness gets a cut in place of each movement.
  live progress = if @prefers_stillness { game.progress.round() } else { game.progress }
  live shot = camera.shot(game.round, @progress)
  live worn = game.round.worn()
  live shape = Shape { layers: @worn.size, angle: @shot.angle }
  live untucked = game.round.outfit.glimpses.filter(_ => game.round.phase.is_watching())

  <svg
    id="stage"
    class="art"
    viewBox="-300 -550 600 600"
    role="img"
    aria-label="{game.traveler.first_name} at the gate, in {@worn.size.with_noun("layer", "layers")}"
  >
    <g transform={@shot.placement().transform()}>
      <Gate city={game.traveler.city}/>
      <Coloring traveler={game.traveler}>
        <Figure
          traveler={game.traveler}
          worn={@worn}
          untucked={@untucked}
          shape={@shape}
          mood={:innocent}
        />
      </Coloring>
    </g>
    if @shot.closeness > 0.0 { <Vignette strength={@shot.closeness}/> }
    if game.round.close_up() is some(glimpse) {
      <Labels glimpse={glimpse} patch={@shape.place(glimpse.spot)} camera={@shot.placement()}/>
    }
  </svg>
}
