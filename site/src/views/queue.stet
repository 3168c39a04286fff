// The travelers to choose from, with the best result for each.
import ../art/head { Portrait }
import ../game
import ../rules/travelers { Traveler }
import ./badges { Stars }

pub view Queue() {
  <div class="queue" role="group" aria-label="Travelers">
    for traveler in Traveler.all {
      stars = game.scores.best(traveler)
      <button
        class="plain"
        aria-label="{traveler.first_name}, {traveler.layers} layers, {stars} of 3 stars"
        aria-pressed={traveler == game.traveler}
        on.click={game.call_up(traveler)}
      >
        <Portrait traveler={traveler} mood={if stars > 0 { :delighted } else { :innocent }}/>
        <span><b>{traveler.layers}</b>" layers"</span>
        <Stars count={stars}/>
      </button>
    }
  </div>
}
