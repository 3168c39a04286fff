// The panel before and during the turn.
import icons { Icon }
import ../game
import ./badges { Practice }
import ./words { describe }

pub view Introduction() {
  live name = game.traveler.first_name

  // There's nothing in it to focus, so it takes the focus itself, for the keys to scroll it.
  <div class="sheet" key={game.traveler} tabindex="0" role="region" aria-label="How to play">
    <h2>"{@name} is wearing the whole suitcase."</h2>
    if game.is_link_damaged {
      <p class="link-note" role="alert">"That link didn't work, so this is another outfit."</p>
    }
    if game.is_practice {
      <p class="practice-note"><Practice/>" Only a first go earns stars."</p>
    }
    <p class="lead">
      "That's {game.traveler.layers} layers, all to dodge the bag fee. "
      "Get them all off, and the agent will waive it."
    </p>
    <ol class="steps">
      <li>
        <strong>"Watch"</strong>
        "{@name} turns around once. You get {game.traveler.glimpses} glimpses of what lies over what, "
        "and can take {game.traveler.photos.with_noun("photo", "photos")}."
      </li>
      <li>
        <strong>"Arrange"</strong>
        "From memory and clues, sort the garments from outermost to innermost."
      </li>
      <li>
        <strong>"Undress"</strong>
        "Any order that fits what you saw will do. Any other ends in a knot."
      </li>
    </ol>
  </div>
  <footer class.practice-buttons={game.is_practice}>
    if game.can_skip_turn {
      <button on.click={game.play(:skip_turn)}>"Skip to the list"</button>
    } else if game.is_practice {
      <small class="muted">"Watch it all once, and you can skip next time."</small>
    }
    <button class="primary" autofocus on.click={game.play(:start_turn)}>
      <Icon name={icons.rotate_cw}/>"Turn around"
    </button>
  </footer>
}

pub view Watching() {
  live seen = game.round.seen.size
  live total = game.round.outfit.glimpses.size
  live close_up = game.round.close_up()

  <div class="sheet">
    <div class="turn-heading">
      <h2>
        if @close_up is not none {
          "Glimpse {@seen} of {@total}"
        } else if game.is_paused {
          "Paused"
        } else {
          "Turning…"
        }
      </h2>
      <p class="photos-left" role="status">
        <Icon name={icons.camera}/>
        if game.photos_left == 0 {
          "No photos left"
        } else {
          "{game.photos_left.with_noun("photo", "photos")} left"
        }
      </p>
    </div>
    <div class="meters" aria-hidden="true">
      for number in 1..=@total {
        is_current = number == @seen and @close_up is not none
        filled = if is_current { game.progress } else if number <= @seen { 1.0 } else { 0.0 }
        <span><i style.width="{100.0 * filled}%"></i></span>
      }
    </div>
    <p class="caption" role="status">
      if @close_up is some(glimpse) { {describe(glimpse)} }
    </p>
  </div>
  <footer class="turn-buttons">
    <p class="muted">"Pause for as long as you like, but there's no going back."</p>
    // A button that was `disabled` would lose the focus between one glimpse and the next.
    <button aria-disabled={not game.can_take_photo} on.click={game.take_photo()}>
      "Take a photo"
    </button>
    <button autofocus on.click={game.toggle_pause()}>
      if game.is_paused {
        <Icon name={icons.play}/>"Resume"
      } else {
        <Icon name={icons.pause}/>"Pause"
      }
    </button>
    <button
      class="primary"
      aria-disabled={not game.can_end_glimpse}
      on.click={game.play(:carry_on)}
    >
      "Got it"<Icon name={icons.arrow_right}/>
    </button>
  </footer>
}
