// The signs of what a go is worth, which several screens show.

pub view Practice() { <b class="practice">"Practice"</b> }

pub view Stars(count: Int) {
  <span class="stars" role="img" aria-label="{count} of 3 stars">
    for star in 1..=3 {
      if star <= count { "★" } else { "☆" }
    }
  </span>
}
