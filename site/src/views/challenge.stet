// A link by which a friend gets the same traveler in the same outfit.
import browser
import icons { Icon }
import ../game

pub view Challenge() {
  var link = ""
  var was_copied: Bool? = none

  action copy_link() {
    skip if running

    page_address = window.location.origin + window.location.pathname
    @link = "{page_address}?traveler={game.traveler.name}&outfit={game.deal.seed}"
    @was_copied = await Clipboard.write(@link)
  }

  <div class="challenge">
    <button class="link" on.click={copy_link()}>
      <Icon name={icons.link}/>"Challenge a friend"
    </button>
    <span role="status">
      if @was_copied == true { "Link copied." }
    </span>
  </div>
  if @was_copied == false {
    <label>"Send them this link" <input readonly autofocus value={@link}/></label>
  }
}
