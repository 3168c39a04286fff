// A link by which a friend gets the same traveler in the same outfit.
import browser
import icons { Icon }
import ../game
import ../rules/addresses { link_to }

pub view Challenge() {
  var link = ""
  var was_copied: Bool? = none

  action copy_link() {
    skip if running

    @link = link_to(game.deal, window.location.origin + window.location.pathname)
    @was_copied = await Clipboard.write(@link)
  }

  <div class="challenge">
    <button class="link" on.click={copy_link()}>
      <Icon name={icons.link}/>"Challenge a friend"
    </button>
    <span role="status">
      if @was_copied == true { "Link copied." }
    </span>
  </div>
  if @was_copied == false {
    <label>"Send them this link" <input readonly autofocus value={@link}/></label>
  }
}
