// The sign that a sheet goes on below. It comes last in the sheet, and sticks to the bottom edge
// until the end is in sight, where it slides under its cover.
import icons { Icon }

pub view More() {
  <span class="more" aria-hidden="true">"More below"<Icon name={icons.chevron_down}/></span>
  <span class="more-cover"></span>
}
