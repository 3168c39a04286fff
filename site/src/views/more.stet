// A sheet that says when it goes on below. The sign has a strip of its own under the sheet, where
// it can hide nothing.
import browser
import icons { Icon }

pub view LongSheet(children: view(), ...div) {
  var has_more = false

  fn watch(end: HTMLElement) {
    IntersectionObserver(changes => {
      for change in changes { @has_more = not change.is_intersecting }
    }).observe(end)
  }

  <div class="sheet" ...>
    children()
    <span class="sheet-end" on.mount={watch(element)}></span>
  </div>
  <div class="more" aria-hidden="true">
    if @has_more { <span>"More below"<Icon name={icons.chevron_down}/></span> }
  </div>
}
