// On a small screen the panel has to be scrolled, and these see that nothing gets lost in it.
import test_tabs { BrowserTab, becomes_true, css, wait }
import ./helpers/geometry { chosen_windows, expect_readable, is_within, window_box, windows }
import ./helpers/outfits { ednas_link, ednas_mistake, milos_order }
import ./helpers/reading { fill, rack }
import ./helpers/steps {
  arrange, board, hand_in, open_game, open_milo, wait_for, wait_for_replay, watch_the_turn,
}
import ./rules/garments { Garment }
import ./rules/packing { pack }

with test_tabs

test "the ninth of Edna's rows isn't hidden by the button when Tab gets there" {
  set_time_limit(120s)
  tab = open_game("/?traveler=edna&outfit=15")
  tab.resize(360, 640)
  watch_the_turn(tab)
  for _ in 0..9 { tab.press("tab") }
  expect tab.is_focused("Move Flowery shirt")
  expect not tab.bounding_box(css(":focus")).overlaps(tab.bounding_box(css("footer")))
}

test "a row that's dragged to the last place in sight scrolls the list to its end" {
  set_time_limit(120s)
  tab = open_game("/?traveler=edna&outfit=15")
  tab.resize(360, 640)
  watch_the_turn(tab)
  tab.set_frame_rate(30)
  tab.point_at(css(".rack li:first-child"), 100.0, 20.0)
  tab.pointer_down()
  tab.point_at(css(".panel"), 100.0, 200.0)
  tab.point_at(css("footer"), 100.0, -3.0)
  wait(3s)
  tab.pointer_up()
  expect rack(tab).last() == "Striped sweater"
}

test "the next traveler is introduced from the top, though the pass was scrolled" {
  set_time_limit(120s)
  tab = open_milo()
  tab.resize(320, 568)
  board(tab, milos_order)
  tab.scroll_by(css(".panel"), 0.0, 500.0)
  tab.click("Next: 5 layers")
  expect tab.bounding_box(css("h2")).y >= tab.bounding_box(css(".panel")).y
}

// Looks over a screen that has just opened, and leaves it scrolled to its end.
fn tour(tab: BrowserTab) {
  expect_readable(tab, "h2")
  for key in ["tab", "shift+tab"] {
    for _ in 0..tab.count(css(".panel button")) {
      tab.press(key)
      if tab.count(css(".panel :focus:not(footer *)")) > 0 { expect_readable(tab, ":focus") }
    }
  }

  tab.scroll_by(css(".panel"), 0.0, 1000.0)
}

test "every screen opens at its heading, and keeps the focus in sight" {
  set_time_limit(180s)
  (width, height) = each((320, 568), (568, 320), (1366, 650))
  hidden = pack(:edna, 15).outfit.hidden
  tab = open_game("/?traveler=edna&outfit=15")
  tab.resize(width, height)
  tour(tab)
  tab.click("Turn around")
  tour(tab)
  wait_for(tab, "What comes off first?")
  tour(tab)
  hand_in(tab, [hidden[1], hidden[0]].list() + hidden[2..])
  tour(tab)
  wait_for_replay(tab)
  tour(tab)
  tab.click("Fix my order")
  arrange(tab, hidden)
  tab.scroll_by(css(".panel"), 0.0, 1000.0)
  tab.click("Undress in this order")
  tour(tab)
  wait_for(tab, "Cleared to board!")
  tour(tab)
  tab.click("New outfit")
  tour(tab)
  tab.click("Milo, 4 layers, 0 of 3 stars")
  tour(tab)
}

fn row(garment: Garment) -> Text { ".rack > li:has([fill='{fill(garment)}'])" }

test "the shawl is in sight once it's been tapped into a place near the end" {
  set_time_limit(120s)
  tab = open_game(ednas_link)
  tab.resize(360, 640)
  watch_the_turn(tab)
  tab.tap("Move Leopard shawl")
  tab.scroll_by(css(".rack"), 0.0, 1000.0)
  tab.tap(css(".rack > li:last-child"))
  wait(1s)
  expect rack(tab)[9..].has("Leopard shawl")
  expect_readable(tab, row(:shawl))
}

type Means = taps | clicks | keys | drag

fn nth_row(at: Int) -> Text { css(".rack > li:nth-child({at + 1})") }

// Takes the row at one end of Edna's list to the other end, or near it.
fn place(tab: BrowserTab, means: Means, from: Int, to: Int) {
  (handle, way) = (css(".rack > li:nth-child({from + 1}) button"), F64(to - from).clamp(-1.0, 1.0))
  tab.scroll_by(css(".sheet"), 0.0, -1000.0 * way)
  match means {
    :taps | :clicks => {
      if means == :taps { tab.tap(handle) } else { tab.click(handle) }
      tab.scroll_by(css(".sheet"), 0.0, 1000.0 * way)
      if means == :taps { tab.tap(nth_row(to)) } else { tab.click(nth_row(to)) }
    }
    :keys => {
      tab.press_in(handle, "space")
      for _ in 0..(to - from).abs() {
        tab.press(if from < to { "down" } else { "up" })
      }

      tab.press("space")
    }
    :drag => {
      tab.point_at(nth_row(from), 100.0, 20.0)
      tab.pointer_down()
      tab.point_at(css(".sheet"), 100.0, 100.0)
      edge = if from < to { tab.bounding_box(css(".sheet")).height - 2.0 } else { 2.0 }
      tab.point_at(css(".sheet"), 100.0, edge)
      wait(500ms)
      tab.pointer_up()
    }
  }
}

test "a row that's just been placed is in sight, however it got there" {
  set_time_limit(180s)
  (width, height) = each((360, 640), (568, 320))
  means = each(Means.all)
  tab = open_game(ednas_link)
  tab.resize(width, height)
  watch_the_turn(tab)
  tab.set_frame_rate(30)
  for (from, to) in [(0, 10), (10, 0), (1, 9), (9, 1)] {
    label = rack(tab)[from]
    garment = Garment.all.first_where(it => it.label == label) else panic("{label} isn't a garment")
    place(tab, means, from, to)
    wait(1s)
    expect rack(tab)[from] != label
    expect_readable(tab, row(garment))
  }
}

fn expect_listed_in_sight(tab: BrowserTab, garment: Garment) {
  expect_readable(tab, row(garment))
  expect is_within(tab.bounding_box(css(row(garment))), tab.bounding_box(css(".rack")))
}

test "the blouse's row is in sight when Edna tangles on it at step 6" {
  set_time_limit(120s)
  tab = open_game(ednas_link)
  tab.resize(360, 640)
  watch_the_turn(tab)
  hand_in(tab, ednas_mistake)
  for step in 0..5 {
    expect becomes_true(2s, () => tab.is_visible("{step} of 11 off"))
    expect_listed_in_sight(tab, ednas_mistake[step])
  }

  wait_for(tab, "Tangled at step 6!")
  expect_listed_in_sight(tab, :blouse)
}

// This tangles as late as Edna can, so the checklist has as far to go as it ever does.
test "the heading and the row being pulled stay in sight at every step, and in any window" {
  set_time_limit(180s)
  (width, height) = each((320, 552), (568, 320), (1366, 650))
  hidden = pack(:edna, 7).outfit.hidden
  order = hidden[..9].list() + [Garment.sweater, :vest]
  tab = open_game(ednas_link)
  tab.resize(width, height)
  watch_the_turn(tab)
  hand_in(tab, order)
  for step in 0..9 {
    expect becomes_true(2s, () => tab.is_visible("{step} of 11 off"))
    if step == 7 { tab.reload() }
    expect_readable(tab, "h2")
    expect_listed_in_sight(tab, order[step])
  }

  wait_for(tab, "Tangled at step 10!")
  for (wide, tall) in [(width, height)].list() + chosen_windows {
    tab.resize(wide, tall)
    expect_readable(tab, "h2")
    expect_readable(tab, ".lead")
    expect_listed_in_sight(tab, :sweater)
  }
}

test "a newcomer with a small phone can read all three steps" {
  tab = open_game(ednas_link)
  tab.resize(360, 640)
  for step in 1..=3 { expect_readable(tab, ".steps li:nth-child({step})") }
}

test "the whole introduction is in sight in any window, with the traveler beside it" {
  set_time_limit(480s)

  // Priya's is the longest name, and practice adds a line, and a button or a hint. A damaged link
  // adds another.
  (traveler, is_practice, can_skip_turn, damage) = each(
    ("edna", false, false, ""),
    ("priya", true, false, ""),
    ("priya", true, true, ""),
    ("edna", false, false, "&playing=."),
    ("priya", true, false, "&playing=."),
  )
  tab = open_game("/?traveler={traveler}&outfit=7{damage}")
  if is_practice {
    tab.store(
      :local,
      "outfit/{traveler}-7",
      `{"goes_ended":1,"tangles":0,"is_turn_seen":` + "{can_skip_turn}" + `}`,
    )
  }

  expect tab.is_visible("Practice") == is_practice
    and tab.is_visible("Skip to the list") == can_skip_turn
    and tab.is_visible(css(".link-note")) == (damage != "")
  for (width, height) in windows {
    tab.resize(width, height)
    window = window_box(width, height)
    expect is_within(tab.bounding_box(css(".panel")), window)
    expect_readable(tab, "h2")
    expect_readable(tab, ".steps")
    (panel, footer) = (tab.bounding_box(css(".panel")), tab.bounding_boxes(css("footer > *")))
    expect footer.all(part => is_within(part, panel))
    expect if footer is [left, right] { left.x + left.width <= right.x } else { not is_practice }
    stage = tab.bounding_box(css("#stage"))
    expect min(stage.width, stage.height) >= min(window.width, window.height) / 4.0
  }
}

// A screen whose `last` part is out of sight says so, until it's been scrolled to its end. The sign
// is clear of the sheet and the buttons, so it can hide no words.
fn expect_sign_of_more(tab: BrowserTab, last: Str) {
  for (width, height) in chosen_windows {
    tab.resize(width, height)
    tab.scroll_by(css(".sheet"), 0.0, -1000.0)
    sheet = tab.bounding_box(css(".sheet"))
    if not tab.bounding_box(css(last)).overlaps(sheet) {
      expect becomes_true(1s, () => tab.is_visible("More below"))
      sign = tab.bounding_box(css(".more span"))
      expect is_within(sign, tab.bounding_box(css(".panel"))) and not sign.overlaps(sheet)
      expect tab.bounding_boxes(css("footer button")).all(button => not sign.overlaps(button))
    }

    tab.scroll_by(css(".sheet"), 0.0, 1000.0)
    expect becomes_true(1s, () => not tab.is_visible("More below"))
  }
}

test "the list and the pass, which can be too long to fit, make it plain that there's more" {
  set_time_limit(240s)
  tab = open_game(ednas_link)
  watch_the_turn(tab)
  expect_sign_of_more(tab, ".end-mark:last-of-type")
  hand_in(tab, pack(:edna, 7).outfit.hidden)
  wait_for(tab, "Cleared to board!")
  tab.resize(360, 640)
  expect is_within(tab.bounding_box(css(".pass + p")), tab.bounding_box(css(".sheet")))
  expect_sign_of_more(tab, ".challenge")
}
