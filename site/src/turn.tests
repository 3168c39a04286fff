// The turn: its glimpses, its buttons and its camera.
import test_tabs { BrowserTab, becomes_true, css, open_blank_tab, wait }
import ./helpers/reading { fill, heading, labels }
import ./helpers/steps { open_milo, wait_for }
import ./rules/garments { Garment }

with test_tabs

test "the turn shows each glimpse, and then everything is tucked away" {
  tab = open_milo()
  tab.click("Turn around")
  wait_for(tab, "Glimpse 1 of 3")
  expect labels(tab) == ["Dotted blouse", "Starry pajama top", "Yellow raincoat"]
  expect tab.is_visible(
    "At the right cuff: the dotted blouse over the starry pajama top over the yellow raincoat."
  )
  wait_for(tab, "Glimpse 2 of 3")
  expect labels(tab) == ["Dotted blouse", "Starry pajama top", "Checkered vest"]
  wait_for(tab, "Glimpse 3 of 3")
  expect labels(tab) == ["Dotted blouse", "Checkered vest", "Yellow raincoat"]
  expect tab.count(css(".peek")) == 3
  wait_for(tab, "What comes off first?")
  expect labels(tab).is_empty() and tab.count(css(".peek")) == 0
  expect not tab.is_visible("Turn around")
}

test "a glimpse is painted from the inside out, and only on the near side" {
  tab = open_milo()
  expect tab.count(css("[data-spot=seam]")) == 0
  tab.click("Turn around")
  wait_for(tab, "Glimpse 3 of 3")
  for at, garment in [Garment.raincoat, :vest, :blouse] {
    band = css("[data-spot=seam] > :nth-child({at + 1})")
    expect tab.attribute(band, "fill") == fill(garment)
  }
}

test "a glimpse waits while the game is paused or the tab is hidden" {
  tab = open_milo()
  tab.click("Turn around")
  wait_for(tab, "Glimpse 1 of 3")
  tab.click("Pause")
  wait(1m)
  tab.click("Resume")
  wait(1s)
  tab.hide()
  wait(1m)
  tab.show()
  wait(1s)
  expect heading(tab) == "Glimpse 1 of 3"
  wait_for(tab, "Glimpse 2 of 3")
}

test "a pause between two glimpses shows neither, and the turn goes on to the next" {
  tab = open_milo()
  tab.click("Turn around")
  wait_for(tab, "Glimpse 1 of 3")
  wait_for(tab, "Turning…")
  tab.click("Pause")
  wait(1m)
  expect heading(tab) == "Paused" and labels(tab).is_empty()
  expect tab.is_disabled("Take a photo") and tab.is_disabled("Got it")
  tab.click("Resume")
  expect heading(tab) == "Turning…"
  expect becomes_true(2s, () => heading(tab) != "Turning…")
  expect heading(tab) == "Glimpse 2 of 3"
}

test "a glimpse can be ended early, but not before there's been time to see it" {
  tab = open_milo()
  tab.click("Turn around")
  tab.press_in("Got it", "enter")
  expect heading(tab) == "Turning…"
  wait_for(tab, "Glimpse 1 of 3")
  tab.press("enter")
  expect heading(tab) == "Glimpse 1 of 3"
  wait(1.2s)
  tab.press("enter")
  expect heading(tab) == "Turning…"
}

test "a glimpse that's paused at once can be ended when it's been studied" {
  tab = open_milo()
  tab.click("Turn around")
  wait_for(tab, "Glimpse 1 of 3")
  tab.click("Pause")
  wait(30s)
  tab.press_in("Got it", "enter")
  expect heading(tab) == "Turning…"
}

// How many different places the camera is in over the next three seconds.
fn count_shots(tab: BrowserTab) -> Int {
  var shots = Set<Text>()
  for _ in 0..12 {
    _ = shots.add(tab.attribute(css("#stage > g:first-child"), "transform") else "")
    wait(250ms)
  }

  shots.size
}

test "with reduced motion, the camera cuts to a glimpse" {
  tab = open_blank_tab()
  tab.set_reduced_motion(true)
  tab.visit("/")
  tab.set_frame_rate(4)
  tab.click("Turn around")
  expect count_shots(tab) == 2 and heading(tab) == "Glimpse 1 of 3"
}

test "reduced motion can be turned on while the page is open" {
  tab = open_milo()
  tab.set_reduced_motion(true)
  tab.click("Turn around")
  expect count_shots(tab) == 2
}

test "each move of the camera follows the latest choice about motion" {
  set_time_limit(120s)
  tab = open_milo()
  for button in ["Turn around", "Got it"] {
    is_reduced = each(false, true)
    tab.set_reduced_motion(is_reduced)
    wait(1s)
    tab.click(button)
    expect (count_shots(tab) == 2) == is_reduced
  }
}
