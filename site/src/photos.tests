// Taking photos in the turn.
import test_tabs { BrowserTab, css, wait }
import ./helpers/geometry { chosen_windows }
import ./helpers/outfits { ednas_link, milos_link, milos_order }
import ./helpers/reading { clues, heading, photos_on_pass }
import ./helpers/steps { hand_in, open_game, open_milo, photograph, read_pass, wait_for }
import ./rules/packing { pack }

with test_tabs

fn photos_left(tab: BrowserTab) -> Text { tab.texts(css(".photos-left")).join("|") }

test "the introduction says how many photos a go allows, and the turn starts with them all" {
  (traveler, allowed) = each(
    ("milo", "1 photo"),
    ("priya", "1 photo"),
    ("otto", "2 photos"),
    ("zuri", "2 photos"),
    ("edna", "3 photos"),
  )
  tab = open_game("/?traveler={traveler}")
  expect tab.has_text(css(".steps"), "and can take {allowed}.")
  tab.click("Turn around")
  expect photos_left(tab) == "{allowed} left"
}

test "the button takes one photo of a glimpse and none between two, and keeps the focus" {
  set_time_limit(120s)
  tab = open_game("/?traveler=otto&outfit=7")
  tab.click("Turn around")
  tab.press("shift+tab")
  for (title, is_disabled, left) in [
    ("Turning…", true, "2 photos left"),
    ("Glimpse 1 of 6", false, "1 photo left"),
    ("Glimpse 1 of 6", true, "1 photo left"),
    ("Turning…", true, "1 photo left"),
    ("Glimpse 2 of 6", false, "No photos left"),
    ("Glimpse 3 of 6", true, "No photos left"),
  ] {
    wait_for(tab, title)
    expect tab.is_disabled("Take a photo") == is_disabled
    tab.press("enter")
    expect photos_left(tab) == left and tab.is_focused("Take a photo")
  }
}

test "a photo doesn't pause, resume, end or lengthen its glimpse" {
  is_paused = each(false, true)
  tab = open_milo()
  tab.click("Turn around")
  wait_for(tab, "Glimpse 1 of 3")
  wait(2s)
  if is_paused { tab.click("Pause") }
  tab.click("Take a photo")
  expect photos_left(tab) == "No photos left"
  if is_paused { tab.click("Resume") }
  wait(1.5s)
  expect heading(tab) == "Glimpse 1 of 3"
  wait(1s)
  expect heading(tab) == "Turning…"
}

test "a photo costs no stars, the pass counts it, and practice has its own" {
  set_time_limit(120s)
  tab = open_milo()
  photograph(tab, [1])
  hand_in(tab, milos_order)
  expect read_pass(tab) == ["★★★", "0"] and photos_on_pass(tab) == ["Photos", "1"]
  tab.visit(milos_link)
  expect tab.is_visible("Practice")
  tab.click("Turn around")
  expect photos_left(tab) == "1 photo left"
  wait_for(tab, "What comes off first?")
  expect clues(tab).is_empty() and tab.is_visible("Take photos or see a replay to get clues.")
}

test "a reload keeps the photos, and two tabs share them" {
  set_time_limit(120s)
  first = open_game(ednas_link)
  first.click("Turn around")
  wait_for(first, "Glimpse 1 of 7")
  first.click("Take a photo")
  first.reload()
  expect heading(first) == "Glimpse 1 of 7" and photos_left(first) == "2 photos left"
  expect first.is_disabled("Take a photo")

  second = open_game(ednas_link)
  first.click("Resume")
  wait_for(first, "Glimpse 2 of 7")
  first.click("Pause")
  second.click("Take a photo")
  expect photos_left(first) == "1 photo left" and photos_left(second) == "1 photo left"
  expect first.is_disabled("Take a photo")

  first.click("Resume")
  wait_for(first, "Glimpse 3 of 7")
  first.click("Take a photo")
  expect photos_left(first) == "No photos left" and photos_left(second) == "No photos left"
  expect clues(first).is_empty()

  wait_for(first, "What comes off first?")
  expect first.texts(css(".photo small"))
    == ["at the neckline", "at the right cuff", "at the back hem"]
  expect clues(second) == clues(first)
}

test "a photo is saved again if another tab's save wipes it out" {
  tab = open_milo()
  tab.click("Turn around")
  wait_for(tab, "Glimpse 1 of 3")
  tab.click("Pause")
  without_photo = tab.stored(:local, "outfit/milo-1")
  tab.click("Take a photo")
  tab.store(:local, "outfit/milo-1", without_photo)
  tab.reload()
  expect photos_left(tab) == "No photos left"
}

test "the turn's three buttons share a row, and the pass has room for its photos, in any window" {
  set_time_limit(240s)
  tab = open_game(ednas_link)
  tab.click("Turn around")
  wait_for(tab, "Glimpse 1 of 7")
  tab.click("Pause")
  for (width, height) in chosen_windows {
    tab.resize(width, height)
    expect tab.bounding_box("Take a photo").y == tab.bounding_box("Got it").y
    expect not tab.overflows_horizontally(css(".turn-heading"))
  }

  tab.click("Resume")
  wait_for(tab, "What comes off first?")
  hand_in(tab, pack(:edna, 7).outfit.hidden)
  wait_for(tab, "Cleared to board!")
  for (width, height) in chosen_windows {
    tab.resize(width, height)
    expect not tab.overflows_horizontally(css(".pass dl"))
  }
}
