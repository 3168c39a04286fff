// The clues that are kept beside the list.
import test_tabs { css }
import ./helpers/geometry { chosen_windows, is_within, window_box }
import ./helpers/outfits { ednas_link, ednas_mistake, milos_mistake, milos_order }
import ./helpers/reading { cloths, clues, photos_on_pass, rack }
import ./helpers/steps {
  hand_in, open_game, open_milo, photograph, read_pass, tangle_and_return, wait_for_replay,
  watch_the_turn,
}

with test_tabs

const cuff_photo =
  "Photo of glimpse 1 at the right cuff Dotted blouse over Starry pajama top over Yellow raincoat"

const seam_replay = "Replay of glimpse 3 at the split seam Checkered vest over Yellow raincoat"
const hem_replay = "Replay of glimpse 2 at the back hem Starry pajama top over Checkered vest"

test "a photo is a clue at the list, in pictures and words" {
  set_time_limit(120s)
  tab = open_milo()
  photograph(tab, [1])
  expect clues(tab) == [cuff_photo] and cloths(tab, ".clues") == [:raincoat, :blouse, :pajamas]
  expect not tab.is_visible("Take photos or see a replay to get clues.")
}

test "each replay leaves a clue of just its two garments, and a reload keeps them in order" {
  set_time_limit(120s)
  tab = open_milo()
  watch_the_turn(tab)
  tangle_and_return(tab, milos_mistake, 3)
  expect clues(tab) == [seam_replay] and cloths(tab, ".clues") == [:raincoat, :vest]
  tangle_and_return(tab, [:blouse, :vest, :raincoat, :pajamas], 2)
  expect clues(tab) == [seam_replay, hem_replay]
  tab.reload()
  expect clues(tab) == [seam_replay, hem_replay]
  hand_in(tab, milos_order)
  expect read_pass(tab) == ["★☆☆", "2"] and photos_on_pass(tab) == ["Photos", "0"]
}

test "a second tab gets a replay's clue once it's been shown, and keeps its clues as practice" {
  set_time_limit(120s)
  first = open_milo()
  photograph(first, [1])
  second = open_milo()
  hand_in(first, milos_mistake)
  expect clues(second) == [cuff_photo]
  wait_for_replay(first)
  expect clues(second) == [cuff_photo, seam_replay]

  first.click("New outfit")
  first.click("Give up")
  third = open_milo()
  watch_the_turn(third)
  tangle_and_return(second, [:blouse, :vest, :pajamas, :raincoat], 2)
  expect clues(second) == [cuff_photo, seam_replay, hem_replay] and clues(third).is_empty()
}

test "clues work until a reload when the browser can't save" {
  set_time_limit(120s)
  tab = open_milo()
  tab.set_storage_full(true)
  photograph(tab, [1])
  tangle_and_return(tab, milos_mistake, 3)
  expect clues(tab) == [cuff_photo, seam_replay]
  tab.reload()
  watch_the_turn(tab)
  expect clues(tab).is_empty()
}

// The version before clues wrote these two.
const saved_at_the_list = `{"goes_ended":0,"tangles":1,"bookmark":{"progress":"list",`
  + `"answer":["pajamas","blouse","raincoat","vest"],`
  + `"wrong_order":["blouse","pajamas","raincoat","vest"]}}`

const saved_at_a_replay = `{"goes_ended":0,"tangles":1,"bookmark":{"progress":"replay",`
  + `"answer":["blouse","pajamas","raincoat","vest"],`
  + `"wrong_order":["pajamas","raincoat","blouse","vest"]}}`

test "a round that was saved before there were clues comes back as it was" {
  set_time_limit(120s)
  is_at_replay = each(false, true)
  tab = open_milo()
  tab.store(
    :local,
    "outfit/milo-1",
    if is_at_replay { saved_at_a_replay } else { saved_at_the_list },
    is_heard: false,
  )
  tab.reload()
  if is_at_replay {
    tab.click("Fix my order")
    expect clues(tab) == [seam_replay]
  } else {
    expect rack(tab) == ["Starry pajama top", "Dotted blouse", "Yellow raincoat", "Checkered vest"]
    expect clues(tab).is_empty()
  }

  hand_in(tab, milos_order)
  expect read_pass(tab) == ["★★☆", "1"] and photos_on_pass(tab) == ["Photos", "0"]
}

test "the clues are beside the list in any window, and can be scrolled from first to last" {
  set_time_limit(240s)
  tab = open_game(ednas_link)
  photograph(tab, [1, 2, 4])
  tangle_and_return(tab, ednas_mistake, 6)
  for (width, height) in chosen_windows {
    tab.resize(width, height)
    window = window_box(width, height)
    (board, panel) = (tab.bounding_box(css(".clues")), tab.bounding_box(css(".panel")))
    expect is_within(board, window) and is_within(panel, window) and not board.overlaps(panel)
    for (way, card) in [(-2000.0, ".clues li:first-child"), (2000.0, ".clues li:last-child")] {
      tab.scroll_by(css(".clues .sheet"), way, way)
      expect is_within(tab.bounding_box(css(card)), board)
    }

    expect not tab.overflows_horizontally(css(".clues li:nth-child(2)"))
  }
}
