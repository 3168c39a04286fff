// Arranging the list, and what comes of an order that's handed in.
import test_tabs { becomes_true, css, wait }
import ./helpers/outfits { milos_dealt_order, milos_mistake, milos_order }
import ./helpers/reading { cloths, fill, heading, labels, labels_of, rack }
import ./helpers/steps {
  arrange, hand_in, open_game, open_milo, read_whole_pass, wait_for, wait_for_replay,
  watch_the_turn,
}
import ./rules/garments { Garment }

with test_tabs

test "the right order comes off a garment at a time, and earns a boarding pass" {
  set_time_limit(120s)
  tab = open_milo()
  watch_the_turn(tab)
  expect rack(tab) == labels_of(milos_dealt_order)
  expect cloths(tab, ".figure") == [:blouse] and cloths(tab, ".rack li:first-child") == [:pajamas]
  hand_in(tab, milos_order)
  expect becomes_true(5s, () => tab.is_visible("2 of 4 off"))
  expect tab.texts(css(".off")) == ["Dotted blouse", "Starry pajama top"]
  expect cloths(tab, ".suitcase") == [:blouse, :pajamas]

  // The vest has no sleeves, so the raincoat's show.
  expect cloths(tab, ".figure") == [:raincoat, :vest]

  wait_for(tab, "Cleared to board!")
  expect cloths(tab, ".figure").is_empty() and cloths(tab, ".suitcase").size == 4
  expect read_whole_pass(tab) == ["★★★", "Milo", "Lisbon", "4", "0", "0"]
  expect tab.has_text(css(".desk"), "WAIVED")
  expect tab.is_visible("Of 24 possible orders, just 1 fit what you saw.")
  expect tab.is_visible("Yours is exactly how Milo wore them.")
}

test "a garment can be dragged, and a move that's abandoned changes nothing" {
  tab = open_milo()
  watch_the_turn(tab)
  expect tab.is_disabled("Move a garment first")
  tab.drag(css(".rack li:nth-child(1)"), css(".end-mark:last-of-type"))
  wait(1s)
  moved: List<Text> = ["Yellow raincoat", "Dotted blouse", "Checkered vest", "Starry pajama top"]
  expect rack(tab) == moved
  tab.press_in(css(".rack li:nth-child(1) button"), "space")
  tab.press("down")
  tab.press("escape")
  expect rack(tab) == moved
}

test "a garment can be moved by tapping its handle and then a place" {
  set_time_limit(120s)
  tab = open_milo()
  watch_the_turn(tab)
  tab.click("Move Dotted blouse")
  tab.click(css(".rack li:first-child"))
  expect rack(tab) == ["Dotted blouse", "Starry pajama top", "Yellow raincoat", "Checkered vest"]
  expect tab.is_enabled("Undress in this order")
}

// The list shows a held row in its new place, but the answer only changes when the row is dropped.
test "an order can't be handed in while a row is held out of its place" {
  set_time_limit(120s)
  tab = open_milo()
  watch_the_turn(tab)
  arrange(tab, milos_mistake)
  tab.press_in("Move Checkered vest", "space")
  tab.press("up")
  expect tab.is_disabled("Drop the garment first")
  tab.point_at(css("footer"), 250.0, 30.0)
  tab.pointer_down()
  tab.pointer_up()
  expect heading(tab) == "What comes off first?"

  tab.click("Move Checkered vest")
  tab.click("Undress in this order")
  expect heading(tab) == "Here goes…"
  expect rack(tab) == labels_of(milos_order)
}

test "a wrong order tangles at its first impossible step, and the replay shows why" {
  set_time_limit(120s)
  tab = open_milo()
  watch_the_turn(tab)
  hand_in(tab, [:blouse, :raincoat, :vest, :pajamas])
  wait_for(tab, "Tangled at step 2!")
  expect tab.is_visible(
    "Milo pulled at the yellow raincoat with the checkered vest still on top of it."
  )
  expect cloths(tab, ".caught") == [:raincoat] and cloths(tab, ".coils") == [:vest]
  expect cloths(tab, ".suitcase") == [:blouse]
  expect tab.texts(css(".knotted")) == ["Yellow raincoat", "Checkered vest"]
  expect tab.has_text(css(".desk"), "$40")

  wait_for_replay(tab, within: 10s)
  expect labels(tab) == ["Checkered vest", "Yellow raincoat"]
  expect tab.texts(css(".evidence .swatch")) == labels(tab)
  expect tab.is_visible("You saw it in glimpse 3, at the split seam")
  vest_edge = tab.attribute(css("[data-spot=seam] > :nth-child(2) .cast-shadow"), "d")
  expect vest_edge is not none and tab.attribute(css(".glow > :first-child"), "d") == vest_edge
}

test "after a tangle the order is kept for mending, and the pass has a star less" {
  set_time_limit(120s)
  tab = open_milo()
  watch_the_turn(tab)
  hand_in(tab, [:blouse, :vest, :pajamas, :raincoat])
  wait_for_replay(tab, within: 10s)
  tab.double_click("Fix my order")
  expect tab.is_disabled("Move a garment first")
  expect rack(tab) == ["Dotted blouse", "Checkered vest", "Starry pajama top", "Yellow raincoat"]
  expect tab.count(css(".peek")) == 0 and cloths(tab, ".suitcase").is_empty()
  hand_in(tab, milos_order)
  expect read_whole_pass(tab) == ["★★☆", "Milo", "Lisbon", "4", "1", "0"]
}

test "an order that fits the glimpses is accepted, though it isn't the hidden one" {
  set_time_limit(120s)
  tab = open_game("/?traveler=edna&outfit=1")
  watch_the_turn(tab)
  hand_in(tab, [
    :sweater, :kilt, :blazer, :blouse, :bathrobe, :pajamas, :camisole, :shirt, :tutu, :parka,
    :turtleneck,
  ])
  expect read_whole_pass(tab) == ["★★★", "Edna", "Honolulu", "11", "0", "0"]
  expect tab.is_visible("Of 39,916,800 possible orders, just 105 fit what you saw.")
  really_worn = tab.texts(css(".really-worn li"))
  expect really_worn.size == 11
  expect really_worn[..4] == ["Striped sweater", "Dotted blouse", "Tartan kilt", "Tweed blazer"]
  expect tab.texts(css("footer button")) == ["New outfit"]
}

// Otto really wears the kilt over the tutu, and the camisole over the turtleneck and the pullover.
test "what comes off next is drawn on top and then flies off, though the order isn't the hidden one" {
  set_time_limit(120s)
  order = [Garment.blouse, :tutu, :kilt, :raincoat, :turtleneck, :pullover, :camisole]
  tab = open_game("/?traveler=otto&outfit=602")
  watch_the_turn(tab)
  hand_in(tab, order)
  for step, garment in order {
    expect becomes_true(2s, () => tab.is_visible("{step} of 7 off"))
    expect tab.attribute(css(".torso > g:last-of-type"), "fill") == fill(garment)
    expect becomes_true(1s, () => tab.count(css(".flying")) == 1)
    expect cloths(tab, ".flying") == [garment] and not cloths(tab, ".figure").has(garment)
  }

  wait_for(tab, "Cleared to board!")
  expect tab.is_visible("Yours is one, though Otto really wore them like this:")
}
