// The stars that a boarding earns, and how they are kept.
import test_tabs { becomes_true, css }
import ./helpers/outfits { milos_order }
import ./helpers/reading { expect_introduction, heading, labels, rack }
import ./helpers/steps {
  arrange, board, hand_in, open_game, open_milo, read_whole_pass, wait_for, wait_for_replay,
  watch_the_turn,
}
import ./rules/garments { Garment }

with test_tabs

test "stars are kept, and a reload goes on with the next traveler in line" {
  set_time_limit(120s)
  tab = open_milo()
  board(tab, milos_order)
  tab.click("Next: 5 layers")
  expect_introduction(tab, :priya)
  tab.reload()
  expect_introduction(tab, :priya)
  expect tab.texts(css(".queue .stars")) == ["★★★", "☆☆☆", "☆☆☆", "☆☆☆", "☆☆☆"]
}

test "a tangle saves no stars, a fourth wrong order still tangles, and boarding then earns one" {
  set_time_limit(120s)
  tab = open_milo()
  watch_the_turn(tab)
  for (early, step) in [
    (Garment.vest, 1),
    (Garment.raincoat, 1),
    (Garment.pajamas, 1),
    (Garment.vest, 2),
  ] {
    var order = milos_order.filter(other => other != early)
    order.insert(step - 1, early)
    arrange(tab, order)
    handed_in = rack(tab)
    tab.click("Undress in this order")
    expect rack(tab) == handed_in
    wait_for_replay(tab, within: 10s)
    expect heading(tab) == "Tangled at step {step}!" and labels(tab)[1] == early.label
    expect tab.is_visible("Milo, 4 layers, 0 of 3 stars")
    tab.click("Fix my order")
    expect rack(tab) == handed_in
  }

  hand_in(tab, milos_order)
  expect read_whole_pass(tab) == ["★☆☆", "Milo", "Lisbon", "4", "4", "0"]
  tab.reload()
  expect tab.is_visible("Milo, 4 layers, 1 of 3 stars")
}

test "two tabs that board at the same time both keep their stars" {
  set_time_limit(120s)
  milo = open_milo()
  priya = open_game("/?traveler=priya&outfit=255")
  for tab in [milo, priya] { tab.click("Turn around") }
  for tab in [milo, priya] { wait_for(tab, "What comes off first?") }
  arrange(milo, milos_order)
  arrange(priya, [:raincoat, :kilt, :tutu, :vest, :pullover])
  priya.click("Undress in this order")
  expect becomes_true(2s, () => priya.is_visible("1 of 5 off"))
  milo.click("Undress in this order")
  for tab in [milo, priya] { wait_for(tab, "Cleared to board!") }
  for tab in [milo, priya] {
    tab.reload()
    expect tab.texts(css(".queue .stars")) == ["★★★", "★★★", "☆☆☆", "☆☆☆", "☆☆☆"]
  }
}
