// The page as a whole. Each of its subjects has a file of tests of its own.
import test_tabs
import ./helpers/steps { open_milo, watch_the_turn }

with test_tabs

test "clicking about at random breaks nothing" {
  set_time_limit(120s)
  tab = open_milo()
  if each(false, true) { watch_the_turn(tab) }
  tab.run_random_steps(40)
}
