// The page as a whole. The rules of play are in game.tests, and window sizes in layout.tests.
import test_tabs

import ./player { open_suit }

with test_tabs

test "clicking at random breaks nothing" {
  set_time_limit(180s)
  open_suit(8).run_random_steps(40)
}
