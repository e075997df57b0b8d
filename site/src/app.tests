// The page as a whole. The rules of play are in game.tests, and window sizes in layout.tests.
import test_tabs

import ./player { open_suit, play_suit, status, stop_at, text }

with test_tabs

test "the example in README.md runs as shown" {
  set_time_limit(120s)
  tab = open_suit(7)
  stop_at(tab, 900 - 759)
  tab.click("Bear")
  expect status(tab) == "+759 points | Well spotted! It was the Bear."
  expect text(tab, "#message p") == "You stopped 3 stitches after the tail had settled it."

  play_suit(tab, 7, 900 - 763, "Bear")
  expect status(tab) == "763 not counted | Lucky! It was the Bear."
}

test "clicking at random breaks nothing" {
  set_time_limit(180s)
  open_suit(8).run_random_steps(40)
}
