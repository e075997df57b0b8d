// A suit whose thread is pulled a second time doesn't count. The warning that its link gives
// beforehand is in waiting.tests.
import test_tabs

import ./player { balls, next_suit, open_suit, pull_seven_stitches, pull_until, text }

with test_tabs

test "a suit that's played again doesn't count" {
  tab = open_suit(7)
  _ = pull_until(tab, 1)
  tab.click("Stag")
  tab.visit("/?suit=7")
  expect tab.is_visible("You’ve met this one before.")
  _ = pull_until(tab, 1)
  tab.click("Bear")
  expect text(tab, "#score") == "This evening 0" and balls(tab)[..2] == ["wrong", "unanswered"]
}

test "a suit that's dropped unanswered can't be scored by opening its link again" {
  set_time_limit(120s)
  tab = open_suit(7)
  _ = pull_until(tab, 204)
  tab.visit("/?suit=7")
  warning = text(tab, "#message h2")
  pull_seven_stitches(tab)
  tab.click("Bear")
  expect text(tab, "#score, #totals") == "This evening 0" and balls(tab)[0] == "unanswered"
  expect warning == "Your round of this suit is waiting."
    and text(tab, "#stake") == "893 not counted"

  next_suit(tab)
  _ = pull_until(tab, 1)
  tab.press("1")
  expect balls(tab)[0] != "unanswered" and text(tab, "#stake").ends_with("points")
}

test "a second tab can't be used to look under the wool" {
  set_time_limit(120s)
  (first, second) = (open_suit(7), open_suit(7))
  _ = pull_until(first, 1)
  first.click("Stop the thread")
  expect second.is_visible("Your round of this suit is waiting.")
  _ = pull_until(second, 20)
  for tab in each([first, second], [second, first]) {
    tab.click("Bear")
    expect text(tab, "#score") == "This evening 0" and text(tab, "#stake").ends_with("not counted")
  }
}

test "a suit still counts if it was only looked at, or if another one was dropped" {
  tab = open_suit(7)
  tab.visit("/?suit=5")
  _ = pull_until(tab, 1)
  tab.visit("/?suit=7")
  expect tab.is_visible("That is not a sheep.")
  pull_seven_stitches(tab)
  tab.click("Bear")
  expect text(tab, "#score, #stake") == "This evening 893 | +893 points"
}
