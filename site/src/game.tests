// The rules of play: pulling the thread, stopping it, and naming a suspect.
import test_tabs { css, open_blank_tab, wait }

import ./player {
  forget_answers, go_to_suit, next_suit, open_after_four_answers, open_suit, pull_seven_stitches,
  pull_until, status, stitches_off, text,
}

with test_tabs

test "the suit unravels from when the thread is pulled until it's stopped, and no further" {
  tab = open_suit(7)
  wait(1s)
  expect text(tab, "#stake") == "900 stitches left" and tab.is_disabled("Bear")
  off = pull_until(tab, 20)
  tab.click("Stop the thread")
  wait(1s)
  tab.press("enter")
  wait(1s)
  expect stitches_off(tab) == off and tab.is_visible("So, who’s in there?")
}

test "no other control puts wool back, or restarts a stopped thread" {
  tab = open_after_four_answers()
  off = pull_until(tab, 20)
  tab.click("Stop the thread")
  for key in ["space", "enter", "escape", "backspace", "ctrl+z", "0", "9"] { tab.press(key) }

  tab.click("Latest clue")
  forget_answers(tab)
  wait(1s)
  expect stitches_off(tab) == off and tab.is_visible("So, who’s in there?")
}

test "time in another tab costs no more than a frame's wool" {
  tab = open_suit(7)
  off = pull_until(tab, 5)
  tab.hide()
  wait(1m)
  tab.show()
  wait(100ms)
  expect off <= stitches_off(tab) <= off + 3
}

test "when the wool runs out, the page still waits for an answer" {
  set_time_limit(120s)
  tab = open_suit(7)
  expect pull_until(tab, 900) == 900 and tab.is_visible("So, who’s in there?")
  tab.click("Bear")
  expect status(tab) == "+0 points | Well spotted! It was the Bear."
}

test "a right answer earns a point for each stitch that's left" {
  tab = open_suit(7)
  off = pull_until(tab, 140)
  tab.click("Stop the thread")
  tab.click("Bear")
  expect text(tab, "#message h2") == "Well spotted! It was the Bear."
  expect text(tab, "#stake") == "+{900 - off} points"
  expect text(tab, "li:has(.stamp) .name, .stamp") == "Bear | In the suit"
}

test "a right answer is lucky while others still match, and they're pointed out" {
  tab = open_suit(7)
  off = pull_until(tab, 85)
  tab.click("Bear")
  wait(1s)
  expect text(tab, "#message h2") == "Lucky! It was the Bear."
  expect text(tab, "#stake") == "+{900 - off} points"
  expect text(tab, "li:has(.rival) .name") == "Stag | Camel"
  expect tab.has_text(css("#message"), "2 other suspects still matched.")
}

test "a right answer before any stitch is off earns all 900, and has no stop to mark in the pen" {
  tab = open_suit(7)
  tab.click("Pull the thread")
  tab.click("Bear")
  expect status(tab) == "+900 points | Lucky! It was the Bear."
  expect text(tab, "#message p").starts_with("5 other suspects still matched.")
  expect text(tab, "#stop-mark") == "You stopped at stitch 0"
  expect text(tab, "#legend li") == "Where the Stag differs | The first stitch to show it"
}

test "a wrong answer earns nothing, and can't be changed" {
  tab = open_suit(7)
  _ = pull_until(tab, 5)
  tab.click("Stag")
  tab.click("Bear")
  expect text(tab, "#message h2") == "Fleeced! It was the Bear."
  expect text(tab, "#stake") == "+0 points"
  expect text(tab, "li:has(.mistaken) .name") == "Stag"
}

test "each new suit starts from its first stitch, and the lineup grows through the evening" {
  tab = open_suit(5)
  for suspects in [6, 6, 6, 9] {
    expect tab.count(css(".name")) == suspects
    pull_seven_stitches(tab)
    tab.press("1")
    next_suit(tab)
  }
}

test "a double click neither spends the stop nor starts the next suit" {
  tab = open_suit(7)
  tab.double_click("Pull the thread")
  wait(1s)
  expect tab.is_visible("Stop the thread")
  tab.click("Bear")
  tab.double_click("Next suit")
  wait(1s)
  expect stitches_off(tab) == 0 and tab.is_visible("Pull the thread")
}

test "a double click on the culprit leaves the comparison with the closest rival" {
  tab = open_suit(7)
  _ = pull_until(tab, 1)
  tab.double_click("Bear")
  expect text(tab, "#legend .patch") == "Where the Stag differs"
}

test "a double click on any of the game's buttons does what one click does" {
  set_time_limit(120s)
  answer = each("Bear", "Camel")
  (once, twice) = (open_suit(7), open_blank_tab(browser: "other"))
  go_to_suit(twice, 7)
  for control in ["Pull the thread", "Stop the thread", answer, "Stag", "Bear", "Next suit"] {
    once.click(control)
    twice.double_click(control)
    wait(500ms)
    expect (control, text(twice, "#message h2, #legend"))
      == (control, text(once, "#message h2, #legend"))
  }
}
