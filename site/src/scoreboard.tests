import test_tabs { open_blank_tab, wait }

import ./journal { Entry }
import ./player {
  balls, next_suit, open_suit, play_suit, pull_seven_stitches, pull_until, store_answers, text,
}

with test_tabs

test "five answers make an evening, and the next starts from nothing" {
  set_time_limit(120s)
  tab = open_suit(5)
  for (number, answer) in [(5, "Fox"), (6, "Camel"), (7, "Bear"), (8, "Goat"), (9, "Bull")] {
    expect text(tab, "#nightfall, #best") == ""
    tab.visit("/?suit={number}")
    pull_seven_stitches(tab)
    tab.click(answer)
  }

  expect balls(tab) == ["lucky", "wrong", "lucky", "wrong", "lucky"]
  expect text(tab, "#score, #nightfall") == "This evening 2,679 | Your best evening 2,679"
  tab.click("Next suit")
  expect text(tab, "#score, #best, #nightfall") == "This evening 0 | Best 2,679"
}

test "a reload keeps the evening, and deals another suit" {
  tab = open_suit(7)
  off = pull_until(tab, 1)
  expect tab.address() == "/"
  tab.click("Bear")
  tab.reload()
  expect text(tab, "#score, #message h2") == "This evening {900 - off} | That is not a sheep."
}

test "a suit that's played again doesn't count" {
  tab = open_suit(7)
  _ = pull_until(tab, 1)
  tab.click("Stag")
  tab.visit("/?suit=7")
  expect tab.is_visible("You’ve met this one before.")
  _ = pull_until(tab, 1)
  tab.click("Bear")
  expect text(tab, "#score") == "This evening 0" and balls(tab)[..2] == ["wrong", "unanswered"]
}

test "two tabs that play at once both add to the evening" {
  set_time_limit(120s)
  (first, second) = (open_suit(5), open_suit(7))
  first.click("Pull the thread")
  second.click("Pull the thread")
  wait(500ms)
  second.click("Stag")
  first.click("Fox")
  expect balls(first)[..3] == ["wrong", "lucky", "unanswered"] and balls(second) == balls(first)
}

test "an evening that falls short isn't called the best" {
  tab = open_suit(7)
  entries = List.filled_by(9, i => Entry {
    number: 100 + i,
    verdict: :sure,
    points: 100,
    lag: 0,
    showing: [],
  })

  store_answers(tab, entries)
  _ = pull_until(tab, 1)
  tab.click("Stag")
  expect text(tab, "#best, #nightfall") == "Best 500 | Evening over 400"
}

test "an evening that ties with the best is called the best too" {
  set_time_limit(120s)
  tab = open_blank_tab()

  // Only the first answer of each evening is right.
  for evening in [
    [(5, "Fox"), (7, "Stag"), (10, "Goat"), (30, "Goat"), (123, "Fox")],
    [(15, "Wolf"), (20, "Fox"), (25, "Fox"), (35, "Fox"), (40, "Fox")],
  ] {
    for (number, suspect) in evening { play_suit(tab, number, 0, suspect) }

    expect balls(tab) == ["lucky", "wrong", "wrong", "wrong", "wrong"]
    expect text(tab, "#nightfall") == "Your best evening 900"
  }
}

test "a suit that's dropped unanswered can't be scored by opening its link again" {
  set_time_limit(120s)
  tab = open_suit(7)
  _ = pull_until(tab, 204)
  tab.visit("/?suit=7")
  warning = text(tab, "#message h2")
  pull_seven_stitches(tab)
  tab.click("Bear")
  expect text(tab, "#score, #totals") == "This evening 0" and balls(tab)[0] == "unanswered"
  expect warning == "Your round of this suit is waiting."
    and text(tab, "#stake") == "893 not counted"

  next_suit(tab)
  _ = pull_until(tab, 1)
  tab.press("1")
  expect balls(tab)[0] != "unanswered" and text(tab, "#stake").ends_with("points")
}

test "a second tab can't be used to look under the wool" {
  set_time_limit(120s)
  (first, second) = (open_suit(7), open_suit(7))
  _ = pull_until(first, 1)
  first.click("Stop the thread")
  expect second.is_visible("Your round of this suit is waiting.")
  _ = pull_until(second, 20)
  for tab in each([first, second], [second, first]) {
    tab.click("Bear")
    expect text(tab, "#score") == "This evening 0" and text(tab, "#stake").ends_with("not counted")
  }
}

test "a suit still counts if it was only looked at, or if another one was dropped" {
  tab = open_suit(7)
  tab.visit("/?suit=5")
  _ = pull_until(tab, 1)
  tab.visit("/?suit=7")
  expect tab.is_visible("That is not a sheep.")
  pull_seven_stitches(tab)
  tab.click("Bear")
  expect text(tab, "#score, #stake") == "This evening 893 | +893 points"
}
