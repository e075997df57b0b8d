import test_tabs { open_blank_tab }

import ./journal { Entry }
import ./player {
  balls, open_suit, play_suit, pull_seven_stitches, pull_until, store_answers, text,
}

with test_tabs

test "five answers make an evening, and the next starts from nothing" {
  set_time_limit(120s)
  tab = open_suit(5)
  for (number, answer) in [(5, "Fox"), (6, "Camel"), (7, "Bear"), (8, "Goat"), (9, "Bull")] {
    expect text(tab, "#nightfall, #best") == ""
    tab.visit("/?suit={number}")
    pull_seven_stitches(tab)
    tab.click(answer)
  }

  expect balls(tab) == ["lucky", "wrong", "lucky", "wrong", "lucky"]
  expect text(tab, "#score, #nightfall") == "This evening 2,679 | Your best evening 2,679"
  tab.click("Next suit")
  expect text(tab, "#score, #best, #nightfall") == "This evening 0 | Best 2,679"
}

test "a reload keeps the evening, and deals another suit" {
  tab = open_suit(7)
  off = pull_until(tab, 1)
  expect tab.address() == "/"
  tab.click("Bear")
  tab.reload()
  expect text(tab, "#score, #message h2") == "This evening {900 - off} | That is not a sheep."
}

test "an evening that falls short isn't called the best" {
  tab = open_suit(7)
  entries = List.filled_by(9, i => Entry {
    number: 100 + i,
    verdict: :sure,
    points: 100,
    lag: 0,
    showing: [],
  })

  store_answers(tab, entries)
  _ = pull_until(tab, 1)
  tab.click("Stag")
  expect text(tab, "#best, #nightfall") == "Best 500 | Evening over 400"
}

test "an evening that ties with the best is called the best too" {
  set_time_limit(120s)
  tab = open_blank_tab()

  // Only the first answer of each evening is right.
  for evening in [
    [(5, "Fox"), (7, "Stag"), (10, "Goat"), (30, "Goat"), (123, "Fox")],
    [(15, "Wolf"), (20, "Fox"), (25, "Fox"), (35, "Fox"), (40, "Fox")],
  ] {
    for (number, suspect) in evening { play_suit(tab, number, 0, suspect) }

    expect balls(tab) == ["lucky", "wrong", "wrong", "wrong", "wrong"]
    expect text(tab, "#nightfall") == "Your best evening 900"
  }
}
