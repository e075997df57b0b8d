import test_tabs { css }

import ./player { open_after_four_answers, open_suit, pull_until, text, window_sizes }

with test_tabs

test "the table and the sentences add up the journal" {
  tab = open_after_four_answers()
  expect text(tab, "#reliance")
    == "You rely most on the face, the last part to appear before 2 of your 3 right answers."
  expect tab.has_text(css("#totals"), "In all: 2 sure, 1 lucky and 1 wrong.")
  expect tab.has_text(css("#totals"), "stop 15 stitches before the evidence")
  expect tab.texts(css("tbody tr")) == [
    "Horns 0 0 1 0%", "Ears 2 0 1 67%", "Face 2 0 0 100%", "Neck 0 0 0 –",
    "Back 0 0 0 –", "Belly 0 0 0 –", "Legs 0 0 0 –", "Tail 0 1 0 100%",
  ]

  tab.click("Last to appear")
  expect tab.texts(css("tbody tr"))[..3] == ["Horns 0 0 0 –", "Ears 0 0 1 0%", "Face 2 0 0 100%"]
}

test "an answer goes in the notebook with the parts that were showing" {
  tab = open_suit(5)
  expect tab.has_text(css("#reliance"), "Name a few culprits")
  off = pull_until(tab, 50)
  tab.click("Fox")
  expect text(tab, ".part-label:has(strong)") == "Ears 100%"
  expect tab.has_text(css("#totals"), "0 sure, 1 lucky and 0 wrong")
  expect tab.has_text(css("#totals"), "stop {630 - off} stitches before")
}

test "answers are forgotten only after a yes" {
  tab = open_after_four_answers()
  tab.click("Forget my answers")
  tab.click("Cancel")
  expect text(tab, "#score") == "This evening 1,500"
  tab.click("Forget my answers")
  tab.click("Forget")
  tab.reload()
  expect text(tab, "#score, #totals, .part-label:has(strong)") == "This evening 0"
}

test "in any window, the share of right answers shows without scrolling sideways" {
  tab = open_after_four_answers()
  for width in Set.of(window_sizes().map(size => size.0)) {
    tab.resize(width, 740)
    expect (width, tab.overflows_horizontally(css(".data-table, html"))) == (width, false)
  }
}
