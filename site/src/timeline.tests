import test_tabs { css }

import ./player { open_suit, pull_exactly, pull_until, text }

with test_tabs

test "the timeline sets the stop against the stitch that cleared each suspect" {
  tab = open_suit(5)
  off = pull_until(tab, 50)
  expect not tab.is_visible("When could you have known?")
  tab.click("Fox")
  expect tab.is_visible("When could you have known?")
  expect tab.texts(css("#strands li")) == [
    "Wolf Cleared by the ears at 46",
    "Long-eared Wolf Cleared by the ears at 14",
    "Goat Cleared by the horns at 36",
    "Portly Goat Cleared by the horns at 36",
    "Fox In the suit",
    "Portly Fox Cleared by the belly at 630",
  ]
  expect text(tab, "#strands li:has(.rival) .who") == "Portly Fox"
  expect text(tab, ".mark span") == "You stopped at stitch {off} | Decisive at stitch 630"
  expect text(tab, "#message p")
    == "The Portly Fox still matched. You stopped {630 - off} stitches before the belly would have settled it."

  whole = tab.bounding_box(css(".strand.culprit"))
  expect (tab.bounding_box(css(".strand.rival")).width - 0.7 * whole.width).abs() < 1.0
  for (mark, stitch) in [("#stop-mark", off), ("#decisive-mark", 630)] {
    expect (tab.bounding_box(css(mark)).x - whole.x - whole.width * F64(stitch) / 900.0).abs() < 1.0
  }
}

// In suit 7, stitch 102 clears the Camel, and stitch 138 clears the Stag, who's the last rival.
test "the verdict, the stamps and the strands all change on the very stitch that clears a suspect" {
  set_time_limit(120s)
  (off, headline, rivals, opening) = each(
    (101, "Lucky!", "Stag | Camel", "2 other suspects still matched. You stopped 37 stitches"),
    (102, "Lucky!", "Stag", "The Stag still matched. You stopped 36 stitches before"),
    (137, "Lucky!", "Stag", "The Stag still matched. You stopped 1 stitch before"),
    (138, "Well spotted!", "", "You stopped on the very stitch"),
  )

  tab = open_suit(7)
  pull_exactly(tab, off)
  tab.click("Bear")
  expect text(tab, "#message em") == headline and text(tab, "#message p").starts_with(opening)
  expect text(tab, "li:has(.stamp.rival) .name") == rivals
  expect tab.texts(css(".stamp.rival")).all(stamp => stamp == "Still matched")
  expect text(tab, "#strands li:has(.rival) .who") == rivals
}
