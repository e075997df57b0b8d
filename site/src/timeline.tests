import test_tabs { css }

import ./player { open_suit, pull_until, text }

with test_tabs

test "the timeline sets the stop against the stitch that cleared each suspect" {
  tab = open_suit(5)
  off = pull_until(tab, 50)
  expect not tab.is_visible("When could you have known?")
  tab.click("Fox")
  expect tab.is_visible("When could you have known?")
  expect tab.texts(css("#strands li")) == [
    "Wolf Cleared by the ears at 46",
    "Long-eared Wolf Cleared by the ears at 14",
    "Goat Cleared by the horns at 36",
    "Portly Goat Cleared by the horns at 36",
    "Fox In the suit",
    "Portly Fox Cleared by the belly at 630",
  ]
  expect text(tab, "#strands li:has(.rival) .who") == "Portly Fox"
  expect text(tab, ".mark span") == "You stopped at stitch {off} | Decisive at stitch 630"
  expect text(tab, "#message p")
    == "The Portly Fox still matched. You stopped {630 - off} stitches before the belly would have settled it."

  whole = tab.bounding_box(css(".strand.culprit"))
  expect (tab.bounding_box(css(".strand.rival")).width - 0.7 * whole.width).abs() < 1.0
  for (mark, stitch) in [("#stop-mark", off), ("#decisive-mark", 630)] {
    expect (tab.bounding_box(css(mark)).x - whole.x - whole.width * F64(stitch) / 900.0).abs() < 1.0
  }
}
