import test_tabs { css }

import ./player { expect_game_fits, open_suit, pull_exactly, pull_until, text, window_sizes }

with test_tabs

test "a wrong answer is told what had cleared that suspect, whoever is compared afterwards" {
  set_time_limit(120s)
  tab = open_suit(40218)
  pull_exactly(tab, 158)
  for suspect in ["Soft-pawed Camel", "Humped Stag", "Curly-tailed Stag"] {
    tab.click(suspect)
    expect tab.texts(css("#message > *")) == [
      "Fleeced! It was the Curly-tailed Stag.",
      "The face had cleared the Soft-pawed Camel at stitch 16. You stopped 544 stitches before the tail would have settled it.",
    ]
  }
}

test "a guess is fair until the very stitch that clears that suspect" {
  set_time_limit(120s)
  (off, opening) = each(
    (402, "The Humped Stag still matched, so that was a fair guess. You stopped 300 stitches"),
    (403, "The back had cleared the Humped Stag at stitch 403. You stopped 299 stitches"),
  )

  tab = open_suit(40218)
  pull_exactly(tab, off)
  tab.click("Humped Stag")
  expect text(tab, "#message p").starts_with(opening)
}

test "in any window, the longer verdict leaves the pen and the main button on the screen" {
  set_time_limit(120s)
  tab = open_suit(40218)
  _ = pull_until(tab, 1)
  tab.press("2")
  expect text(tab, "#message p").starts_with("The Soft-pawed Camel still matched, so that was")
  for (width, height) in window_sizes() + [(1280, 720), (1280, 800), (1366, 768)] {
    expect_game_fits(tab, width, height)
  }
}
