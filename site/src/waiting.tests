// A link to the suit of a round that's waiting.
import test_tabs { BrowserTab }

import ./player { open_suit, stop_at, text }

with test_tabs

const waiting =
  "Your round of this suit is waiting. | If you pull this thread, neither round will count."

fn message(tab: BrowserTab) -> Text { text(tab, "#message :is(h2, p)") }

fn open_link(tab: BrowserTab, number: Int) {
  tab.visit("/?suit={number}")
  tab.set_frame_rate(10)
}

test "a stopped dare's link offers the round back, and pulling it instead spoils both" {
  set_time_limit(120s)
  tab = open_suit(10)
  stop_at(tab, 215)
  open_link(tab, 10)
  expect text(tab, "#stake") == "900 stitches left" and message(tab) == waiting
  goes_back = each(true, false)
  if goes_back {
    tab.click("Back to my round")
    expect tab.address() == "/"
    expect text(tab, "#stake, #message h2")
      == "685 stitches left | Welcome back. So, who’s in there?"
  } else {
    stop_at(tab, 215)
  }

  expect not tab.is_visible("Back to my round")
  tab.click("Wolf")
  expect text(tab, "#stake") == if goes_back { "+685 points" } else { "685 not counted" }
}
