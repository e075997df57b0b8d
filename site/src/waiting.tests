// A link to the suit of a round that's waiting.
import test_tabs { BrowserTab, css, wait }

import ./player {
  expect_game_fits, forget_answers, go_to_suit, open_suit, pull_straight_to, start_drill, status,
  stop_at, text, welcome, window_sizes,
}

with test_tabs

const waiting =
  "Your round of this suit is waiting. | If you pull this thread, neither round will count."

fn message(tab: BrowserTab) -> Text { text(tab, "#message :is(h2, p)") }

test "a stopped dare's link offers the round back, and pulling it instead spoils both" {
  set_time_limit(120s)
  tab = open_suit(10)
  stop_at(tab, 215)
  go_to_suit(tab, 10)
  expect text(tab, "#stake") == "900 stitches left" and message(tab) == waiting
  goes_back = each(true, false)
  if goes_back {
    tab.click("Back to my round")
    expect tab.address() == "/"
    expect status(tab) == "685 stitches left | {welcome}"
  } else {
    stop_at(tab, 215)
  }

  expect not tab.is_visible("Back to my round")
  tab.click("Wolf")
  expect text(tab, "#stake") == if goes_back { "+685 points" } else { "685 not counted" }
}

// What may become of a round of suit 7.
type Fate = running | stopped | forgotten | answered | replayed | pulled_twice | dropped | drilled

fn bring_about(tab: BrowserTab, fate: Fate) {
  if fate == :forgotten { go_to_suit(tab, 5) }
  if fate is :forgotten | :replayed {
    pull_straight_to(tab, 141)
    tab.press("1")
    go_to_suit(tab, 7)
  }

  pull_straight_to(tab, 200)
  wait(500ms)
  match fate {
    :running => tab.hide()
    :stopped | :replayed => tab.click("Stop the thread")
    :forgotten => {
      tab.click("Stop the thread")
      forget_answers(tab)
    }
    :answered => tab.click("Bear")
    :pulled_twice | :dropped | :drilled => {
      go_to_suit(tab, if fate == :dropped { 5 } else { 7 })
      if fate == :drilled { start_drill(tab, "tail") }
      stop_at(tab, 7)
    }
  }
}

test "a link says that its round is waiting just when going back would score, and pulling wouldn't" {
  set_time_limit(240s)
  fate = each(Fate.all)
  (link, tab) = (open_suit(7), open_suit(7))
  bring_about(tab, fate)

  // It says the same in a tab that has been open all along.
  heard = message(link)
  link.reload()
  is_offered = link.is_visible("Back to my round")
  expect message(link) == heard and is_offered == (heard == waiting)
  expect is_offered or heard.starts_with("You’ve met this one before.")

  pulls = is_offered and each(false, true)
  if pulls { link.click("Pull the thread") } else { link.visit("/") }
  link.press("1")
  scores = text(link, "#stake").ends_with("points") and link.is_visible("Cat-tailed Bear")
  expect scores == (is_offered and not pulls)
  if pulls {
    tab.show()
    tab.click("Bear")
    expect text(tab, "#stake").ends_with("not counted")
  }
}

test "a round that couldn't count anyway isn't offered, and nor is another suit's" {
  set_time_limit(120s)
  tab = open_suit(7)
  pull_straight_to(tab, 141)
  tab.click("Bear")
  go_to_suit(tab, 7)
  stop_at(tab, 200)
  for (number, heading) in [(7, "You’ve met this one before."), (10, "That is not a sheep.")] {
    go_to_suit(tab, number)
    expect text(tab, "#message h2") == heading and not tab.is_visible("Back to my round")
  }
}

fn open_on_waiting_round() -> BrowserTab {
  tab = open_suit(10)
  stop_at(tab, 7)
  go_to_suit(tab, 10)
  tab
}

test "the offer comes back after a drill, unless the drill's pull has dropped the round" {
  set_time_limit(120s)
  tab = open_on_waiting_round()
  start_drill(tab, "tail")
  expect not tab.is_visible("Back to my round")
  pulls = each(false, true)
  if pulls {
    tab.click("Pull the thread")
    tab.press("1")
  }

  tab.click("Leave the drill")
  expect tab.is_visible("Back to my round") == not pulls
}

test "a key presses the offer's button, and doesn't pull the thread" {
  tab = open_on_waiting_round()
  tab.press_in("Back to my round", each("space", "enter"))
  tab.click("Wolf")
  expect text(tab, "#stake") == "+893 points"
}

test "in any window, the offer leaves the pen and the main button on the screen" {
  set_time_limit(120s)
  tab = open_on_waiting_round()
  for (width, height) in window_sizes() + [(360, 720), (1280, 720), (1280, 800)] {
    expect_game_fits(tab, width, height, if_roomy: "#back")
    expect not tab.overflows_horizontally(css("html"))
  }
}
