import test_tabs { css }

import ./player {
  damage_notice, forget_answers, is_on_screen, next_suit, one_answer, open_on_journal, open_suit,
  pull_exactly, pull_until, text, window_sizes,
}

with test_tabs

test "a journal that can't be read is reported, until another has been started" {
  set_time_limit(120s)
  tab = open_on_journal(`{broken`)
  expect tab.is_visible(damage_notice)
  pull_exactly(tab, 140)
  tab.click("Bear")
  tab.reload()
  expect text(tab, "#score") == "This evening 760" and not tab.is_visible(damage_notice)
}

test "a damaged journal doesn't stop the game" {
  tab = open_suit(7)
  tab.store(:local, "journal", `{"entries": [{"points": -1}]}`)
  off = pull_until(tab, 1)
  tab.click("Bear")
  expect text(tab, "#score") == "This evening {900 - off}"
}

test "the notice comes just when saved answers are lost, whatever the damage" {
  set_time_limit(120s)
  tab = open_suit(7)
  expect not tab.is_visible(damage_notice)
  for (before, is_lost) in [
    (one_answer + "}", false),
    (one_answer + `,"newer":1}`, false),
    (`{}`, false),
    (one_answer, true),
    (one_answer.replace("sure", "odd") + "}", true),
    ("", true),
    ("null", true),
  ] {
    tab.store(:local, "journal", before, is_heard: false)
    tab.reload()
    expect (before, tab.is_visible(damage_notice)) == (before, is_lost)
  }
}

test "in any window, the notice shows without scrolling, and leaves the main button clear" {
  set_time_limit(120s)
  tab = open_on_journal(`{broken`)
  for (width, height) in window_sizes() {
    tab.resize(width, height)
    box = tab.bounding_box(css(".toast", showing: damage_notice))
    expect (width, height, is_on_screen(box, width, height)) == (width, height, true)
    expect (width, height, box.overlaps(tab.bounding_box(css("#advance"))))
      == (width, height, false)
  }
}

test "the notice doesn't cover the pen while the thread runs, even if nothing can be saved" {
  set_time_limit(120s)
  tab = open_on_journal(`{broken`)
  tab.set_storage_full(each(false, true))
  expect tab.is_visible(damage_notice)
  _ = pull_until(tab, 1)
  expect not tab.is_visible(damage_notice)
}

test "a round that comes back to a damaged journal gets the notice once its thread has stopped" {
  set_time_limit(120s)
  tab = open_suit(7)
  _ = pull_until(tab, 1)
  tab.store(:local, "journal", `{broken`)
  tab.reload()
  expect tab.is_visible("Stop the thread") and not tab.is_visible(damage_notice)
  if each(false, true) {
    tab.click("Stop the thread")
    expect tab.is_visible(damage_notice)
    tab.reload()
    expect tab.is_visible(damage_notice)
    forget_answers(tab)
  } else {
    tab.press("1")
    expect tab.is_visible(damage_notice)
    next_suit(tab)
  }

  expect not tab.is_visible(damage_notice)
}
