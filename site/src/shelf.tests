import test_tabs { BrowserTab, css, open_tab, wait }

import ./grid { Cell }
import ./player {
  cells_colored, expect_game_fits, fresh, go_to, go_to_suit, ink, next_suit,
  open_after_four_answers, open_suit, pull_exactly, pull_until, sample, saved_round, start_drill,
  status, stitches_off, stop_at, text, welcome, window_sizes,
}
import ./scenery { frame }
import ./puzzle

with test_tabs

test "a stopped dare comes back after a reload, and counts" {
  set_time_limit(120s)
  tab = open_suit(10)
  stop_at(tab, 215)
  tab.reload()
  wait(1s)
  expect status(tab) == "685 stitches left | {welcome}" and text(tab, "#score") == "This evening 0"
  tab.click("Wolf")
  expect text(tab, "#score, #stake") == "This evening 685 | +685 points"
  expect text(tab, "#message p") == "You stopped 20 stitches after the tail had settled it."
  expect text(tab, "#totals").starts_with("In all: 1 sure, 0 lucky and 0 wrong.")

  // The welcome is for that round alone.
  next_suit(tab)
  stop_at(tab, 7)
  expect status(tab) == "893 stitches left | So, who’s in there?"
}

// The inked squares among those near the thread, and a sample of the rest.
fn scraps(tab: BrowserTab, number: Int, off: Int) -> List<Cell> {
  cells = puzzle.deal(number).order.flat_map(stitch => stitch.cells())
  cells_colored(tab, "#stage", frame, sample(cells) + cells[4 * (off - 5)..4 * (off + 5)], ink)
}

test "a round outlasts reloads and a closed page, with the same suspects and scraps" {
  set_time_limit(240s)
  tab = open_suit(40218)
  stop_at(tab, 403)
  (names, shown) = (tab.texts(css(".name")), scraps(tab, 40218, 403))
  for _ in 0..3 { tab.reload() }

  tab.close()
  later = open_tab("/")
  expect status(later) == "497 stitches left | {welcome}"
  expect names.size == 9 and later.texts(css(".name")) == names
  expect not shown.is_empty() and scraps(later, 40218, 403) == shown
  later.click("Curly-tailed Stag")
  expect status(later) == "+497 points | Lucky! It was the Curly-tailed Stag."
  expect text(later, "#message p").starts_with("The Stag still matched.")
}

test "a running thread runs on from where it was, however long the page was closed" {
  set_time_limit(120s)
  tab = open_suit(7)
  off = pull_until(tab, 30)
  tab.close()
  wait(1h)
  later = open_tab("/")
  expect status(later) == "{900 - off} stitches left | Stop as early as you dare."
  wait(1s)
  later.click("Stop the thread")
  stop = stitches_off(later)
  expect off + 14 <= stop <= off + 16 and later.is_visible("So, who’s in there?")
  later.reload()
  later.click("Bear")
  expect text(later, "#score, #stake") == "This evening {900 - stop} | +{900 - stop} points"
}

test "a thread that has run out comes back with no wool, and can still be answered" {
  set_time_limit(240s)
  tab = open_suit(10)
  _ = pull_until(tab, 900)
  tab.reload()
  expect status(tab) == "0 stitches left | {welcome}"
  tab.click("Wolf")
  expect status(tab) == "+0 points | Well spotted! It was the Wolf."
  expect text(tab, "#message p") == "You stopped 705 stitches after the tail had settled it."
}

test "a mistyped link is no link, so it brings the round back" {
  set_time_limit(120s)
  tab = open_suit(10)
  stop_at(tab, 215)
  go_to(tab, "/?suit=7.")
  expect status(tab) == "685 stitches left | {welcome}"
  tab.click("Wolf")
  expect text(tab, "#stake") == "+685 points"
}

test "an answered round doesn't come back, and one that wouldn't have counted still doesn't" {
  set_time_limit(120s)
  tab = open_suit(7)
  pull_exactly(tab, 141)
  tab.click("Bear")
  tab.reload()
  expect status(tab) == fresh and text(tab, "#score") == "This evening 759"
  go_to_suit(tab, 7)
  stop_at(tab, 200)
  tab.reload()
  expect status(tab) == "700 stitches left | {welcome}"
  tab.click("Bear")
  expect text(tab, "#score, #stake") == "This evening 759 | 700 not counted"
}

test "a link deals its own suit, and the round waits until another thread is pulled" {
  set_time_limit(240s)
  tab = open_suit(10)
  stop_at(tab, 215)
  go_to_suit(tab, 10)
  expect status(tab) == "900 stitches left | Your round of this suit is waiting."
  go_to_suit(tab, 8)
  expect status(tab) == fresh and tab.is_visible("Portly Goat")
  go_to(tab, "/")
  expect status(tab) == "685 stitches left | {welcome}"
  go_to_suit(tab, 8)
  stop_at(tab, 380)
  tab.reload()
  expect status(tab) == "520 stitches left | {welcome}"
  tab.click("Portly Goat")
  expect text(tab, "#stake") == "+520 points"
  tab.reload()
  expect status(tab) == fresh
}

test "a drill's round isn't kept, and its pull drops the one that was" {
  set_time_limit(120s)
  tab = open_suit(10)
  if each(false, true) { stop_at(tab, 7) }
  go_to_suit(tab, 7)
  start_drill(tab, "horns")
  stop_at(tab, 7)
  tab.reload()
  expect status(tab) == fresh and text(tab, "#drill") == "" and tab.is_visible("Cat-tailed Bear")
  go_to(tab, "/")
  expect status(tab) == fresh
}

// The evening and the notebook, as they're shown and as they're saved.
fn records(tab: BrowserTab) -> (Text, Text?) {
  (text(tab, ".scoreboard, #reliance, tbody, #totals"), tab.stored(:local, "journal"))
}

test "coming back changes nothing in the evening or the notebook until the answer" {
  set_time_limit(120s)
  tab = open_after_four_answers()
  _ = pull_until(tab, 1)
  if each(false, true) { tab.click("Stop the thread") }
  before = records(tab)
  for _ in 0..2 {
    tab.reload()
    wait(500ms)
    expect records(tab) == before
  }

  total = 1500 + 900 - stitches_off(tab)
  tab.click("Bear")
  expect text(tab, "#nightfall") == "Your best evening {total.with_commas()}"
}

test "a round that can't be read gives way to a fresh suit, and harms no answer" {
  set_time_limit(120s)
  tab = open_after_four_answers()
  stop_at(tab, 7)
  before = records(tab)
  (round, saved) = saved_round(tab)
  key = each(round, "round.pulled")
  for damaged in [Text(`{broken`), "", "null", `{}`, saved.replace(`"off":7`, `"off":901`)] {
    tab.store(:local, key, damaged, is_heard: false)
    tab.reload()
    expect (damaged, status(tab)) == (damaged, fresh) and records(tab) == before
  }

  stop_at(tab, 7)
  tab.reload()
  expect status(tab) == "893 stitches left | {welcome}"
}

test "once a save has failed, neither an earlier stitch nor an earlier round comes back" {
  set_time_limit(120s)
  tab = open_after_four_answers()
  _ = pull_until(tab, 1)
  before = records(tab)
  failing = each("stitch", "stop", "pull")
  if failing == "pull" { go_to_suit(tab, 8) }
  tab.set_storage_full(true)
  if failing == "stitch" { wait(1s) } else { tab.click(css("#advance")) }
  go_to(tab, "/")
  expect status(tab) == fresh and records(tab) == before
}

test "in any window, the welcome leaves the pen, the main button and the suspects their room" {
  set_time_limit(120s)
  tab = open_suit(6648)
  stop_at(tab, 7)
  tab.reload()
  expect tab.is_visible(welcome)
  for (width, height) in window_sizes() + [(360, 720), (390, 800), (1280, 720), (1280, 800)] {
    expect_game_fits(tab, width, height, if_roomy: ".suspects button")
  }
}

test "a running round that has come back runs on and counts, even if nothing more can be saved" {
  set_time_limit(120s)
  tab = open_suit(7)
  off = pull_until(tab, 1)
  tab.set_storage_full(true)
  tab.reload()
  wait(1s)
  left = 900 - stitches_off(tab)
  expect left < 890 - off and tab.is_visible("Stop the thread")
  tab.set_storage_full(false)
  tab.click("Bear")
  expect text(tab, "#score, #stake") == "This evening {left} | +{left} points"
}
