// Two tabs or windows at once. First come those that hear of each other's saves in time, and then
// those that don't. A suit that's pulled in each of two tabs is in second_pull.tests.
import test_tabs { BrowserTab, open_blank_tab, wait }

import ./player {
  all_stored, balls, forget_answers, go_to, go_to_suit, next_suit, open_in_background, open_suit,
  pull_seven_stitches, pull_straight_to, pull_until, run_on_to, saved_round, start_drill, status,
  stitches_off, text, welcome,
}

with test_tabs

test "two tabs that play at once both add to the evening" {
  set_time_limit(120s)
  (first, second) = (open_suit(5), open_suit(7))
  first.click("Pull the thread")
  second.click("Pull the thread")
  wait(500ms)
  second.click("Stag")
  first.click("Fox")
  expect balls(first)[..3] == ["wrong", "lucky", "unanswered"] and balls(second) == balls(first)
}

test "of two tabs' rounds, the one that was pulled last is kept, whatever the other goes on to do" {
  set_time_limit(120s)
  (first, second) = (open_suit(each(5, 7)), open_suit(7))
  _ = pull_until(first, 20)
  pull_seven_stitches(second)
  second.click("Stop the thread")
  wait(500ms)
  first.click("Stop the thread")
  first.press("1")
  second.reload()
  expect status(second) == "893 stitches left | {welcome}" and second.is_visible("Bear")
}

// Suit 7's thread is running in a hidden tab, and has come back in another.
fn open_twice() -> (BrowserTab, BrowserTab) {
  first = open_suit(7)
  _ = pull_until(first, 1)
  first.hide()
  second = open_blank_tab()
  go_to(second, "/")
  (first, second)
}

test "a round that comes back in a second tab can't be used to look under the first one's wool" {
  set_time_limit(120s)
  (first, second) = open_twice()
  wait(2s)
  second.hide()
  off = stitches_off(second)
  first.show()
  first.click("Bear")
  expect off > 30
    and text(first, "#score, #stake") == "This evening {900 - off} | +{900 - off} points"
  second.show()
  second.click("Bear")
  expect text(second, "#score, #stake") == "This evening {900 - off} | {900 - off} not counted"
}

test "two tabs that have one round pull its thread at the usual pace, and a stop holds in both" {
  set_time_limit(120s)
  (first, second) = open_twice()
  first.show()
  wait(2s)
  (stopping, other) = each((first, second), (second, first))
  stopping.click("Stop the thread")
  off = stitches_off(stopping)
  wait(1s)
  expect 35 <= off <= 39 and status(other) == "{900 - off} stitches left | So, who’s in there?"
  other.click("Bear")
  expect text(other, "#stake") == "+{900 - off} points"
}

test "a tab that hasn't heard how far its round has gone finds out before it moves" {
  set_time_limit(120s)
  tab = open_suit(7)
  pull_seven_stitches(tab)
  (key, saved) = saved_round(tab)
  tab.store(:local, key, saved.replace(`"off":7`, `"off":300`), is_heard: false)
  (control, stake) = each(("Stop the thread", "600 stitches left"), ("Bear", "+600 points"))
  tab.click(control)
  expect text(tab, "#stake") == stake
}

test "a stop that another tab saves over is saved again, and no wool comes back" {
  tab = open_suit(7)
  pull_seven_stitches(tab)
  (key, running) = saved_round(tab)
  tab.click("Stop the thread")
  tab.store(:local, key, running.replace(`"off":7`, `"off":8`))
  tab.reload()
  expect status(tab) == "892 stitches left | {welcome}"
}

// Suit 7 is left at 150, and comes back in this many background tabs. Then suit 8 earns 520.
fn play_a_dare_over(restored: Int) -> List<BrowserTab> {
  closed = open_suit(7)
  pull_straight_to(closed, 150)
  closed.close()
  dare = open_suit(8)
  tabs = List.filled_by(restored, _ => open_in_background())
  pull_straight_to(dare, 380)
  dare.click("Portly Goat")
  expect text(dare, "#stake") == "+520 points"
  dare.hide()
  tabs
}

test "a round that comes back in a background tab counts, though a dare is played first" {
  set_time_limit(120s)
  tab = play_a_dare_over(1)[0]
  tab.show()
  run_on_to(tab, 200)
  tab.click("Bear")
  expect text(tab, "#score, #stake") == "This evening 1,220 | +700 points"
}

test "a round that's pulled once counts, for just the wool that none of its tabs has taken off" {
  set_time_limit(240s)
  pulling = open_suit(7)
  _ = pull_until(pulling, 1)
  pulling.hide()
  tabs = [pulling, open_in_background()]
  var furthest = stitches_off(pulling)
  for is_dropped in [false, true] {
    if is_dropped { open_suit(5).click("Pull the thread") }
    running = tabs.get(each(0..=2)) else continue
    running.show()
    wait(500ms)
    running.hide()
    expect stitches_off(running) > furthest
    furthest = stitches_off(running)
  }

  answering = tabs[each(0, 1)]
  answering.show()

  // A tab that's shown again may get a frame at once.
  off = stitches_off(answering)
  expect furthest <= off <= furthest + 2
  answering.click("Bear")
  expect text(answering, "#stake") == "+{900 - off} points"
}

test "a dropped round's two background tabs share its thread, even once answers are forgotten" {
  set_time_limit(240s)
  [peeking, answering] = play_a_dare_over(2) else panic("there are two")
  peeking.show()
  if each(false, true) { forget_answers(peeking) }

  run_on_to(peeking, 300)
  peeking.close()
  answering.show()
  answering.click("Bear")
  expect text(answering, "#stake") == "+600 points"
}

// Two windows that save at the same moment. A browser tells each of the other's saves a little
// late, so both can act on what's out of date, and the later save of a key wins. Each window has
// storage of its own here, and hears of the other's saves only from `exchange`.
type Windows { first: BrowserTab, second: BrowserTab, agreed: Map<Text, Text> = Map() }

fn Windows.new() -> Windows {
  Windows { first: open_blank_tab(browser: "first"), second: open_blank_tab(browser: "second") }
}

// Where both windows have changed a key, the one that's `later` has its way.
fn Windows.exchange(edit self, later: BrowserTab) {
  earlier = if later == @first { @second } else { @first }
  (early, late) = (all_stored(earlier), all_stored(later))
  for key in Set.of(early.keys() + late.keys() + @agreed.keys()) {
    value: Text? = if late.get(key) != @agreed.get(key) { late.get(key) } else { early.get(key) }
    if early.get(key) != value { earlier.store(:local, key, value) }
    if late.get(key) != value { later.store(:local, key, value) }
    if value is some(saved) { @agreed[key] = saved } else { _ = @agreed.swap_remove(key) }
  }
}

test "an answer stays when the round's other window hears that it's over before hearing why" {
  set_time_limit(120s)
  var windows = Windows()
  Windows { first, second, .. } = copy windows
  go_to_suit(first, 7)
  _ = pull_until(first, 1)
  windows.exchange(first)
  go_to(second, "/")
  (answering, other) = each((first, second), (second, first))
  other.hide()
  run_on_to(answering, 141)
  windows.exchange(answering)
  other.show()

  answering.click("Bear")
  for key in other.stored_keys(:local) {
    if answering.stored(:local, key) is none { other.store(:local, key, none) }
  }

  wait(200ms)
  windows.exchange(other)
  expect text(answering, "#stake") == "+759 points"
  for tab in [answering, other] {
    expect text(tab, "#score") == "This evening 759"
    tab.reload()
    expect text(tab, "#score") == "This evening 759"
    expect text(tab, "#totals").starts_with("In all: 1 sure, 0 lucky and 0 wrong.")
  }
}

// Everything that a window can do that saves something.
type Deed =
  | run_on
  | stop
  | reload
  | pull
  | pull_suit_7
  | answer
  | pull_in_drill
  | finish_drill
  | forget

// Brings a window to where one more step will do the deed.
fn get_ready(tab: BrowserTab, deed: Deed) {
  go_to_suit(tab, if deed == :pull_suit_7 { 7 } else { 10 })
  if deed is :pull_in_drill | :finish_drill { start_drill(tab, "tail") }
  if deed is :pull | :pull_suit_7 | :pull_in_drill { return }
  _ = pull_until(tab, 1)
  if deed == :forget {
    tab.press("1")
    tab.click("Forget my answers")
  }

  if deed != :finish_drill { return }
  for _ in 0..4 {
    tab.press("1")
    next_suit(tab)
    _ = pull_until(tab, 1)
  }
}

fn carry_out(tab: BrowserTab, deed: Deed) {
  match deed {
    :run_on => wait(300ms)
    :stop => tab.click("Stop the thread")
    :reload => tab.reload()
    :pull | :pull_suit_7 | :pull_in_drill => tab.click("Pull the thread")
    :answer => tab.click("Wolf")
    :finish_drill => tab.press("1")
    :forget => tab.click("Forget")
  }
}

fn points_shown(tab: BrowserTab) -> Int {
  if text(tab, "#stake").ends_with("points") { 900 - stitches_off(tab) } else { 0 }
}

test "a counted answer stays, whatever else but forgetting another window does at that moment" {
  set_time_limit(240s)
  deed = each(Deed.all.filter(other => other != :forget))
  var windows = Windows()
  Windows { first, second, .. } = copy windows
  get_ready(second, deed)
  windows.exchange(second)
  go_to_suit(first, 7)
  _ = pull_until(first, 1)
  windows.exchange(first)

  first.click("Bear")
  carry_out(second, deed)
  total = points_shown(first) + points_shown(second)
  expect points_shown(first) > 0 and (points_shown(second) > 0) == (deed == :answer)

  // Neither page is still there to put anything right.
  for tab in [first, second] { go_to_suit(tab, 5) }

  windows.exchange(if deed == :answer { each(first, second) } else { second })
  for tab in [first, second] { expect text(tab, "#score strong") == total.with_commas() }

  first.reload()
  expect text(first, "#score strong") == total.with_commas()
}

test "a stopped dare comes back though an earlier thread ran on, and both rounds count" {
  set_time_limit(120s)
  var windows = Windows()
  Windows { first, second, .. } = copy windows
  go_to_suit(first, 7)
  _ = pull_until(first, 1)
  windows.exchange(first)
  go_to_suit(second, 10)
  second.click("Pull the thread")
  wait(200ms)
  windows.exchange(first)

  first.hide()
  run_on_to(second, 215)
  second.click("Stop the thread")
  second.reload()
  expect status(second) == "685 stitches left | {welcome}"
  second.click("Wolf")
  expect text(second, "#stake") == "+685 points"

  windows.exchange(second)
  first.show()
  wait(500ms)
  points = 900 - stitches_off(first)
  first.click("Bear")
  expect text(first, "#score strong, #stake") == "{(685 + points).with_commas()} | +{points} points"
}

fn comes_back(tab: BrowserTab) -> Text {
  go_to(tab, "/")
  if tab.is_visible("Pull the thread") { "nothing" } else { text(tab, "#stake, .name") }
}

test "the round that comes back is the last to be pulled, whatever another window does meanwhile" {
  set_time_limit(240s)
  deed = each(Deed.all)
  var windows = Windows()
  Windows { first, second, .. } = copy windows
  get_ready(second, deed)
  windows.exchange(second)
  go_to_suit(first, 8)
  _ = pull_until(first, 1)
  first.click("Stop the thread")
  stopped = text(first, "#stake, .name")

  carry_out(second, deed)
  expected: Text = match deed {
    :pull | :pull_suit_7 => text(second, "#stake, .name")
    :pull_in_drill => "nothing"
    else => stopped
  }

  go_to_suit(second, 5)
  windows.exchange(second)
  expect comes_back(first) == expected
}

test "an answered round doesn't come back, whatever its other window does meanwhile" {
  set_time_limit(120s)
  var windows = Windows()
  Windows { first, second, .. } = copy windows
  get_ready(first, :answer)
  windows.exchange(first)
  go_to(second, "/")
  carry_out(first, :answer)
  carry_out(second, each(Deed.run_on, Deed.stop))
  for tab in [first, second] { go_to_suit(tab, 5) }

  windows.exchange(second)
  expect comes_back(first) == "nothing"
}

test "a suit that two windows pull at the same moment counts in neither" {
  set_time_limit(120s)
  var windows = Windows()
  Windows { first, second, .. } = copy windows
  for tab in [first, second] { get_ready(tab, :pull_suit_7) }

  for tab in [first, second] { carry_out(tab, :pull_suit_7) }

  for tab in each([first, second], [second, first]) {
    windows.exchange(second)
    tab.click("Bear")
    expect text(tab, "#stake").ends_with("not counted")
  }
}
