// Two windows that save at the same moment. A browser tells each of the other's saves a little
// late, so both can act on what's out of date, and the later save of a key wins.
import test_tabs { BrowserTab, open_blank_tab, wait }

import ./player {
  all_stored, go_to, go_to_suit, next_suit, pull_until, run_on_to, start_drill, status,
  stitches_off, text, welcome,
}

with test_tabs

// Each window has storage of its own here, and hears of the other's saves only from `exchange`.
type Windows { first: BrowserTab, second: BrowserTab, agreed: Map<Text, Text> = Map() }

fn Windows.new() -> Windows {
  Windows { first: open_blank_tab(browser: "first"), second: open_blank_tab(browser: "second") }
}

// Where both windows have changed a key, the one that's `later` has its way.
fn Windows.exchange(edit self, later: BrowserTab) {
  earlier = if later == @first { @second } else { @first }
  (early, late) = (all_stored(earlier), all_stored(later))
  for key in Set.of(early.keys() + late.keys() + @agreed.keys()) {
    value: Text? = if late.get(key) != @agreed.get(key) { late.get(key) } else { early.get(key) }
    if early.get(key) != value { earlier.store(:local, key, value) }
    if late.get(key) != value { later.store(:local, key, value) }
    if value is some(saved) { @agreed[key] = saved } else { _ = @agreed.swap_remove(key) }
  }
}

test "an answer stays when the round's other window hears that it's over before hearing why" {
  set_time_limit(120s)
  var windows = Windows()
  Windows { first, second, .. } = copy windows
  go_to_suit(first, 7)
  _ = pull_until(first, 1)
  windows.exchange(first)
  go_to(second, "/")
  (answering, other) = each((first, second), (second, first))
  other.hide()
  run_on_to(answering, 141)
  windows.exchange(answering)
  other.show()

  answering.click("Bear")
  for key in other.stored_keys(:local) {
    if answering.stored(:local, key) is none { other.store(:local, key, none) }
  }

  wait(200ms)
  windows.exchange(other)
  expect text(answering, "#stake") == "+759 points"
  for tab in [answering, other] {
    expect text(tab, "#score") == "This evening 759"
    tab.reload()
    expect text(tab, "#score") == "This evening 759"
    expect text(tab, "#totals").starts_with("In all: 1 sure, 0 lucky and 0 wrong.")
  }
}

// Everything that a window can do that saves something.
type Deed =
  | run_on
  | stop
  | reload
  | pull
  | pull_suit_7
  | answer
  | pull_in_drill
  | finish_drill
  | forget

// Brings a window to where one more step will do the deed.
fn get_ready(tab: BrowserTab, deed: Deed) {
  go_to_suit(tab, if deed == :pull_suit_7 { 7 } else { 10 })
  if deed is :pull_in_drill | :finish_drill { start_drill(tab, "tail") }
  if deed is :pull | :pull_suit_7 | :pull_in_drill { return }
  _ = pull_until(tab, 1)
  if deed == :forget {
    tab.press("1")
    tab.click("Forget my answers")
  }

  if deed != :finish_drill { return }
  for _ in 0..4 {
    tab.press("1")
    next_suit(tab)
    _ = pull_until(tab, 1)
  }
}

fn carry_out(tab: BrowserTab, deed: Deed) {
  match deed {
    :run_on => wait(300ms)
    :stop => tab.click("Stop the thread")
    :reload => tab.reload()
    :pull | :pull_suit_7 | :pull_in_drill => tab.click("Pull the thread")
    :answer => tab.click("Wolf")
    :finish_drill => tab.press("1")
    :forget => tab.click("Forget")
  }
}

fn points_shown(tab: BrowserTab) -> Int {
  if text(tab, "#stake").ends_with("points") { 900 - stitches_off(tab) } else { 0 }
}

test "a counted answer stays, whatever else but forgetting another window does at that moment" {
  set_time_limit(240s)
  deed = each(Deed.all.filter(other => other != :forget))
  var windows = Windows()
  Windows { first, second, .. } = copy windows
  get_ready(second, deed)
  windows.exchange(second)
  go_to_suit(first, 7)
  _ = pull_until(first, 1)
  windows.exchange(first)

  first.click("Bear")
  carry_out(second, deed)
  total = points_shown(first) + points_shown(second)
  expect points_shown(first) > 0 and (points_shown(second) > 0) == (deed == :answer)

  // Neither page is still there to put anything right.
  for tab in [first, second] { go_to_suit(tab, 5) }

  windows.exchange(if deed == :answer { each(first, second) } else { second })
  for tab in [first, second] { expect text(tab, "#score strong") == total.with_commas() }

  first.reload()
  expect text(first, "#score strong") == total.with_commas()
}

test "a stopped dare comes back though an earlier thread ran on, and both rounds count" {
  set_time_limit(120s)
  var windows = Windows()
  Windows { first, second, .. } = copy windows
  go_to_suit(first, 7)
  _ = pull_until(first, 1)
  windows.exchange(first)
  go_to_suit(second, 10)
  second.click("Pull the thread")
  wait(200ms)
  windows.exchange(first)

  first.hide()
  run_on_to(second, 215)
  second.click("Stop the thread")
  second.reload()
  expect status(second) == "685 stitches left | {welcome}"
  second.click("Wolf")
  expect text(second, "#stake") == "+685 points"

  windows.exchange(second)
  first.show()
  wait(500ms)
  points = 900 - stitches_off(first)
  first.click("Bear")
  expect text(first, "#score strong, #stake") == "{(685 + points).with_commas()} | +{points} points"
}

fn comes_back(tab: BrowserTab) -> Text {
  go_to(tab, "/")
  if tab.is_visible("Pull the thread") { "nothing" } else { text(tab, "#stake, .name") }
}

test "the round that comes back is the last to be pulled, whatever another window does meanwhile" {
  set_time_limit(240s)
  deed = each(Deed.all)
  var windows = Windows()
  Windows { first, second, .. } = copy windows
  get_ready(second, deed)
  windows.exchange(second)
  go_to_suit(first, 8)
  _ = pull_until(first, 1)
  first.click("Stop the thread")
  stopped = text(first, "#stake, .name")

  carry_out(second, deed)
  expected: Text = match deed {
    :pull | :pull_suit_7 => text(second, "#stake, .name")
    :pull_in_drill => "nothing"
    else => stopped
  }

  go_to_suit(second, 5)
  windows.exchange(second)
  expect comes_back(first) == expected
}

test "an answered round doesn't come back, whatever its other window does meanwhile" {
  set_time_limit(120s)
  var windows = Windows()
  Windows { first, second, .. } = copy windows
  get_ready(first, :answer)
  windows.exchange(first)
  go_to(second, "/")
  carry_out(first, :answer)
  carry_out(second, each(Deed.run_on, Deed.stop))
  for tab in [first, second] { go_to_suit(tab, 5) }

  windows.exchange(second)
  expect comes_back(first) == "nothing"
}

test "a suit that two windows pull at the same moment counts in neither" {
  set_time_limit(120s)
  var windows = Windows()
  Windows { first, second, .. } = copy windows
  for tab in [first, second] { get_ready(tab, :pull_suit_7) }

  for tab in [first, second] { carry_out(tab, :pull_suit_7) }

  for tab in each([first, second], [second, first]) {
    windows.exchange(second)
    tab.click("Bear")
    expect text(tab, "#stake").ends_with("not counted")
  }
}
