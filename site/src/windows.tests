// Two windows that save at the same moment. A browser tells each of the other's saves a little
// late, so both can act on what's out of date, and the later save of a key wins.
import test_tabs { BrowserTab, open_blank_tab, wait }

import ./player { pull_until, stitches_off, text }

with test_tabs

// Each window has storage of its own here, and hears of the other's saves only from `exchange`.
type Windows { first: BrowserTab, second: BrowserTab, agreed: Map<Text, Text> = Map() }

fn Windows.new() -> Windows {
  Windows { first: open_blank_tab(browser: "first"), second: open_blank_tab(browser: "second") }
}

fn all_stored(tab: BrowserTab) -> Map<Text, Text> {
  Map.of(tab.stored_keys(:local), key => (key, tab.stored(:local, key) else ""))
}

// Where both windows have changed a key, the one that's `later` has its way.
fn Windows.exchange(edit self, later: BrowserTab) {
  earlier = if later == @first { @second } else { @first }
  (early, late) = (all_stored(earlier), all_stored(later))
  for key in Set.of(early.keys() + late.keys() + @agreed.keys()) {
    value: Text? = if late.get(key) != @agreed.get(key) { late.get(key) } else { early.get(key) }
    if early.get(key) != value { earlier.store(:local, key, value) }
    if late.get(key) != value { later.store(:local, key, value) }
    if value is some(saved) { @agreed[key] = saved } else { _ = @agreed.swap_remove(key) }
  }
}

fn go_to(tab: BrowserTab, address: Str) {
  tab.visit(address)
  tab.set_frame_rate(10)
}

test "an answer stays when the round's other window hears that it's over before hearing why" {
  set_time_limit(120s)
  var windows = Windows()
  Windows { first, second, .. } = copy windows
  go_to(first, "/?suit=7")
  _ = pull_until(first, 1)
  windows.exchange(first)
  go_to(second, "/")
  (answering, other) = each((first, second), (second, first))
  other.hide()
  wait(1s)
  windows.exchange(answering)
  other.show()

  points = 900 - stitches_off(answering)
  answering.click("Bear")
  for key in other.stored_keys(:local) {
    if answering.stored(:local, key) is none { other.store(:local, key, none) }
  }

  wait(200ms)
  windows.exchange(other)
  expect text(answering, "#stake") == "+{points} points"
  for tab in [answering, other] {
    expect text(tab, "#score") == "This evening {points}"
    tab.reload()
    expect text(tab, "#score") == "This evening {points}"
  }
}
