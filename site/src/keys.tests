import test_tabs { BrowserTab, css, wait }

import ./player {
  forget_answers, next_suit, open_after_four_answers, open_suit, pull_until, start_drill, text,
  window_sizes,
}

with test_tabs

test "a round can be played by keys alone" {
  tab = open_suit(5)
  for (key, heading) in [
    ("5", "That is not a sheep."),
    ("space", "Stop as early as you dare."),
    ("space", "So, who’s in there?"),
    ("7", "So, who’s in there?"),
    ("5", "Lucky! It was the Fox."),
    ("space", "That is not a sheep."),
  ] {
    tab.press(key)
    wait(500ms)
    expect text(tab, "#message h2") == heading
  }
}

test "a key that's held down doesn't spend the stop" {
  key = each("space", "enter")
  tab = open_suit(5)
  tab.focus("Pull the thread")
  tab.key_down(key)
  wait(1s)
  tab.key_repeat(key)
  tab.key_up(key)
  expect tab.is_visible("Stop the thread")
}

test "a digit that's still held from the last suit doesn't answer the next" {
  tab = open_suit(5)
  _ = pull_until(tab, 1)
  tab.key_down("5")
  next_suit(tab)
  tab.click("Pull the thread")
  tab.key_repeat("5")
  expect text(tab, "#message h2") == "Stop as early as you dare."
}

fn expect_repeats_do_nothing(tab: BrowserTab, held: [Text]) {
  wait(500ms)
  shown = text(tab, "#message, #legend")
  for key in held {
    tab.key_repeat(key)
    expect (key, text(tab, "#message, #legend")) == (key, shown)
  }
}

test "no key's repeats do anything, at any point in a round" {
  set_time_limit(120s)
  tab = open_suit(7)
  tab.focus("Pull the thread")
  var held = List<Text>()
  for key in ["1", "2", "3", "4", "5", "6", "space", "enter"] {
    tab.key_down(key)
    held.push(key)
    expect_repeats_do_nothing(tab, held)
  }

  // The space bar has pulled the thread, and Enter has stopped it.
  expect tab.is_visible("So, who’s in there?")
  for control in ["Bear", "Next suit"] {
    tab.click(control)
    expect_repeats_do_nothing(tab, held)
  }
}

test "the space bar names the suspect that has the focus, and then deals the next suit" {
  tab = open_suit(5)
  _ = pull_until(tab, 1)
  tab.press_in("Fox", "space")
  expect text(tab, "#message h2") == "Lucky! It was the Fox."
  tab.press("space")
  expect text(tab, "#message h2") == "That is not a sheep."
}

test "the space bar still presses the notebook's buttons" {
  tab = open_after_four_answers()
  tab.press_in("Forget my answers", "space")
  tab.click("Cancel")
  expect text(tab, "#message h2") == "That is not a sheep."
}

test "the space bar pulls the thread after the answers have been forgotten" {
  tab = open_after_four_answers()
  forget_answers(tab)
  tab.press("space")
  expect text(tab, "#message h2") == "Stop as early as you dare."
}

// Whether the space bar does what the main button says, without the focus being moved first.
fn does_space_play(tab: BrowserTab) -> Bool {
  if tab.is_visible("Pick a suspect") { tab.press("1") }
  label = tab.name_of(css("#advance"))
  tab.press("space")
  wait(500ms)
  tab.name_of(css("#advance")) != label
}

test "the space bar plays from wherever the Tab key goes, except for other buttons" {
  set_time_limit(120s)
  tab = open_after_four_answers()
  tab.focus("Pull the thread")
  var tried = List<(Text, Bool)>()
  while not tab.is_focused("Forget my answers") {
    tab.press("tab")
    if tab.count(css("button:focus")) == 0 {
      tried.push((tab.name_of(css(":focus")), does_space_play(tab)))
    }
  }

  expect not tried.is_empty() and tried.filter(((_, plays)) => not plays) == []
}

test "the space bar plays after a click on anything that isn't a button" {
  set_time_limit(120s)
  tab = open_after_four_answers()
  for selector in ["h1", "#stage", "#reliance", "#body-map", ".note", "tbody", "#totals"] {
    tab.click(css(selector))
    expect (selector, does_space_play(tab)) == (selector, true)
  }
}

test "a narrow window still shows which digit names each suspect" {
  tab = open_suit(7)
  tab.resize(800, 900)
  _ = pull_until(tab, 1)
  tab.press("space")
  expect text(tab, "#advance small") == "Keys 1 to 6"
  expect tab.texts(css("li:has(#portrait-2) :is(kbd, .name)")) == ["3", "Stag"]
}

test "in any window, each key is printed on its button" {
  set_time_limit(120s)
  (number, digits) = each((7, "123456"), (8, "123456789"))
  tab = open_suit(number)
  for (width, height) in window_sizes() {
    tab.resize(width, height)
    printed = tab.texts(css("button :is(small, kbd)")).join("")
    expect (width, height, printed) == (width, height, "Space bar{digits}")
  }
}

test "the space bar starts or leaves a drill from its button, and then pulls the thread" {
  tab = open_suit(7)
  tab.click("Blind spots")
  tab.press_in("Drill the tail", "space")
  expect text(tab, "#drill, #message h2") == "Tail drill | That is not a sheep."
  if each(false, true) {
    tab.press_in("Leave the drill", "space")
    expect text(tab, "#drill, #message h2") == "That is not a sheep."
  }

  tab.press("space")
  expect text(tab, "#message h2") == "Stop as early as you dare."
}

test "a key that's held down on a drill's button doesn't go on to pull the thread" {
  tab = open_suit(7)
  start_drill(tab, "tail")
  tab.focus(each("Drill the ears", "Leave the drill"))
  key = each("space", "enter")
  tab.key_down(key)
  expect_repeats_do_nothing(tab, [key])
  tab.key_up(key)
  expect not tab.is_visible("Tail drill") and tab.is_visible("Pull the thread")
}
