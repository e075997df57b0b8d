import test_tabs { BrowserTab, css }

import ./player {
  all_stored, forget_answers, is_on_screen, next_suit, open_on_journal, open_suit, pull_exactly,
  pull_until, saved_round, stop_at, text, window_sizes,
}

with test_tabs

const notice = "Your saved answers couldn’t be read, so the notebook starts again."

const empty_journal = `{"entries":[],"pulls":[],"last_drills":[]}`

// This leaves out the two random ids that say which round comes back.
fn stored_texts(tab: BrowserTab) -> List<Text> {
  var stored = all_stored(tab)
  stored.retain((key, _) => key is not "round.pulled" | "round.answered")
  stored.values()
}

test "a journal that can't be read is reported, until another has been started" {
  set_time_limit(120s)
  tab = open_on_journal(`{broken`)
  expect tab.is_visible(notice)
  pull_exactly(tab, 140)
  tab.click("Bear")
  tab.reload()
  expect text(tab, "#score") == "This evening 760" and not tab.is_visible(notice)
}

test "forgetting also erases the copy of a journal that couldn't be read" {
  set_time_limit(120s)
  tab = open_on_journal(`{broken`)
  pull_exactly(tab, 140)
  tab.click("Bear")
  tab.reload()
  tab.click("Forget my answers")
  tab.click("Cancel")
  expect stored_texts(tab).any(stored => stored.contains(`{broken`))
  forget_answers(tab)
  expect stored_texts(tab).filter(stored => stored.contains(`{broken`)) == []
}

test "damaged text can be forgotten with no answer, before it's been copied or after" {
  set_time_limit(120s)
  tab = open_on_journal(each(`{broken`, ""))
  steps = each(0..3)
  if steps >= 1 { stop_at(tab, 7) }
  if steps >= 2 { tab.reload() }
  left: List<Text> = if steps == 0 { [] } else { [empty_journal, saved_round(tab).1] }
  forget_answers(tab)
  expect stored_texts(tab) == left
  expect not tab.is_visible("Forget my answers") and not tab.is_visible(notice)
}

test "damaged text is forgotten even if nothing can be saved" {
  tab = open_on_journal(`{broken`)
  tab.set_storage_full(true)
  if each(false, true) { _ = pull_until(tab, 1) }
  forget_answers(tab)
  expect stored_texts(tab) == []
}

test "forgetting is offered only while there's something to erase, whichever tab erases it" {
  set_time_limit(120s)
  (first, second) = (open_suit(7), open_suit(5))
  _ = pull_until(first, 1)
  expect not first.is_visible("Forget my answers")
  first.store(:local, "journal", `{broken`)
  _ = pull_until(second, 1)
  expect first.is_visible("Forget my answers")
  forget_answers(second)
  expect not first.is_visible("Forget my answers")
}

const one_answer = `{"entries":[{"number":1,"verdict":"sure","points":5,"lag":0,"showing":[]}]`

test "the notice comes just when saved answers are lost, whatever the damage" {
  set_time_limit(120s)
  tab = open_suit(7)
  expect not tab.is_visible(notice)
  for (before, is_lost) in [
    (one_answer + "}", false),
    (one_answer + `,"newer":1}`, false),
    (`{}`, false),
    (one_answer, true),
    (one_answer.replace("sure", "odd") + "}", true),
    ("", true),
    ("null", true),
  ] {
    tab.store(:local, "journal", before, is_heard: false)
    tab.reload()
    expect (before, tab.is_visible(notice)) == (before, is_lost)
  }
}

test "in any window, the notice shows without scrolling, and leaves the main button clear" {
  set_time_limit(120s)
  tab = open_on_journal(`{broken`)
  for (width, height) in window_sizes() {
    tab.resize(width, height)
    box = tab.bounding_box(css(".toast", showing: notice))
    expect (width, height, is_on_screen(box, width, height)) == (width, height, true)
    expect (width, height, box.overlaps(tab.bounding_box(css("#advance"))))
      == (width, height, false)
  }
}

test "the notice doesn't cover the pen while the thread runs, even if nothing can be saved" {
  set_time_limit(120s)
  tab = open_on_journal(`{broken`)
  tab.set_storage_full(each(false, true))
  expect tab.is_visible(notice)
  _ = pull_until(tab, 1)
  expect not tab.is_visible(notice)
}

test "a round that comes back to a damaged journal gets the notice once its thread has stopped" {
  set_time_limit(120s)
  tab = open_suit(7)
  _ = pull_until(tab, 1)
  tab.store(:local, "journal", `{broken`)
  tab.reload()
  expect tab.is_visible("Stop the thread") and not tab.is_visible(notice)
  if each(false, true) {
    tab.click("Stop the thread")
    expect tab.is_visible(notice)
    tab.reload()
    expect tab.is_visible(notice)
    forget_answers(tab)
  } else {
    tab.press("1")
    expect tab.is_visible(notice)
    next_suit(tab)
  }

  expect not tab.is_visible(notice)
}

test "after a yes to forgetting, only an empty journal is stored, whatever was there before" {
  set_time_limit(120s)
  before = each(Text(`{broken`), one_answer + "}", one_answer + `,"newer":1}`)
  tab = open_on_journal(before)
  _ = pull_until(tab, 1)
  tab.click("Bear")
  tab.click("Forget my answers")

  // Another tab may also put it back while the question is open.
  if each(false, true) { tab.store(:local, "journal", before) }
  tab.click("Forget")
  expect stored_texts(tab) == [empty_journal]
}

test "forgetting erases the rounds that were dropped" {
  set_time_limit(120s)
  tab = open_suit(10)
  tab.store(:local, "round", `{"id":"a","number":5,"off":150,"is_stopped":true}`)
  stop_at(tab, 7)
  tab.visit("/?suit=7")
  _ = pull_until(tab, 1)
  tab.click("Bear")
  forget_answers(tab)
  expect stored_texts(tab) == [empty_journal]
}
