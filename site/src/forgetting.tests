import test_tabs { BrowserTab }

import ./player {
  all_stored, damage_notice, forget_answers, go_to_suit, one_answer, open_after_four_answers,
  open_on_journal, open_suit, pull_exactly, pull_until, saved_round, status, stop_at, text, welcome,
}

with test_tabs

const empty_journal = `{"entries":[],"pulls":[],"last_drills":[]}`

// This leaves out the two random ids that say which round comes back.
fn stored_texts(tab: BrowserTab) -> List<Text> {
  var stored = all_stored(tab)
  stored.retain((key, _) => key is not "round.pulled" | "round.answered")
  stored.values()
}

test "answers are forgotten only after a yes" {
  tab = open_after_four_answers()
  tab.click("Forget my answers")
  tab.click("Cancel")
  expect text(tab, "#score") == "This evening 1,500"
  forget_answers(tab)
  tab.reload()
  expect text(tab, "#score, #totals, .part-label:has(strong)") == "This evening 0"
}

test "forgetting is offered only while there's something to erase, whichever tab erases it" {
  set_time_limit(120s)
  (first, second) = (open_suit(7), open_suit(5))
  _ = pull_until(first, 1)
  expect not first.is_visible("Forget my answers")
  first.store(:local, "journal", `{broken`)
  _ = pull_until(second, 1)
  expect first.is_visible("Forget my answers")
  forget_answers(second)
  expect not first.is_visible("Forget my answers")
}

test "after a yes to forgetting, only an empty journal is stored, whatever was there before" {
  set_time_limit(120s)
  before = each(Text(`{broken`), one_answer + "}", one_answer + `,"newer":1}`)
  tab = open_on_journal(before)
  _ = pull_until(tab, 1)
  tab.click("Bear")
  tab.click("Forget my answers")

  // Another tab may also put it back while the question is open.
  if each(false, true) { tab.store(:local, "journal", before) }
  tab.click("Forget")
  expect stored_texts(tab) == [empty_journal]
}

test "forgetting erases the rounds that were dropped" {
  set_time_limit(120s)
  tab = open_suit(10)
  tab.store(:local, "round", `{"id":"a","number":5,"off":150,"is_stopped":true}`)
  stop_at(tab, 7)
  tab.visit("/?suit=7")
  _ = pull_until(tab, 1)
  tab.click("Bear")
  forget_answers(tab)
  expect stored_texts(tab) == [empty_journal]
}

test "forgetting the answers leaves the round" {
  set_time_limit(120s)
  tab = open_suit(7)
  pull_exactly(tab, 141)
  tab.click("Bear")
  go_to_suit(tab, 30)
  stop_at(tab, 100)
  forget_answers(tab)
  tab.reload()
  expect status(tab) == "800 stitches left | {welcome}"
  tab.click("Fox")
  expect text(tab, "#score, #stake") == "This evening 800 | +800 points"
}

test "forgetting also erases the copy of a journal that couldn't be read" {
  set_time_limit(120s)
  tab = open_on_journal(`{broken`)
  pull_exactly(tab, 140)
  tab.click("Bear")
  tab.reload()
  tab.click("Forget my answers")
  tab.click("Cancel")
  expect stored_texts(tab).any(stored => stored.contains(`{broken`))
  forget_answers(tab)
  expect stored_texts(tab).filter(stored => stored.contains(`{broken`)) == []
}

test "damaged text can be forgotten with no answer, before it's been copied or after" {
  set_time_limit(120s)
  tab = open_on_journal(each(`{broken`, ""))
  steps = each(0..3)
  if steps >= 1 { stop_at(tab, 7) }
  if steps >= 2 { tab.reload() }
  left: List<Text> = if steps == 0 { [] } else { [empty_journal, saved_round(tab).1] }
  forget_answers(tab)
  expect stored_texts(tab) == left
  expect not tab.is_visible("Forget my answers") and not tab.is_visible(damage_notice)
}

test "damaged text is forgotten even if nothing can be saved" {
  tab = open_on_journal(`{broken`)
  tab.set_storage_full(true)
  if each(false, true) { _ = pull_until(tab, 1) }
  forget_answers(tab)
  expect stored_texts(tab) == []
}
