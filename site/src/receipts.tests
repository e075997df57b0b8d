import test_tabs { BrowserTab }

import ./player { name_suspect, next_suit, open_suit, pull_seven_stitches, pull_until, text }

with test_tabs

fn answer_suit_7() -> BrowserTab {
  tab = open_suit(7)
  pull_seven_stitches(tab)
  tab.click("Bear")
  tab
}

test "an answer that was saved over goes back in the journal, and outlasts its receipt" {
  set_time_limit(120s)
  tab = answer_suit_7()
  tab.store(:local, "journal", `{"entries":[],"pulls":[7,10]}`)
  expect text(tab, "#score") == "This evening 893"
  for _ in 0..5 {
    next_suit(tab)
    _ = pull_until(tab, 1)
    name_suspect(tab, false)
  }

  receipts = tab.stored_keys(:local).filter(key => key.starts_with(prefix))
  expect receipts.size == 5 and not receipts.has("{prefix}7")
  tab.reload()
  expect text(tab, "#best") == "Best 893"
}

test "a receipt brings nothing back to a journal that's been emptied, erased or damaged" {
  set_time_limit(120s)
  tab = answer_suit_7()
  tab.store(:local, "journal", each(some(Text(`{"entries":[]}`)), none, some(Text(`{broken`))))
  tab.reload()
  expect text(tab, "#score") == "This evening 0"
  _ = pull_until(tab, 1)
  tab.reload()
  expect text(tab, "#score, #totals") == "This evening 0"
}

test "a receipt that can't be read harms no answer" {
  tab = answer_suit_7()
  tab.store(:local, "{prefix}7", `{broken`)
  tab.reload()
  expect text(tab, "#score") == "This evening 893"
}
