import test_tabs { BrowserTab }

import ./player {
  fresh, name_suspect, next_suit, open_suit, pull_exactly, pull_seven_stitches, pull_until, status,
  text,
}

with test_tabs

fn answer_suit_7() -> BrowserTab {
  tab = open_suit(7)
  pull_seven_stitches(tab)
  tab.click("Bear")
  tab
}

test "an answer that was saved over goes back in the journal, and outlasts its receipt" {
  set_time_limit(120s)
  tab = answer_suit_7()
  tab.store(:local, "journal", `{"entries":[],"pulls":[7,10]}`)
  expect text(tab, "#score") == "This evening 893"
  for _ in 0..5 {
    next_suit(tab)
    _ = pull_until(tab, 1)
    name_suspect(tab, false)
  }

  keys = tab.stored_keys(:local).filter(key => key.starts_with(receipt_prefix))
  expect keys.size == 5 and not keys.has("{receipt_prefix}7")
  tab.reload()
  expect text(tab, "#best") == "Best 893"
}

test "a receipt brings nothing back to a journal that's been emptied, erased or damaged" {
  set_time_limit(120s)
  tab = answer_suit_7()
  tab.store(:local, "journal", each(some(Text(`{"entries":[]}`)), none, some(Text(`{broken`))))
  tab.reload()
  expect text(tab, "#score") == "This evening 0"
  _ = pull_until(tab, 1)
  tab.reload()
  expect text(tab, "#score, #totals") == "This evening 0"
}

test "a receipt that can't be read harms no answer" {
  tab = answer_suit_7()
  tab.store(:local, "{receipt_prefix}7", `{broken`)
  tab.reload()
  expect text(tab, "#score") == "This evening 893"
}

test "a journal from before pulls were saved keeps its answers, and they can't be given again" {
  tab = open_suit(7)
  entry = `{"number": 7, "verdict": "sure", "points": 700, "lag": 62, "showing": ["tail"]}`
  tab.store(:local, "journal", `{"entries": [` + entry + `]}`)
  expect tab.is_visible("You’ve met this one before.")
  _ = pull_until(tab, 1)
  tab.click("Bear")
  expect text(tab, "#score, #stake") == "This evening 700 | 893 not counted"
}

test "a round can be played when its pull can't be saved" {
  tab = open_suit(7)
  tab.set_storage_full(true)
  pull_seven_stitches(tab)
  tab.click("Bear")
  expect status(tab) == "+893 points | Lucky! It was the Bear."
}

test "an answer that can't be saved is shown and reported, and is gone after a reload" {
  set_time_limit(120s)
  tab = open_suit(7)
  pull_exactly(tab, 141)
  tab.set_storage_full(true)
  tab.click("Bear")
  expect text(tab, "#score, #stake") == "This evening 759 | +759 points"
  expect tab.is_visible("Your changes couldn't be saved on this device.")
  tab.reload()
  expect text(tab, "#score") == "This evening 0" and status(tab) == fresh
}
