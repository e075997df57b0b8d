import test_tabs { BrowserTab, css }

import ./player { open_on_journal, pull_exactly, text }

with test_tabs

const notice = "Your saved answers couldn’t be read, so the notebook starts again."

fn all_stored(tab: BrowserTab) -> List<Text> {
  tab.stored_keys(:local).filter_map(key => tab.stored(:local, key))
}

fn forget(tab: BrowserTab) {
  tab.click("Forget my answers")
  tab.click("Forget")
}

test "a journal that can't be read is reported, until another has been started" {
  set_time_limit(120s)
  tab = open_on_journal(`{broken`)
  expect tab.is_visible(notice)
  pull_exactly(tab, 140)
  tab.click("Bear")
  tab.reload()
  expect text(tab, "#score") == "This evening 760" and not tab.is_visible(notice)
}

test "forgetting also erases the copy of a journal that couldn't be read" {
  set_time_limit(120s)
  tab = open_on_journal(`{broken`)
  pull_exactly(tab, 140)
  tab.click("Bear")
  tab.reload()
  tab.click("Forget my answers")
  tab.click("Cancel")
  expect all_stored(tab).any(stored => stored.contains(`{broken`))
  forget(tab)
  expect all_stored(tab).filter(stored => stored.contains(`{broken`)) == []
}
