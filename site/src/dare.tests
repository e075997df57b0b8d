import test_tabs { open_tab }

import ./player { pull_until, text }

test "a friend who follows the link gets the same suspects and the same culprit" with test_tabs {
  mine = open_tab("/")
  _ = pull_until(mine, 1)
  mine.click("Wolf")
  mine.click("Dare a friend")
  expect mine.is_visible("Copied a link to this suit.")

  link = mine.copied() else ""
  theirs = open_tab("/{link.cut_last('/').1 else ""}", browser: "friend")
  _ = pull_until(theirs, 1)
  theirs.click("Wolf")
  expect text(theirs, "#strands li") == text(mine, "#strands li")
}

test "an address with a bad number deals a fresh suit" with test_tabs {
  tab = open_tab("/?suit={each("wolf", "-1", "1000000000")}")
  expect tab.is_visible("Pull the thread") and tab.is_visible("Wolf")
}
