import test_tabs { css, open_blank_tab }

import ./player {
  fresh, go_to, open_in_background, open_suit, pull_until, run_on_to, status, stop_at, text,
  welcome,
}

with test_tabs

// Players have these keys and forms in their browsers, so if this fails, mend the code.
test "a saved journal, receipt and round open together" {
  tab = open_blank_tab()
  for (key, saved) in [
    ("journal", `{"entries":[],"pulls":[7,10],"last_drills":[["neck",3]]}`),
    (
      "journal.answer/7",
      `{"number":7,"verdict":"sure","points":759,"lag":3,"showing":["tail"],"clue":{"part":"tail"}}`,
    ),
    ("round.answered", "a"),
    ("round.pulled", "b"),
    ("round/b", `{"id":"b","number":10,"off":215,"is_stopped":true}`),
  ] {
    tab.store(:local, key, saved)
  }

  go_to(tab, "/")
  expect text(tab, "#score") == "This evening 759"
    and status(tab) == "685 stitches left | {welcome}"
  tab.click("Wolf")
  expect text(tab, "#score") == "This evening 1,444"
  tab.click("Blind spots")
  rows = tab.texts(css("tbody tr"))
  expect rows.has("Tail 0 11 – Drill") and rows.has("Neck 0 – 3 of 5 sure Drill")
}

const older_round = `{"id":"a","number":7,"off":150,"is_stopped":false}`

test "a round that an older page kept comes back, is shared and dropped as any other, and counts" {
  set_time_limit(120s)
  first = open_blank_tab()
  first.store(:local, "journal", `{"entries":[],"pulls":[7]}`)
  first.store(:local, "round", older_round)
  go_to(first, "/")
  second = open_in_background()
  expect status(first) == "750 stitches left | Stop as early as you dare."
  if each(false, true) {
    dare = open_suit(10)
    stop_at(dare, 7)
    dare.reload()
    expect status(dare) == "893 stitches left | {welcome}"
    dare.click("Wolf")
  }

  run_on_to(first, 200)
  first.close()
  second.show()
  second.click("Bear")
  expect text(second, "#stake") == "+700 points"
  second.reload()
  expect status(second) == fresh
}

test "an older page's round doesn't come back in place of one whose pull couldn't be saved" {
  tab = open_suit(10)
  tab.store(:local, "round", older_round)
  tab.set_storage_full(true)
  _ = pull_until(tab, 1)
  tab.reload()
  expect status(tab) == fresh
}
