import test_tabs { css, wait }

import ./player {
  counted_rows, forget_answers, open_on_journal, pull_seven_stitches, pull_until, text,
}

with test_tabs

// The page saved these before it kept clues: the Wolf at 215 in suit 10, and the Portly Goat at 380
// in suit 8.
const old_wolf = `{"number":10,"verdict":"sure","points":685,"lag":20,"showing":["ears","face"]}`

const old_goat = `{"number":8,"verdict":"sure","points":520,"lag":20,"showing":["face","horns",`
  + `"neck","ears","belly","back","legs"]}`

fn old_journal(entries: [Text]) -> Text { `{"entries":[` + entries.join(",") + `],"pulls":[10,8]}` }

test "answers that were saved without clues get them, and keep them from the next pull on" {
  saved = old_journal([old_wolf, old_goat])
  tab = open_on_journal(saved)
  shown = "This evening 1,205 | So far you rely equally on the belly and the tail."
  expect text(tab, "#score, #reliance") == shown
  expect counted_rows(tab, "Latest clue") == ["Belly 1 0 0 100%", "Tail 1 0 0 100%"]
  expect tab.stored(:local, "journal") == saved

  _ = pull_until(tab, 1)
  expect (tab.stored(:local, "journal") else "").contains(`"clue":{"part":"tail"}`)
  tab.reload()
  expect text(tab, "#score, #reliance") == shown
}

test "a long journal gets its clues while the game is played, even if its storage is full" {
  set_time_limit(120s)
  tab = open_on_journal(old_journal(List.filled(200, Text(old_wolf))))
  tab.set_storage_full(each(false, true))
  pull_seven_stitches(tab)
  tab.click("Stag")
  expect text(tab, "#reliance") == "Finding the clues of your earlier answers…"
  wait(5s)
  expect text(tab, "#reliance")
    == "You rely most on the tail, the latest clue before 200 of your 200 right answers."
  expect tab.has_text(css("#totals"), "In all: 200 sure, 0 lucky and 1 wrong.")
}

test "an answer that an older page saves in another tab gets its clue too" {
  set_time_limit(120s)
  wolves = List.filled(200, Text(old_wolf))
  tab = open_on_journal(old_journal(wolves))

  // That's while this tab is still finding the others, or after it has.
  wait(each(100ms, 5s))
  tab.store(:local, "journal", old_journal(wolves + [old_goat]))
  wait(5s)
  expect counted_rows(tab, "Latest clue") == ["Belly 1 0 0 100%", "Tail 200 0 0 100%"]
}

test "answers that are forgotten while their clues are being found stay forgotten" {
  tab = open_on_journal(old_journal(List.filled(200, Text(old_wolf))))
  expect text(tab, "#reliance") == "Finding the clues of your earlier answers…"
  forget_answers(tab)
  wait(5s)
  _ = pull_until(tab, 1)
  tab.reload()
  expect text(tab, "#totals") == "" and tab.has_text(css("#reliance"), "Name a few culprits")
}
