import test_tabs { BrowserTab, css, open_blank_tab }

import ./player {
  counted_rows, open_after_four_answers, open_on_journal, open_suit, play_suit, pull_until, text,
  window_sizes,
}

with test_tabs

test "the table and the sentences add up the journal" {
  tab = open_after_four_answers()
  expect text(tab, "#reliance")
    == "You rely most on the face, the latest clue before 2 of your 3 right answers."
  expect tab.has_text(css("#totals"), "In all: 2 sure, 1 lucky and 1 wrong.")
  expect tab.has_text(css("#totals"), "stop 15 stitches before the evidence")
  expect tab.texts(css("tbody tr")) == [
    "Horns 0 0 1 0%", "Ears 2 0 1 67%", "Face 2 0 0 100%", "Neck 0 0 0 –",
    "Back 0 0 0 –", "Belly 0 0 0 –", "Legs 0 0 0 –", "Tail 0 1 0 100%",
  ]

  tab.click("Latest clue")
  expect tab.texts(css("tbody tr"))[..3] == ["Horns 0 0 0 –", "Ears 0 0 1 0%", "Face 2 0 0 100%"]
}

test "an answer goes in the notebook with the parts that were showing" {
  tab = open_suit(5)
  expect tab.has_text(css("#reliance"), "Name a few culprits")
  off = pull_until(tab, 50)
  tab.click("Fox")
  expect text(tab, ".part-label:has(strong)") == "Ears 100%"
  expect tab.has_text(css("#totals"), "0 sure, 1 lucky and 0 wrong")
  expect tab.has_text(css("#totals"), "stop {630 - off} stitches before")
}

test "the totals say when the usual stop is just at the decisive stitch, or one after it" {
  set_time_limit(120s)
  tab = open_blank_tab()
  play_suit(tab, 7, 138, "Bear")
  expect text(tab, "#stake") == "+762 points"
  expect text(tab, "#totals").ends_with("You typically stop just as the evidence becomes decisive.")
  play_suit(tab, 10, 197, "Wolf")
  expect text(tab, "#score") == "This evening 1,465"
  expect text(tab, "#totals")
    .ends_with("You typically stop 1 stitch after the evidence becomes decisive.")
}

test "sorting by the share of right answers leaves the parts with none last, either way" {
  set_time_limit(120s)
  tab = open_blank_tab()
  play_suit(tab, 7, 141, "Bear")
  play_suit(tab, 30, 100, "Goat")
  tab.click("Latest clue")
  (ears, tail) = ("Ears 0 0 1 0%", "Tail 1 0 0 100%")
  unanswered = ["Horns", "Face", "Neck", "Back", "Belly", "Legs"].map(part => "{part} 0 0 0 –")
  for (first, second) in [(ears, tail), (tail, ears)] {
    tab.click("Right")
    expect tab.texts(css("tbody tr")) == [Text(first), Text(second)] + unanswered
  }
}

test "in any window, each tab's table shows without scrolling sideways" {
  tab = open_after_four_answers()
  saved = tab.stored(:local, "journal") else ""
  tab.store(:local, "journal", saved.replace(`"last_drills":[]`, `"last_drills":[["neck",3]]`))
  tab.click("Blind spots")
  expect tab.is_visible("3 of 5 sure")
  tab.click(each("Anything showing", "Blind spots"))
  for width in Set.of(window_sizes().map(size => size.0) + [400, 401]) {
    tab.resize(width, 740)
    for selector in [".data-table", "[role=tablist]", "html"] {
      expect (width, selector, tab.overflows_horizontally(css(selector)))
        == (width, selector, false)
    }
  }
}

test "in any window, each drill's button is wholly inside its cell, which would cut it off" {
  tab = open_suit(7)
  tab.click("Blind spots")
  for width in Set.of(window_sizes().map(size => size.0) + [390, 400, 401, 412, 900, 1280]) {
    tab.resize(width, 740)
    cells = tab.bounding_boxes(css("td:has(button)"))
    var whole = 0
    for i, box in tab.bounding_boxes(css("td button")) {
      if box.width >= 44.0 and cells[i].x <= box.x <= cells[i].x + cells[i].width - box.width {
        whole += 1
      }
    }

    expect (width, whole) == (width, 8)
    expect not tab.overflows_horizontally(css(".data-table, html"))
  }
}

test "a sure answer is credited to the part that settled it, even if the culprit's isn't showing" {
  set_time_limit(120s)
  tab = open_suit(10)
  play_suit(tab, 10, 215, "Wolf")
  expect text(tab, "#stake") == "+685 points"
  expect text(tab, "#message p").ends_with("the tail had settled it.")
  expect text(tab, "#reliance")
    == "You rely most on the tail, the latest clue before your one right answer."
  expect counted_rows(tab, "Latest clue") == ["Tail 1 0 0 100%"]
  expect text(tab, ".part-label:has(strong)") == "Tail 100%"
  expect text(tab, ".note").starts_with("Your answers when that part was the latest clue.")
  expect counted_rows(tab, "Anything showing") == ["Ears 1 0 0 100%", "Face 1 0 0 100%"]
}

test "the clue changes on the very stitch that clears a suspect" {
  set_time_limit(120s)
  (off, opening, rows) = each(
    (7, "Name a few culprits, and this will show which scraps you rely on.", ""),
    (8, "You rely most on the face,", "Face 0 1 0 100%"),
    (402, "You rely most on the face,", "Face 0 1 0 100%"),
    (403, "You rely most on the back,", "Back 0 1 0 100%"),
  )

  tab = open_suit(40218)
  play_suit(tab, 40218, off, "Curly-tailed Stag")
  expect text(tab, "#message em") == "Lucky!" and text(tab, "#reliance").starts_with(opening)
  expect counted_rows(tab, "Latest clue").join(" | ") == rows
}

test "a wrong answer has a clue, which is the first in the lineup's if a stitch cleared several" {
  set_time_limit(120s)
  tab = open_suit(30)
  play_suit(tab, 30, 20, "Goat")
  expect text(tab, "#strands li").contains("Antlered Wolf Cleared by the horns at 14")
  expect text(tab, "#strands li").contains("Long-eared Fox Cleared by the ears at 14")
  expect counted_rows(tab, "Latest clue") == ["Horns 0 0 1 0%"]
}

test "an answer with no clue is still among the right answers and the totals" {
  set_time_limit(240s)
  tab = open_suit(10)
  play_suit(tab, 10, 215, "Wolf")
  play_suit(tab, 7, 140, "Bear")
  play_suit(tab, 40218, 7, "Curly-tailed Stag")
  expect text(tab, "#reliance")
    == "You rely most on the tail, the latest clue before 2 of your 3 right answers."
  expect tab.has_text(css("#totals"), "In all: 2 sure, 1 lucky and 0 wrong.")
}

// The sentence about the blind spot, and each part that has been overlooked or has a delay.
fn blind_spots_shown(tab: BrowserTab) -> Text {
  tab.click("Blind spots")
  rows = tab.texts(css("tbody tr")).map(row => row.split(' ').list()[..3].join(" "))
  expect rows.size == 8
  ([text(tab, "#blind-spot")] + rows.filter(row => not row.ends_with(" 0 –"))).join(" | ")
}

test "a part is overlooked by a counted answer, and not by a second one to that suit" {
  set_time_limit(120s)
  tab = open_suit(40218)
  play_suit(tab, 40218, 158, "Soft-pawed Camel")
  expect blind_spots_shown(tab) == "Your blind spot is the face. | Face 1 –"
  play_suit(tab, 40218, 158, "Wolf")
  expect text(tab, "#message p").starts_with("The face had cleared the Wolf at stitch 13.")
  expect blind_spots_shown(tab) == "Your blind spot is the face. | Face 1 –"
}

test "a fair guess overlooks nothing, but the same answer does a stitch later" {
  set_time_limit(120s)
  (off, shown) =
    each((402, "No blind spot so far."), (403, "Your blind spot is the back. | Back 1 –"))

  tab = open_suit(40218)
  play_suit(tab, 40218, off, "Humped Stag")
  expect blind_spots_shown(tab) == shown
}

test "the blind spot goes by what's overlooked, and then by the delay" {
  set_time_limit(360s)
  tab = open_suit(10)
  play_suit(tab, 10, 215, "Wolf")
  play_suit(tab, 7, 141, "Bear")
  play_suit(tab, 8, 380, "Portly Goat")
  play_suit(tab, 40218, 403, "Curly-tailed Stag")
  expect blind_spots_shown(tab) == "Your blind spot is the belly. | Belly 0 20 | Tail 0 11"
  play_suit(tab, 30, 100, "Goat")
  expect blind_spots_shown(tab)
    == "Your blind spot is the horns. | Horns 1 – | Belly 0 20 | Tail 0 11"
  play_suit(tab, 123, 800, "Cat-tailed Unicorn")
  expect blind_spots_shown(tab)
    == "Your blind spot is the tail. | Horns 1 – | Belly 0 20 | Tail 1 11"
}

// The page saved these before it kept what was overlooked: the Wolf at 215 in suit 10, and the
// Soft-pawed Camel at 158 in suit 40218.
const wolf_and_camel = `{"entries":[{"number":10,"verdict":"sure","points":685,"lag":20,`
  + `"showing":["ears","face"],"clue":{"part":"tail"}},{"number":40218,"verdict":"wrong",`
  + `"points":0,"lag":-544,"showing":["face","horns"],"clue":{"part":"face"}}],"pulls":[10,40218]}`

// It saved the same Wolf like this before it kept clues.
const wolf_without_clue = `{"entries":[{"number":10,"verdict":"sure","points":685,"lag":20,`
  + `"showing":["ears","face"]}],"pulls":[10,8]}`

test "older answers overlook nothing, but have their delays, even if they were saved without clues" {
  tab = open_on_journal(each(wolf_and_camel, wolf_without_clue))
  expect blind_spots_shown(tab) == "Your blind spot is the tail. | Tail 0 20"
  expect text(tab, "#score") == "This evening 685"
}
