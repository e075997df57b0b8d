import test_tabs { BrowserTab, css, open_blank_tab, open_tab, wait }

import ./anatomy { Part }
import ./journal { Entry }
import ./player {
  forget_answers, go_to_suit, is_on_screen, next_suit, open_after_four_answers, open_suit,
  pull_seven_stitches, pull_until, start_drill, status, stitches_off, store_answers, text,
  window_sizes,
}

with test_tabs

test "the suit unravels from when the thread is pulled until it's stopped, and no further" {
  tab = open_suit(7)
  wait(1s)
  expect text(tab, "#stake") == "900 stitches left" and tab.is_disabled("Bear")
  off = pull_until(tab, 20)
  tab.click("Stop the thread")
  wait(1s)
  tab.press("enter")
  wait(1s)
  expect stitches_off(tab) == off and tab.is_visible("So, who’s in there?")
}

test "a right answer earns a point for each stitch that's left" {
  tab = open_suit(7)
  off = pull_until(tab, 140)
  tab.click("Stop the thread")
  tab.click("Bear")
  expect text(tab, "#message h2") == "Well spotted! It was the Bear."
  expect text(tab, "#stake") == "+{900 - off} points"
  expect text(tab, "li:has(.stamp) .name, .stamp") == "Bear | In the suit"
}

test "a right answer is lucky while others still match, and they're pointed out" {
  tab = open_suit(7)
  off = pull_until(tab, 85)
  tab.click("Bear")
  wait(1s)
  expect text(tab, "#message h2") == "Lucky! It was the Bear."
  expect text(tab, "#stake") == "+{900 - off} points"
  expect text(tab, "li:has(.rival) .name") == "Stag | Camel"
  expect tab.has_text(css("#message"), "2 other suspects still matched.")
}

test "a right answer before any stitch is off earns all 900, and has no stop to mark in the pen" {
  tab = open_suit(7)
  tab.click("Pull the thread")
  tab.click("Bear")
  expect status(tab) == "+900 points | Lucky! It was the Bear."
  expect text(tab, "#message p").starts_with("5 other suspects still matched.")
  expect text(tab, "#stop-mark") == "You stopped at stitch 0"
  expect text(tab, "#legend li") == "Where the Stag differs | The first stitch to show it"
}

test "a wrong answer earns nothing, and can't be changed" {
  tab = open_suit(7)
  _ = pull_until(tab, 5)
  tab.click("Stag")
  tab.click("Bear")
  expect text(tab, "#message h2") == "Fleeced! It was the Bear."
  expect text(tab, "#stake") == "+0 points"
  expect text(tab, "li:has(.mistaken) .name") == "Stag"
}

test "a double click neither spends the stop nor starts the next suit" {
  tab = open_suit(7)
  tab.double_click("Pull the thread")
  wait(1s)
  expect tab.is_visible("Stop the thread")
  tab.click("Bear")
  tab.double_click("Next suit")
  wait(1s)
  expect stitches_off(tab) == 0 and tab.is_visible("Pull the thread")
}

test "a double click on the culprit leaves the comparison with the closest rival" {
  tab = open_suit(7)
  _ = pull_until(tab, 1)
  tab.double_click("Bear")
  expect text(tab, "#legend .patch") == "Where the Stag differs"
}

test "a double click on any of the game's buttons does what one click does" {
  set_time_limit(120s)
  answer = each("Bear", "Camel")
  (once, twice) = (open_suit(7), open_blank_tab(browser: "other"))
  go_to_suit(twice, 7)
  for control in ["Pull the thread", "Stop the thread", answer, "Stag", "Bear", "Next suit"] {
    once.click(control)
    twice.double_click(control)
    wait(500ms)
    expect (control, text(twice, "#message h2, #legend"))
      == (control, text(once, "#message h2, #legend"))
  }
}

test "time in another tab costs no more than a frame's wool" {
  tab = open_suit(7)
  off = pull_until(tab, 5)
  tab.hide()
  wait(1m)
  tab.show()
  wait(100ms)
  expect off <= stitches_off(tab) <= off + 3
}

test "when the wool runs out, the page still waits for an answer" {
  set_time_limit(120s)
  tab = open_suit(7)
  expect pull_until(tab, 900) == 900 and tab.is_visible("So, who’s in there?")
  tab.click("Bear")
  expect status(tab) == "+0 points | Well spotted! It was the Bear."
}

test "an address with a bad number deals a fresh suit" {
  tab = open_tab("/?suit={each("wolf", "-1", "1000000000")}")
  expect tab.is_visible("Pull the thread") and tab.is_visible("Wolf")
}

test "the page fits its window, and the main button needs no scrolling" {
  (width, height) = each((360, 740), (900, 700), (1280, 800))
  tab = open_suit(8)
  tab.resize(width, height)
  button = tab.bounding_box("Pull the thread")
  expect button.y + button.height < F64(height)
  _ = pull_until(tab, 1)
  tab.click("Goat")
  expect not tab.overflows_horizontally(css("html"))
}

test "a phone on its side shows the hat and the main button at once" {
  tab = open_suit(5)
  tab.resize(667, 375)
  button = tab.bounding_box("Pull the thread")
  expect button.y + button.height - tab.bounding_box(css("#stage")).y < 375.0
}

// With high scores, the heading takes the most room.
fn store_high_scores(tab: BrowserTab) {
  entry = Entry { number: 1, verdict: :sure, points: 888, lag: 0, showing: [] }
  store_answers(tab, List.filled_by(9, i => Entry { ..entry, number: 100 + i }))
}

test "in any window, the whole pen and the main button show without scrolling" {
  set_time_limit(120s)
  tab = open_suit(8)
  store_high_scores(tab)
  for (width, height) in window_sizes() {
    tab.resize(width, height)
    cut_off = ["#stage", "#advance"].filter(selector => {
      box = tab.bounding_box(css(selector))
      box.y < 0.0 or box.y + box.height > F64(height) or box.x + box.width > F64(width)
    })

    expect (width, height, cut_off) == (width, height, [])

    // It doesn't fit by being too small to read, since each square of the grid gets two pixels.
    expect tab.bounding_box(css("#stage")).width >= 200.0
    expect not tab.overflows_horizontally(css("#advance, html"))
  }
}

// How many of the pen, the main button, the suspects and their names aren't wholly on the screen.
fn count_cut_off(tab: BrowserTab, width: Int, height: Int) -> Int {
  boxes = tab.bounding_boxes(css("#stage, #advance, .suspects :is(button, .name)"))
  boxes.count(box => not is_on_screen(box, width, height))
}

test "a phone shows the pen, the main button and all nine suspects while the thread runs" {
  tab = open_suit(40218)
  tab.resize(390, 800)
  _ = pull_until(tab, 1)
  expect tab.is_visible("Stop the thread") and tab.texts(css(".name"))[8] == "Tusked Wolf"
  expect count_cut_off(tab, 390, 800) == 0
}

test "in any window from 360 by 720 up, every suspect shows with the pen while the thread runs" {
  set_time_limit(120s)

  // These have six suspects and nine, with names that are long enough to take two lines.
  tab = open_suit(each(726, 6648))
  store_high_scores(tab)
  _ = pull_until(tab, 1)
  var too_tight = List<(Int, Int)>()
  for width in [360, 390, 480, 600, 768, 832, 833, 1088, 1089, 1920] {
    for height in [720, 800, 1024, 1280] {
      tab.resize(width, height)
      if count_cut_off(tab, width, height) > 0 { too_tight.push((width, height)) }

      // They don't fit by being too small to read.
      expect tab.bounding_box(css("#stage")).width >= 200.0
      expect tab.bounding_boxes(css(".suspects canvas")).all(box => box.height >= 56.0)
    }
  }

  expect tab.is_visible("Stop the thread") and too_tight == []
}

// Starts the drill again until its first suit has nine suspects.
fn open_crowded_drill() -> BrowserTab {
  tab = open_suit(7)
  tab.resize(390, 800)
  while tab.count(css(".name")) < 9 { start_drill(tab, "horns") }

  tab
}

test "starting a drill brings the pen into view, and a phone then shows all nine suspects" {
  set_time_limit(120s)
  tab = open_crowded_drill()
  expect count_cut_off(tab, 390, 800) == 0
  expect is_on_screen(tab.bounding_box("Leave the drill"), 390, 800)
  _ = pull_until(tab, 1)
  expect tab.is_visible("Stop the thread") and count_cut_off(tab, 390, 800) == 0
}

test "in any window, a drill leaves the pen and the suspects as much room as an evening does" {
  set_time_limit(240s)
  (drilling, playing) = (open_crowded_drill(), open_suit(8))
  store_high_scores(playing)
  for tab in [drilling, playing] { _ = pull_until(tab, 1) }

  for (width, height) in window_sizes() + [(360, 720), (390, 800), (600, 720), (768, 1024)] {
    for tab in [drilling, playing] { tab.resize(width, height) }

    (pen, usual) = (drilling.bounding_box(css("#stage")), playing.bounding_box(css("#stage")))
    expect (width, height, pen.width == usual.width and pen.y <= usual.y) == (width, height, true)
    expect width < 360 or height < 720 or count_cut_off(drilling, width, height) == 0
    expect not drilling.overflows_horizontally(css("html"))
  }
}

test "a double click on a drill's button doesn't press what then comes under the pointer" {
  set_time_limit(120s)
  tab = open_suit(7)
  tab.resize(390, 720)
  tab.click("Blind spots")
  for part in Part.all {
    // At the foot of the page, one of these is where the main button will be.
    tab.scroll_by(css("tbody"), 0.0, 2000.0)
    tab.double_click("Drill the {part.name}")
    expect text(tab, "#drill, #message h2") == "{part.label} drill | That is not a sheep."
  }
}

test "a window that's zoomed too far for that keeps a pen that can be read" {
  tab = open_suit(5)
  for width in [320, 640] {
    tab.resize(width, 160)
    expect tab.bounding_box(css("#stage")).width >= 200.0
  }
}

test "clicking at random breaks nothing" {
  set_time_limit(180s)
  open_suit(8).run_random_steps(40)
}

test "each new suit starts from its first stitch, and the lineup grows through the evening" {
  tab = open_suit(5)
  for suspects in [6, 6, 6, 9] {
    expect tab.count(css(".name")) == suspects
    pull_seven_stitches(tab)
    tab.press("1")
    next_suit(tab)
  }
}

test "no other control puts wool back, or restarts a stopped thread" {
  tab = open_after_four_answers()
  off = pull_until(tab, 20)
  tab.click("Stop the thread")
  for key in ["space", "enter", "escape", "backspace", "ctrl+z", "0", "9"] { tab.press(key) }

  tab.click("Latest clue")
  forget_answers(tab)
  wait(1s)
  expect stitches_off(tab) == off and tab.is_visible("So, who’s in there?")
}
