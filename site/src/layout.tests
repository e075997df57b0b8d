// How the pen, the main button and the suspects share windows of every size.
import test_tabs { BrowserTab, css }

import ./anatomy { Part }
import ./journal { Entry }
import ./player {
  expect_game_fits, is_on_screen, open_suit, pull_until, start_drill, store_answers, text,
  window_sizes,
}

with test_tabs

test "the page fits its window, and the main button needs no scrolling" {
  (width, height) = each((360, 740), (900, 700), (1280, 800))
  tab = open_suit(8)
  tab.resize(width, height)
  button = tab.bounding_box("Pull the thread")
  expect button.y + button.height < F64(height)
  _ = pull_until(tab, 1)
  tab.click("Goat")
  expect not tab.overflows_horizontally(css("html"))
}

test "a phone on its side shows the hat and the main button at once" {
  tab = open_suit(5)
  tab.resize(667, 375)
  button = tab.bounding_box("Pull the thread")
  expect button.y + button.height - tab.bounding_box(css("#stage")).y < 375.0
}

// With high scores, the heading takes the most room.
fn store_high_scores(tab: BrowserTab) {
  entry = Entry { number: 1, verdict: :sure, points: 888, lag: 0, showing: [] }
  store_answers(tab, List.filled_by(9, i => Entry { ..entry, number: 100 + i }))
}

test "in any window, the whole pen and the main button show without scrolling" {
  set_time_limit(120s)
  tab = open_suit(8)
  store_high_scores(tab)
  for (width, height) in window_sizes() {
    expect_game_fits(tab, width, height)

    // It doesn't fit by being too small to read, since each square of the grid gets two pixels.
    expect tab.bounding_box(css("#stage")).width >= 200.0
    expect not tab.overflows_horizontally(css("#advance, html"))
  }
}

// How many of the pen, the main button, the suspects and their names aren't wholly on the screen.
fn count_cut_off(tab: BrowserTab, width: Int, height: Int) -> Int {
  boxes = tab.bounding_boxes(css("#stage, #advance, .suspects :is(button, .name)"))
  boxes.count(box => not is_on_screen(box, width, height))
}

test "a phone shows the pen, the main button and all nine suspects while the thread runs" {
  tab = open_suit(40218)
  tab.resize(390, 800)
  _ = pull_until(tab, 1)
  expect tab.is_visible("Stop the thread") and tab.texts(css(".name"))[8] == "Tusked Wolf"
  expect count_cut_off(tab, 390, 800) == 0
}

test "in any window from 360 by 720 up, every suspect shows with the pen while the thread runs" {
  set_time_limit(120s)

  // These have six suspects and nine, with names that are long enough to take two lines.
  tab = open_suit(each(726, 6648))
  store_high_scores(tab)
  _ = pull_until(tab, 1)
  var too_tight = List<(Int, Int)>()
  for width in [360, 390, 480, 600, 768, 832, 833, 1088, 1089, 1920] {
    for height in [720, 800, 1024, 1280] {
      tab.resize(width, height)
      if count_cut_off(tab, width, height) > 0 { too_tight.push((width, height)) }

      // They don't fit by being too small to read.
      expect tab.bounding_box(css("#stage")).width >= 200.0
      expect tab.bounding_boxes(css(".suspects canvas")).all(box => box.height >= 56.0)
    }
  }

  expect tab.is_visible("Stop the thread") and too_tight == []
}

// Starts the drill again until its first suit has nine suspects.
fn open_crowded_drill() -> BrowserTab {
  tab = open_suit(7)
  tab.resize(390, 800)
  while tab.count(css(".name")) < 9 { start_drill(tab, "horns") }

  tab
}

test "starting a drill brings the pen into view, and a phone then shows all nine suspects" {
  set_time_limit(120s)
  tab = open_crowded_drill()
  expect count_cut_off(tab, 390, 800) == 0
  expect is_on_screen(tab.bounding_box("Leave the drill"), 390, 800)
  _ = pull_until(tab, 1)
  expect tab.is_visible("Stop the thread") and count_cut_off(tab, 390, 800) == 0
}

test "in any window, a drill leaves the pen and the suspects as much room as an evening does" {
  set_time_limit(240s)
  (drilling, playing) = (open_crowded_drill(), open_suit(8))
  store_high_scores(playing)
  for tab in [drilling, playing] { _ = pull_until(tab, 1) }

  for (width, height) in window_sizes() + [(360, 720), (390, 800), (600, 720), (768, 1024)] {
    for tab in [drilling, playing] { tab.resize(width, height) }

    (pen, usual) = (drilling.bounding_box(css("#stage")), playing.bounding_box(css("#stage")))
    expect (width, height, pen.width == usual.width and pen.y <= usual.y) == (width, height, true)
    expect width < 360 or height < 720 or count_cut_off(drilling, width, height) == 0
    expect not drilling.overflows_horizontally(css("html"))
  }
}

test "a double click on a drill's button doesn't press what then comes under the pointer" {
  set_time_limit(120s)
  tab = open_suit(7)
  tab.resize(390, 720)
  tab.click("Blind spots")
  for part in Part.all {
    // At the foot of the page, one of these is where the main button will be.
    tab.scroll_by(css("tbody"), 0.0, 2000.0)
    tab.double_click("Drill the {part.name}")
    expect text(tab, "#drill, #message h2") == "{part.label} drill | That is not a sheep."
  }
}

test "a window that's zoomed too far for the game to fit keeps a pen that can be read" {
  tab = open_suit(5)
  for width in [320, 640] {
    tab.resize(width, 160)
    expect tab.bounding_box(css("#stage")).width >= 200.0
  }
}
