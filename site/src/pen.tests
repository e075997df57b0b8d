import test_tabs { BrowserTab, TestColor, css, role }

import ./animal { Animal }
import ./grid { Cell }
import ./player {
  cell_color, cells_colored, ink, open_suit, pull_exactly, pull_seven_stitches, pull_until, sample,
  text,
}
import ./puzzle { deal }

with test_tabs

fn is_ink(tab: BrowserTab, x: Int, y: Int) -> Bool { cell_color(tab, "#stage", frame, x, y) == ink }

test "the pen shows the culprit where the wool has gone, and wool everywhere else" {
  tab = open_suit(5)
  expect not is_ink(tab, 57, 17) and cell_color(tab, "#stage", frame, 60, 4).a == 255
  _ = pull_until(tab, 90)
  tab.click("Stop the thread")

  // This line of cells crosses the fox's ears, and would cross a goat's horn too.
  fox = Animal { species: :fox }.chart()
  for x in 52..70 {
    expect is_ink(tab, x, 17) == (fox.part_at(Cell { x, y: 17 }) is not none)
  }

  expect is_ink(tab, 57, 17) and cell_color(tab, "#stage", frame, 60, 4).a == 0
  expect cell_color(tab, "#stage", frame, 36, 42).r > 180
}

test "after an answer, the pen marks the stop and the stitch that clears a chosen suspect" {
  tab = open_suit(5)
  pull_seven_stitches(tab)
  tab.click("Fox")
  expect tab.is_visible(role(:img, "The Fox, out of its suit"))
  expect text(tab, "#legend .patch") == "Where the Portly Fox differs"
  expect cell_color(tab, "#unmasked", frame, 37, 52) == TestColor { r: 255, g: 255, b: 255, a: 153 }

  // The long ears first show under the stitch whose middle is at (63, 7).
  mint = TestColor { r: 127, g: 214, b: 176, a: 255 }
  expect cell_color(tab, "#unmasked", frame, 65, 7) != mint
  tab.click("Long-eared Wolf")
  expect text(tab, "#legend .patch") == "Where the Long-eared Wolf differs"
  expect cell_color(tab, "#unmasked", frame, 37, 52).a == 0
  expect cell_color(tab, "#unmasked", frame, 65, 7) == mint

  // The seventh stitch starts the suit's third row, on the left.
  expect cell_color(tab, "#unmasked", frame, 55, 5) == TestColor { r: 242, g: 191, b: 75, a: 255 }
  tab.click("Fox")
  expect text(tab, "#legend li") == "Where you stopped"
}

// Each stop is past the decisive stitch, so no other suspect would pass for the culprit. It's also
// in the middle of the body, so one stitch more or less would show.
test "the pen's ink is the culprit's, and ends at the very stitch that the thread has reached" {
  set_time_limit(120s)
  (number, off, culprit) = each(
    (7, 155, Animal { species: :bear }),
    (38, 107, Animal { species: :fox, borrowed: :open_jaws }),
  )

  // Pixels are slow to read, so this takes every cell near the thread, and a sample of the rest.
  cells = deal(number).order.flat_map(stitch => stitch.cells())
  bare = sample(cells[..4 * (off - 25)]) + cells[4 * (off - 25)..4 * off]
  covered = sample(cells[4 * (off + 5)..]) + cells[4 * off..4 * (off + 5)]
  chart = culprit.chart()
  tab = open_suit(number)
  pull_exactly(tab, off)
  expect cells_colored(tab, "#stage", frame, bare + covered, ink)
    == bare.filter(cell => chart.part_at(cell) is not none)
}

test "nothing gives the culprit away until a suspect is named" {
  giveaways = css("#unmasked, #legend, #strands, .stamp, .compared")
  tab = open_suit(7)
  expect tab.count(giveaways) == 0
  _ = pull_until(tab, 1)
  expect tab.count(giveaways) == 0
  tab.click("Stop the thread")
  expect tab.count(giveaways) == 0
  tab.click("Bear")

  // There's one of each, except that all six suspects are stamped.
  expect tab.count(giveaways) == 10
}
