import test_tabs { BrowserTab, wait }

import ./animal { Animal }
import ./grid { Cell }
import ./player { cell_color, ink, open_suit, pull_until }

with test_tabs

fn is_ink(tab: BrowserTab, x: Int, y: Int) -> Bool { cell_color(tab, "#stage", frame, x, y) == ink }

test "the pen shows the culprit where the wool has gone, and wool everywhere else" {
  tab = open_suit(5)
  expect not is_ink(tab, 57, 17) and cell_color(tab, "#stage", frame, 60, 4).a == 255
  _ = pull_until(tab, 90)
  tab.click("Stop the thread")

  // This line of cells crosses the fox's ears, and would cross a goat's horn too.
  fox = Animal { species: :fox }.chart()
  for x in 52..70 {
    expect is_ink(tab, x, 17) == (fox.part_at(Cell { x, y: 17 }) is not none)
  }

  expect is_ink(tab, 57, 17) and cell_color(tab, "#stage", frame, 60, 4).a == 0
  expect cell_color(tab, "#stage", frame, 36, 42).r > 180
}
