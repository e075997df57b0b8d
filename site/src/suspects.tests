import test_tabs { TestColor }

import ./player { cell_color, ink, open_suit, pull_until }

with test_tabs

test "each portrait shows its own suspect, and marks what's been uncovered" {
  tab = open_suit(5)
  _ = pull_until(tab, 20)
  portraits = List.filled_by(6, i => "#portrait-{i}")
  has_brush = portraits.map(canvas => cell_color(tab, canvas, frame, 6, 37) == ink)
  has_paunch = portraits.map(canvas => cell_color(tab, canvas, frame, 38, 52) == ink)
  expect has_brush == [false, false, false, false, true, true]
  expect has_paunch == [false, false, false, true, false, true]

  orange = TestColor { r: 247, g: 180, b: 110, a: 255 }
  expect cell_color(tab, portraits[0], frame, 60, 4) == orange
  expect cell_color(tab, portraits[0], frame, 36, 22) != orange
}
