import test_tabs { TestColor }

import ./grid { Cell }
import ./player { cell_color, cells_colored, ink, open_suit, pull_exactly, pull_until, text }
import ./puzzle { deal }

with test_tabs

const orange = TestColor { r: 247, g: 180, b: 110, a: 255 }

fn ends(cells: [Cell]) -> List<Cell> {
  if cells.is_empty() { [] } else { [cells[0], cells[cells.size - 1]] }
}

test "each portrait shows its own suspect, and marks what's been uncovered" {
  tab = open_suit(5)
  _ = pull_until(tab, 20)
  portraits = List.filled_by(6, i => "#portrait-{i}")
  has_brush = portraits.map(canvas => cell_color(tab, canvas, frame, 6, 37) == ink)
  has_paunch = portraits.map(canvas => cell_color(tab, canvas, frame, 38, 52) == ink)
  expect has_brush == [false, false, false, false, true, true]
  expect has_paunch == [false, false, false, true, false, true]

  expect cell_color(tab, portraits[0], frame, 60, 4) == orange
  expect cell_color(tab, portraits[0], frame, 36, 22) != orange
}

test "no portrait would pass for another suspect's" {
  puzzle = deal(8)
  charts = puzzle.suspects.map(suspect => suspect.animal.chart())
  cells = puzzle.order.flat_map(stitch => stitch.cells())
  tab = open_suit(8)
  for i, chart in charts {
    // These are the first and last cells of its own body, and of each difference from another's.
    body = cells.filter(cell => chart.part_at(cell) is not none)
    telling = ends(body) + charts.flat_map(other => {
      ends(cells.filter(cell => (other.part_at(cell) is none) != (chart.part_at(cell) is none)))
    })

    expect cells_colored(tab, "#portrait-{i}", frame, telling, ink)
      == telling.filter(cell => body.has(cell))
    expect text(tab, "li:has(#portrait-{i}) .name") == puzzle.suspects[i].animal.name()
  }
}

test "the orange patch ends at the very stitch that the thread has reached" {
  // No part of the Wolf is this far up the hat.
  cells = deal(5).order[..20].flat_map(stitch => stitch.cells())
  tab = open_suit(5)
  pull_exactly(tab, 12)
  expect cells_colored(tab, "#portrait-0", frame, cells, orange) == cells[..4 * 12]
}

test "a round that comes back has its orange patch, whether its thread is stopped or running" {
  set_time_limit(120s)
  cells = deal(5).order[..20].flat_map(stitch => stitch.cells())
  tab = open_suit(5)
  pull_exactly(tab, 12)
  if each(false, true) { tab.click("Stop the thread") }
  tab.reload()
  expect cells_colored(tab, "#portrait-0", frame, cells, orange) == cells[..4 * 12]
}
