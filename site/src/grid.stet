// The squared paper on which the suit and the animals are charted. Its top left cell is (0, 0), the
// ground is its bottom edge, and everyone faces right.

pub const width = 84
pub const height = 68

// A stitch of the suit covers a square of cells, with this many on each side.
pub const stitch_size = 2

pub data Cell { x: Int, y: Int }
pub data Stitch { column: Int, row: Int }

pub spec fn Stitch.covers(self, cell: Cell) -> Bool {
  0 <= cell.x - @column * stitch_size < stitch_size
    and 0 <= cell.y - @row * stitch_size < stitch_size
}

pub fn Stitch.cells(self) -> List<Cell> {
  claim every cell: Cell { result.has(cell) == @covers(cell) }

  (x, y) = (@column * stitch_size, @row * stitch_size)
  [Cell { x, y }, Cell { x: x + 1, y }, Cell { x, y: y + 1 }, Cell { x: x + 1, y: y + 1 }]
}

pub fn Stitch.middle(self) -> (F64, F64) {
  ((F64(@column) + 0.5) * F64(stitch_size), (F64(@row) + 0.5) * F64(stitch_size))
}

// The x and y of a brush's middle, and its radius, all in cells.
pub type Dab = (F64, F64, F64)

// The mark that a brush leaves as it moves from one dab to the next, swelling or tapering.
pub type Stroke = List<Dab>

pub fn is_under(stroke: [Dab], x: F64, y: F64) -> Bool {
  for i in 0..stroke.size {
    if is_between(stroke[max(i - 1, 0)], stroke[i], x, y) { return true }
  }

  false
}

// The cells of the grid whose middles are under a stroke.
pub fn cells_under(stroke: [Dab]) -> List<Cell> {
  (left, right) = span(stroke.flat_map(dab => [dab.0 - dab.2, dab.0 + dab.2]), width - 1)
  (top, bottom) = span(stroke.flat_map(dab => [dab.1 - dab.2, dab.1 + dab.2]), height - 1)
  var found = List<Cell>()
  for y in top..=bottom {
    for x in left..=right {
      if is_under(stroke, F64(x) + 0.5, F64(y) + 0.5) { found.push(Cell { x, y }) }
    }
  }

  found
}

// The first and last cells that these positions fall in, on a line of cells from 0 to `last`.
fn span(positions: [F64], last: Int) -> (Int, Int) {
  cells = positions.map(position => position.to_int_clamped(0, last))
  (cells.min() else 0, cells.max() else 0)
}

fn is_between(from: Dab, to: Dab, x: F64, y: F64) -> Bool {
  (run, rise) = (to.0 - from.0, to.1 - from.1)
  length_squared = run * run + rise * rise
  along = if length_squared == 0.0 {
    0.0
  } else {
    (((x - from.0) * run + (y - from.1) * rise) / length_squared).clamp(0.0, 1.0)
  }

  (dx, dy) = (x - from.0 - along * run, y - from.1 - along * rise)
  radius = from.2 + along * (to.2 - from.2)
  dx * dx + dy * dy <= radius * radius
}
