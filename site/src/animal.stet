// The suspects. Each is a species, which may have one feature that belongs to another.
import ./anatomy { Feature, Part }
import ./grid { Cell, Stitch }
import ./lineup { Scrap }

pub table Species | label: Str {
  wolf            | "Wolf"
  goat            | "Goat"
  fox             | "Fox"
  stag            | "Stag"
  boar            | "Boar"
  donkey          | "Donkey"
  cat             | "Cat"
  bear            | "Bear"
  bull            | "Bull"
  camel           | "Camel"
  unicorn         | "Unicorn"
}

pub fn Species.features(self) -> List<Feature> { @head() + @body() }

fn Species.head(self) -> List<Feature> {
  match self {
    :wolf => [:pointed_ears, :open_jaws, :ruff]
    :goat => [:swept_horns, :level_ears, :beard, :slim_neck]
    :fox => [:tall_ears, :sharp_nose, :ruff]
    :stag => [:antlers, :level_ears, :blunt_nose, :slim_neck]
    :boar => [:pointed_ears, :tusks, :thick_neck]
    :donkey => [:long_ears, :long_nose, :mane]
    :cat => [:pointed_ears, :snub_nose, :slim_neck]
    :bear => [:round_ears, :blunt_nose, :thick_neck]
    :bull => [:wide_horns, :level_ears, :long_nose, :thick_neck]
    :camel => [:round_ears, :long_nose, :slim_neck]
    :unicorn => [:single_horn, :pointed_ears, :long_nose, :mane]
  }
}

fn Species.body(self) -> List<Feature> {
  match self {
    :wolf => [:sleek_back, :tucked_belly, :paws, :drooping_tail]
    :goat => [:sleek_back, :shaggy_belly, :hooves, :perky_tail]
    :fox => [:sleek_back, :tucked_belly, :paws, :brush_tail]
    :stag => [:sleek_back, :tucked_belly, :hooves, :perky_tail]
    :boar => [:bristles, :round_belly, :hooves, :curly_tail]
    :donkey => [:sleek_back, :round_belly, :hooves, :tufted_tail]
    :cat => [:sleek_back, :tucked_belly, :paws, :hooked_tail]
    :bear => [:high_shoulders, :round_belly, :stout_legs, :stub_tail]
    :bull => [:high_shoulders, :round_belly, :hooves, :tufted_tail]
    :camel => [:humps, :tucked_belly, :hooves, :tufted_tail]
    :unicorn => [:sleek_back, :tucked_belly, :hooves, :drooping_tail]
  }
}

pub fn Species.can_borrow(self, feature: Feature) -> Bool {
  feature.adjective is not none and not @features().has(feature)
}

pub data Animal { species: Species, borrowed: Feature? = none }

pub fn Animal.name(self) -> Text {
  if @borrowed?.adjective is some(adjective) {
    "{adjective} {@species.label}"
  } else {
    @species.label
  }
}

pub fn Animal.features(self) -> List<Feature> {
  extra = @borrowed else return @species.features()
  @species.features().filter(feature => feature.part != extra.part) + [extra]
}

// Which part of an animal, if any, fills each cell of the grid.
pub type Chart { cells: List<Part?> }

// Parts are painted in this order, so a limb ends where the trunk begins.
const layers: List<Part> = [:ears, :horns, :tail, :legs, :neck, :back, :belly, :face]

pub fn Animal.chart(self) -> Chart {
  var chart = Chart { cells: List.filled(grid.width * grid.height, none) }
  for part in layers {
    for feature in @features().filter(feature => feature.part == part) {
      for cell in feature.strokes().flat_map(stroke => grid.cells_under(stroke)) {
        chart.cells[cell.y * grid.width + cell.x] = part
      }
    }
  }

  chart
}

pub fn Chart.part_at(self, cell: Cell) -> Part? { @cells[cell.y * grid.width + cell.x] }

// Claims use this in place of `part_at`, which can panic for a cell that's off the grid.
pub spec fn Chart.filling(self, cell: Cell) -> Part? {
  try @cells.get(cell.y * grid.width + cell.x)
}

pub spec fn Chart.fills(self, cell: Cell) -> Bool { @filling(cell) is not none }

pub fn Chart.cells_of(self, part: Part) -> List<Cell> {
  var found = List<Cell>()
  for i, filling in @cells {
    if filling == part { found.push(Cell { x: i % grid.width, y: i / grid.width }) }
  }

  found
}

// A scrap has a bit for each cell under its stitch. It doesn't say which part fills the cell, since
// a silhouette doesn't show that.
pub spec fn scrap_fills(stitch: Stitch, scrap: Scrap, cell: Cell) -> Bool {
  match (cell.x - stitch.column * grid.stitch_size, cell.y - stitch.row * grid.stitch_size) {
    (0, 0) => scrap & 1 != 0
    (1, 0) => scrap & 2 != 0
    (0, 1) => scrap & 4 != 0
    (1, 1) => scrap & 8 != 0
    else => false
  }
}

// Whether a scrap holds just what could be seen of this animal under a stitch.
pub spec fn Chart.has_scrap(self, stitch: Stitch, scrap: Scrap) -> Bool {
  scrap < 16 and stitch.cells() returns _ and every cell: Cell {
    scrap_fills(stitch, scrap, cell) == (stitch.covers(cell) and @fills(cell))
  }
}

pub fn Chart.scrap_under(self, stitch: Stitch) -> Scrap {
  claim @has_scrap(stitch, result)

  var scrap: Scrap = 0
  for bit, cell in stitch.cells() {
    invariant scrap >> bit == 0

    if @part_at(cell) is not none { scrap |= 1 << bit }
  }

  // Each of the four bits now stands for its own cell.
  prove (scrap & 1 != 0) == @fills(stitch.cells()[0])
  prove (scrap & 2 != 0) == @fills(stitch.cells()[1])
  prove (scrap & 4 != 0) == @fills(stitch.cells()[2])
  prove (scrap & 8 != 0) == @fills(stitch.cells()[3])
  scrap
}

pub fn filled_cells(stitch: Stitch, scrap: Scrap) -> List<Cell> {
  claim every cell: Cell { result.has(cell) == scrap_fills(stitch, scrap, cell) }

  var found = List<Cell>()
  for bit, cell in stitch.cells() {
    // So far, it has the filled cells whose bits come before this one.
    invariant every other: Cell {
      found.has(other)
        == (scrap_fills(stitch, scrap, other)
          and other.x - 2 * stitch.column + 2 * (other.y - 2 * stitch.row) < bit)
    }

    if (scrap >> bit) & 1 == 1 { found.push(cell) }
  }

  found
}

// Two scraps can't differ without a cell that shows it.
pub proof fn scraps_differ_visibly(stitch: Stitch, a: Scrap, b: Scrap) {
  require a < 16 and b < 16 and a != b
  require stitch.cells() returns _
  claim any cell: Cell { scrap_fills(stitch, a, cell) != scrap_fills(stitch, b, cell) }

  cells = stitch.cells()
  prove scrap_fills(stitch, a, cells[0]) != scrap_fills(stitch, b, cells[0])
    or scrap_fills(stitch, a, cells[1]) != scrap_fills(stitch, b, cells[1])
    or scrap_fills(stitch, a, cells[2]) != scrap_fills(stitch, b, cells[2])
    or scrap_fills(stitch, a, cells[3]) != scrap_fills(stitch, b, cells[3])
}
