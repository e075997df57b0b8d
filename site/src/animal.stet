// The suspects. Each is a species, which may have one feature that belongs to another.
import ./anatomy { Feature, Part }
import ./grid { Cell, Stitch }
import ./lineup { Scrap }

pub table Species | label: Str {
  wolf            | "Wolf"
  goat            | "Goat"
  fox             | "Fox"
  stag            | "Stag"
  boar            | "Boar"
  donkey          | "Donkey"
  cat             | "Cat"
  bear            | "Bear"
  bull            | "Bull"
  camel           | "Camel"
  unicorn         | "Unicorn"
}

pub fn Species.features(self) -> List<Feature> { @head() + @body() }

fn Species.head(self) -> List<Feature> {
  match self {
    :wolf => [:pointed_ears, :open_jaws, :ruff]
    :goat => [:swept_horns, :level_ears, :beard, :slim_neck]
    :fox => [:tall_ears, :sharp_nose, :ruff]
    :stag => [:antlers, :level_ears, :blunt_nose, :slim_neck]
    :boar => [:pointed_ears, :tusks, :thick_neck]
    :donkey => [:long_ears, :long_nose, :mane]
    :cat => [:pointed_ears, :snub_nose, :slim_neck]
    :bear => [:round_ears, :blunt_nose, :thick_neck]
    :bull => [:wide_horns, :level_ears, :long_nose, :thick_neck]
    :camel => [:round_ears, :long_nose, :slim_neck]
    :unicorn => [:single_horn, :pointed_ears, :long_nose, :mane]
  }
}

fn Species.body(self) -> List<Feature> {
  match self {
    :wolf => [:sleek_back, :tucked_belly, :paws, :drooping_tail]
    :goat => [:sleek_back, :shaggy_belly, :hooves, :perky_tail]
    :fox => [:sleek_back, :tucked_belly, :paws, :brush_tail]
    :stag => [:sleek_back, :tucked_belly, :hooves, :perky_tail]
    :boar => [:bristles, :round_belly, :hooves, :curly_tail]
    :donkey => [:sleek_back, :round_belly, :hooves, :tufted_tail]
    :cat => [:sleek_back, :tucked_belly, :paws, :hooked_tail]
    :bear => [:high_shoulders, :round_belly, :stout_legs, :stub_tail]
    :bull => [:high_shoulders, :round_belly, :hooves, :tufted_tail]
    :camel => [:humps, :tucked_belly, :hooves, :tufted_tail]
    :unicorn => [:sleek_back, :tucked_belly, :hooves, :drooping_tail]
  }
}

pub fn Species.can_borrow(self, feature: Feature) -> Bool {
  feature.adjective is not none and not @features().has(feature)
}

pub data Animal { species: Species, borrowed: Feature? = none }

pub fn Animal.name(self) -> Text {
  if @borrowed?.adjective is some(adjective) {
    "{adjective} {@species.label}"
  } else {
    @species.label
  }
}

pub fn Animal.features(self) -> List<Feature> {
  extra = @borrowed else return @species.features()
  @species.features().filter(feature => feature.part != extra.part) + [extra]
}

// Which part of an animal, if any, fills each cell of the grid.
pub type Chart { cells: List<Part?> }

// Parts are painted in this order, so a limb ends where the trunk begins.
const layers: List<Part> = [:ears, :horns, :tail, :legs, :neck, :back, :belly, :face]

pub fn Animal.chart(self) -> Chart {
  var chart = Chart { cells: List.filled(grid.width * grid.height, none) }
  for part in layers {
    for feature in @features().filter(feature => feature.part == part) {
      for cell in feature.strokes().flat_map(stroke => grid.cells_under(stroke)) {
        chart.cells[cell.y * grid.width + cell.x] = part
      }
    }
  }

  chart
}

pub fn Chart.part_at(self, cell: Cell) -> Part? { @cells[cell.y * grid.width + cell.x] }

pub fn Chart.cells_of(self, part: Part) -> List<Cell> {
  var found = List<Cell>()
  for i, filling in @cells {
    if filling == part { found.push(Cell { x: i % grid.width, y: i / grid.width }) }
  }

  found
}

// A scrap has a bit for each cell under its stitch. It doesn't say which part fills the cell, since
// a silhouette doesn't show that.
pub fn Chart.scrap_under(self, stitch: Stitch) -> Scrap {
  var scrap: Scrap = 0
  for bit, cell in stitch.cells() {
    if @part_at(cell) is not none { scrap |= 1 << bit }
  }

  scrap
}

pub fn filled_cells(stitch: Stitch, scrap: Scrap) -> List<Cell> {
  var found = List<Cell>()
  for bit, cell in stitch.cells() {
    if (scrap >> bit) & 1 == 1 { found.push(cell) }
  }

  found
}
