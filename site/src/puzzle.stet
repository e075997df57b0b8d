// Dealing a round: who stands in the lineup, who's in the suit, and where the thread starts.
import random { Rng }

import ./anatomy { Feature }
import ./animal { Animal, Chart, Species }
import ./grid { Cell, Stitch }
import ./lineup { Lineup }
import ./suit { Edge }

pub const rounds_per_evening = 5

// A lineup is three families, which grow as the evening goes on.
const family_sizes = [2, 2, 2, 3, 3]

// A puzzle's number settles everything about it. Its remainder is its place in an evening.
pub const number_limit = 1_000_000_000
pub type Number = Int where 0 <= it < number_limit

pub data Suspect { animal: Animal, chart: Chart }

pub type Puzzle {
  pub readonly number: Number,
  pub readonly edge: Edge,
  pub readonly order: List<Stitch>,
  pub readonly suspects: List<Suspect>,
  pub readonly lineup: Lineup,
}
  claim @lineup.silhouettes.size == @suspects.size and @lineup.stitches == @order.size
  // Every stitch of the suit comes off, row by row from the puzzle's own edge.
  claim is_permutation(@order, suit.stitches) and suit.goes_row_by_row(@order, @edge)
  // Each suspect is judged by its own animal's shape, in the order in which that's uncovered.
  claim every suspect in @suspects { suspect.chart == suspect.animal.chart() }
  claim every s in 0..@suspects.size {
    every i in 0..@order.size {
      @suspects[s].chart.has_scrap(@order[i], @lineup.silhouettes[s][i])
    }
  }

pub fn deal(number: Number) -> Puzzle {
  claim result.number == number
  claim match number % rounds_per_evening {
    0 => result.edge == :hat
    1 => result.edge == :socks
    2 => result.edge == :tail
    3 => result.edge == :nose
    else => true
  }

  // Dares and saved answers name a suit by its number, so the draws start from that, at any size.
  claim random.new called
  claim before random.new(seed) { seed == number }

  var rng = random.new(number)
  place = number % rounds_per_evening

  // Each edge gets a turn, so that no part of the body is always the first to show.
  edge = Edge.all.get(place) else Edge.all[rng.below(Edge.all.size)]
  species: List<Species> = if place == 0 {
    [:wolf, :goat, :fox]
  } else {
    rng.sample(Species.all, 3)
  }

  animals = species.flat_map(kind => family(kind, family_sizes[place], edit rng))
  Puzzle.of(number, animals, rng.below(animals.size), edge) else panic("two suspects look the same")
}

// A plain animal, and kin that each differ from it in one feature.
fn family(species: Species, size: Int, edit rng: Rng) -> List<Animal> {
  loans = rng.sample(Feature.all.filter(feature => species.can_borrow(feature)), size - 1)
  [Animal { species }] + loans.map(borrowed => Animal { species, borrowed })
}

// Gives none if the culprit has a double.
pub fn Puzzle.of(number: Number, animals: [Animal], culprit: Int, edge: Edge) -> Puzzle? {
  claim if result is some(puzzle) {
    puzzle.number == number
      and puzzle.edge == edge
      and puzzle.lineup.culprit == culprit
      and puzzle.suspects.map(suspect => suspect.animal) == animals
  }

  order = suit.unraveling_order(suit.stitches, edge)
  suspects = animals.map(animal => Suspect { animal, chart: animal.chart() })
  silhouettes = suspects.map(suspect => order.map(stitch => suspect.chart.scrap_under(stitch)))
  Puzzle { number, edge, order, suspects, lineup: try Lineup.of(silhouettes, culprit) }
}

pub fn Puzzle.culprit(self) -> read Suspect { @suspects[@lineup.culprit] }

// Where in the suit an innocent suspect is cleared.
pub fn Puzzle.clearing_stitch(self, suspect: Int) -> Stitch {
  require @lineup.has(suspect) and suspect != @lineup.culprit

  @order[@lineup.cleared_at(suspect) - 1]
}

// Whether a cell is bare when `off` stitches have come off.
pub spec fn Puzzle.uncovers(self, off: Int, cell: Cell) -> Bool {
  any i in 0..@order.size { i < off and @order[i].covers(cell) }
}

// The cells that a suspect fills under the first `off` stitches. The pen and the portraits are both
// drawn from this, so what's shown is what's judged.
pub fn Puzzle.cells_of(self, suspect: Int, off: Int) -> List<Cell> {
  require 0 <= suspect < @suspects.size and 0 <= off <= @order.size
  claim every cell: Cell {
    result.has(cell) == (@uncovers(off, cell) and @suspects[suspect].chart.fills(cell))
  }

  var cells = List<Cell>()
  for i in 0..off {
    cells.append(animal.filled_cells(@order[i], @lineup.silhouettes[suspect][i]))
  }

  cells
}

// Nobody is cleared by something that's still under the wool, or kept in spite of something bare.
pub proof fn matches_by_sight(puzzle: Puzzle, suspect: Int, off: Int) {
  require 0 <= suspect < puzzle.suspects.size and 0 <= off <= puzzle.order.size
  claim puzzle.lineup.matches(suspect, off) == every cell: Cell {
    if puzzle.uncovers(off, cell) {
      puzzle.suspects[suspect].chart.fills(cell) == puzzle.culprit().chart.fills(cell)
    }
  }

  theirs = puzzle.lineup.silhouettes[suspect]
  hidden = puzzle.lineup.silhouettes[puzzle.lineup.culprit]

  prove every i in 0..off {
    if theirs[i] != hidden[i] {
      any cell: Cell {
        puzzle.order[i].covers(cell)
          and puzzle.suspects[suspect].chart.fills(cell) != puzzle.culprit().chart.fills(cell)
      }
    }
  } by {
    animal.scraps_differ_visibly(puzzle.order[i], theirs[i], hidden[i])
  }
}
