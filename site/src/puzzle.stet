// Dealing a round: who stands in the lineup, who's in the suit, and where the thread starts.
import random { Rng }

import ./anatomy { Feature }
import ./animal { Animal, Chart, Species }
import ./grid { Cell, Stitch }
import ./lineup { Lineup }
import ./suit { Edge }

// An evening is five rounds, with ever more suspects.
pub const rounds_per_evening = 5
const lineup_sizes = [4, 6, 6, 9, 9]

// A puzzle's number settles everything about it. Its remainder is its place in an evening.
pub const number_limit = 1_000_000_000
pub type Number = Int where 0 <= it < number_limit

pub data Suspect { animal: Animal, chart: Chart }

pub type Puzzle {
  pub readonly number: Number,
  pub readonly edge: Edge,
  pub readonly order: List<Stitch>,
  pub readonly suspects: List<Suspect>,
  pub readonly lineup: Lineup,
}
  claim @lineup.silhouettes.size == @suspects.size and @lineup.stitches == @order.size

pub fn deal(number: Number) -> Puzzle {
  var rng = random.new(number)
  place = number % rounds_per_evening

  // Each edge gets a turn, so that no part of the body is always the first to show.
  edge = Edge.all.get(place) else Edge.all[rng.below(Edge.all.size)]
  species: List<Species> = if place == 0 {
    [:wolf, :goat, :fox]
  } else {
    rng.sample(Species.all, 3)
  }

  animals = with_lookalikes(species, lineup_sizes[place], edit rng)
  Puzzle.of(number, animals, rng.below(animals.size), edge) else panic("two suspects look the same")
}

// Fills a lineup by following each species with kin that differ from it in one feature.
fn with_lookalikes(species: [Species], size: Int, edit rng: Rng) -> List<Animal> {
  var animals = List<Animal>()
  offset = rng.below(species.size)
  for i, kind in species {
    // These shares add up to `size`, and the offset decides who gets the odd ones.
    family_size = (size + (i + offset) % species.size) / species.size
    loans = rng.sample(Feature.all.filter(feature => kind.can_borrow(feature)), family_size - 1)
    animals.push(Animal { species: kind })
    animals.append(loans.map(borrowed => Animal { species: kind, borrowed }))
  }

  animals
}

// Gives none if the culprit has a double.
pub fn Puzzle.of(number: Number, animals: [Animal], culprit: Int, edge: Edge) -> Puzzle? {
  order = suit.unraveling_order(suit.stitches, edge)
  suspects = animals.map(animal => Suspect { animal, chart: animal.chart() })
  silhouettes = suspects.map(suspect => order.map(stitch => suspect.chart.scrap_under(stitch)))
  Puzzle { number, edge, order, suspects, lineup: try Lineup.of(silhouettes, culprit) }
}

pub fn Puzzle.culprit(self) -> read Suspect { @suspects[@lineup.culprit] }

// The cells that a suspect fills under the first `off` stitches. The pen and the portraits are both
// drawn from this, so what's shown is what's judged.
pub fn Puzzle.cells_of(self, suspect: Int, off: Int) -> List<Cell> {
  var cells = List<Cell>()
  for i in 0..off {
    cells.append(animal.filled_cells(@order[i], @lineup.silhouettes[suspect][i]))
  }

  cells
}
