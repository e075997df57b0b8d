import ./suit

// Every animal that can stand in a lineup.
fn menagerie() -> List<Animal> {
  Species.all.flat_map(species => {
    loans = Feature.all.filter(feature => species.can_borrow(feature))
    loans.map(borrowed => Animal { species, borrowed }) + [Animal { species }]
  })
}

fn body_of(animal: Animal) -> List<Cell> {
  chart = animal.chart()
  Part.all.flat_map(part => chart.cells_of(part))
}

test "a borrowed feature takes the place of the animal's own, and goes in its name" {
  suspect = Animal { species: :goat, borrowed: :brush_tail }
  expect suspect.name() == "Fox-tailed Goat"
  expect suspect.features().filter(feature => feature.part == :tail) == [:brush_tail]
  expect Animal { species: :goat }.name() == "Goat"
}

test "no animal sticks out of the suit" {
  covered = Set.of(suit.stitches.flat_map(stitch => stitch.cells()))
  for feature in Feature.all {
    cells = feature.strokes().flat_map(stroke => grid.cells_under(stroke))
    expect (feature, cells.filter(cell => not covered.has(cell))) == (feature, [])
  }
}

test "no two animals have the same silhouette, or the same name" {
  animals = menagerie()
  silhouettes = animals.map(animal => {
    chart = animal.chart()
    suit.stitches.map(stitch => chart.scrap_under(stitch))
  })

  expect Set.of(silhouettes).size == animals.size
  expect Set.of(animals.map(animal => animal.name())).size == animals.size
}

test "a borrowed feature changes enough cells for a person to see" {
  for animal in menagerie().filter(animal => animal.borrowed is not none) {
    (changed, plain) = (body_of(animal), body_of(Animal { species: animal.species }))
    differing = 2 * Set.of(changed + plain).size - changed.size - plain.size
    expect (animal.name(), differing >= 12) == (animal.name(), true)
  }
}

test "scraps hold just the cells of the body" {
  animal = Animal { species: each(Species.all) }
  chart = animal.chart()
  cells = suit.stitches.flat_map(stitch => filled_cells(stitch, chart.scrap_under(stitch)))
  expect Set.of(cells) == Set.of(body_of(animal))
}
