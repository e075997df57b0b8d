import ./animal { Animal }
import ./puzzle { Number, deal }

// A plain wolf is in the suit. The others have more of something, or less.
fn wolves() -> Puzzle {
  animals = [
    Animal { species: :wolf, borrowed: :antlers },
    Animal { species: :wolf, borrowed: :round_belly },
    Animal { species: :wolf },
    Animal { species: :wolf, borrowed: :humps },
    Animal { species: :wolf, borrowed: :round_ears },
  ]

  Puzzle.of(0, animals, 2, :hat) else panic("they differ")
}

test "a suspect is cleared by the part in which it differs" {
  puzzle = wolves()
  expect [0, 1, 3, 4].map(suspect => telltale(puzzle, suspect)) == [:horns, :belly, :back, :ears]
  expect closest_rival(puzzle) == 1
}

test "the stop is compared with the decisive stitch" {
  puzzle = wolves()
  decisive = puzzle.lineup.decisive_at()
  expect timing(puzzle, decisive - 1)
    == "You stopped 1 stitch before the belly would have settled it."
  expect timing(puzzle, decisive) == "You stopped on the very stitch where the belly settled it."
  expect timing(puzzle, decisive + 9) == "You stopped 9 stitches after the belly had settled it."
}

test "a part is showing from its first uncovered cell" {
  puzzle = wolves()
  ear_tips = puzzle.lineup.matches_until(4)
  expect parts_showing(puzzle, ear_tips) == []
  expect parts_showing(puzzle, ear_tips + 1) == [:ears]
  expect parts_showing(puzzle, 900) == [:ears, :face, :neck, :back, :tail, :belly, :legs]
}

test "a comparison marks what only the suspect has, and what only the culprit has" {
  puzzle = deal(7)
  cells = puzzle.order.flat_map(stitch => stitch.cells())
  bear = Animal { species: :bear }.chart()
  for i, suspect in puzzle.suspects {
    expect differences(puzzle, i)
      == cells.filter(cell => (bear.part_at(cell) is none) != (suspect.chart.part_at(cell) is none))
  }
}

test "in any suit, a part is overlooked from the first bare cell that tells a suspect apart" (
  number: Number,
) {
  set_time_limit(120s)
  puzzle = deal(number)
  expect overlooked(puzzle, 900, puzzle.lineup.culprit) is none
  for i, suspect in puzzle.suspects {
    charts = [suspect.chart, puzzle.culprit().chart]

    // For each stitch, the parts that just one of the two has in a cell under it.
    telling = puzzle.order.map(stitch => stitch.cells().flat_map(cell => {
      parts = charts.filter_map(chart => chart.part_at(cell))
      if parts.size == 1 { parts } else { [] }
    }))

    first = telling.find_where(parts => not parts.is_empty()) else continue
    expect [0, first, first + 1, 900].map(off => overlooked(puzzle, off, i))
      == [none, none, some(telling[first][0]), some(telling[first][0])]
  }
}
