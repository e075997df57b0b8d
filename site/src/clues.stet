// Puts the evidence in terms of the body: which parts show, and which one clears a suspect.
import ./anatomy { Part }
import ./animal
import ./grid { Cell }
import ./puzzle { Puzzle }

// Whether anything of this part of the culprit has been uncovered.
pub spec fn is_showing(puzzle: Puzzle, off: Int, part: Part) -> Bool {
  any cell: Cell {
    puzzle.uncovers(off, cell)
      and puzzle.suspects[puzzle.lineup.culprit].chart.filling(cell) == some(part)
  }
}

// The parts of the culprit of which anything has been uncovered, in the order that they appeared.
pub fn parts_showing(puzzle: Puzzle, off: Int) -> List<Part> {
  claim every part: Part { result.has(part) == is_showing(puzzle, off, part) }

  var parts = List<Part>()
  cells = puzzle.cells_of(puzzle.lineup.culprit, off)
  for at, cell in cells {
    invariant every part: Part {
      parts.has(part)
        == any seen in cells[..at] { puzzle.culprit().chart.filling(seen) == some(part) }
    }

    if puzzle.culprit().chart.part_at(cell) is some(part) and not parts.has(part) {
      parts.push(part)
    }
  }

  parts
}

// The part that an innocent suspect has, or lacks, under the stitch that clears them.
pub fn telltale(puzzle: Puzzle, suspect: Int) -> Part {
  require puzzle.lineup.has(suspect) and suspect != puzzle.lineup.culprit
  spec hidden = puzzle.suspects[puzzle.lineup.culprit].chart
  spec theirs = puzzle.suspects[suspect].chart
  claim any cell: Cell {
    puzzle.order[puzzle.lineup.matches_until(suspect)].covers(cell)
      and hidden.fills(cell) != theirs.fills(cell)
      and (hidden.filling(cell) == some(result) or theirs.filling(cell) == some(result))
  }

  for cell in puzzle.clearing_stitch(suspect).cells() {
    match (puzzle.culprit().chart.part_at(cell), puzzle.suspects[suspect].chart.part_at(cell)) {
      (some(part), none) | (none, some(part)) => return part
      else => continue
    }
  }

  panic("the scraps differ, so one of their cells must")
}

// The cells that either a suspect or the culprit fills, but not both.
pub fn differences(puzzle: Puzzle, suspect: Int) -> List<Cell> {
  hidden = puzzle.lineup.silhouettes[puzzle.lineup.culprit]
  var cells = List<Cell>()
  for i, scrap in puzzle.lineup.silhouettes[suspect] {
    cells.append(animal.filled_cells(puzzle.order[i], scrap ^ hidden[i]))
  }

  cells
}

// The innocent suspect who's cleared last.
pub fn closest_rival(puzzle: Puzzle) -> Int {
  claim result != puzzle.lineup.culprit and puzzle.lineup.has(result)
  claim every off in 0..=puzzle.order.size {
    puzzle.lineup.matches(result, off) == puzzle.lineup.is_in_doubt(off)
  }

  puzzle.lineup.last_cleared(puzzle.order.size) else panic("a lineup has several suspects")
}

// The part that makes the evidence decisive.
pub fn settling_part(puzzle: Puzzle) -> Part { telltale(puzzle, closest_rival(puzzle)) }

// The part that cleared whoever was cleared last, of those who are when `off` stitches have come
// off. If a stitch cleared several, it goes by the first in the lineup.
pub fn latest_clue(puzzle: Puzzle, off: Int) -> Part? {
  require 0 <= off <= puzzle.order.size
  claim (result is none)
    == every suspect in 0..puzzle.suspects.size { puzzle.lineup.matches(suspect, off) }
  claim every suspect in 0..puzzle.suspects.size {
    if puzzle.lineup.is_last_cleared(suspect, off) { result == some(telltale(puzzle, suspect)) }
  }

  // Once the evidence is decisive, the clue is the part that the page says settled it.
  claim if puzzle.suspects.size > 1 and not puzzle.lineup.is_in_doubt(off) {
    result == some(settling_part(puzzle))
  }

  // A clue is never under the wool. It's in a bare cell that tells some suspect from the culprit.
  spec hidden = puzzle.suspects[puzzle.lineup.culprit].chart
  claim result is none or any suspect in puzzle.suspects {
    any cell: Cell {
      puzzle.uncovers(off, cell)
        and hidden.fills(cell) != suspect.chart.fills(cell)
        and (hidden.filling(cell) == result or suspect.chart.filling(cell) == result)
    }
  }

  telltale(puzzle, try puzzle.lineup.last_cleared(off))
}

// The part that someone overlooks by naming this suspect when `off` stitches have come off. Gives
// none if the suspect still matches.
pub fn overlooked(puzzle: Puzzle, off: Int, suspect: Int) -> Part? {
  require puzzle.lineup.has(suspect) and 0 <= off <= puzzle.order.size
  claim (result is none) == puzzle.lineup.matches(suspect, off)
  claim result is none or result == some(telltale(puzzle, suspect))

  // It's never under the wool. It's in a bare cell that tells this suspect from the culprit.
  spec hidden = puzzle.suspects[puzzle.lineup.culprit].chart
  spec theirs = puzzle.suspects[suspect].chart
  claim result is none or any cell: Cell {
    puzzle.uncovers(off, cell)
      and hidden.fills(cell) != theirs.fills(cell)
      and (hidden.filling(cell) == result or theirs.filling(cell) == result)
  }

  if off <= puzzle.lineup.matches_until(suspect) { none } else { telltale(puzzle, suspect) }
}

// Says whether a wrong answer could have been avoided.
pub fn mistake(puzzle: Puzzle, off: Int, suspect: Int) -> Text {
  name = puzzle.suspects[suspect].animal.name()
  if overlooked(puzzle, off, suspect) is some(part) {
    "The {part.name} had cleared the {name} at stitch {puzzle.lineup.cleared_at(suspect)}."
  } else {
    "The {name} still matched, so that was a fair guess."
  }
}

// Says why a right answer was lucky.
pub fn doubt(puzzle: Puzzle, off: Int) -> Text {
  rivals = puzzle.lineup.rivals(off)
  [only] = rivals else return "{rivals.size} other suspects still matched."
  "The {puzzle.suspects[only].animal.name()} still matched."
}

// Compares the moment at which the thread was stopped with when the evidence became decisive.
pub fn timing(puzzle: Puzzle, off: Int) -> Text {
  decisive = puzzle.lineup.decisive_at()
  part = settling_part(puzzle).name
  gap = (off - decisive).abs().with_noun("stitch", "stitches")
  if off < decisive {
    "You stopped {gap} before the {part} would have settled it."
  } else if off > decisive {
    "You stopped {gap} after the {part} had settled it."
  } else {
    "You stopped on the very stitch where the {part} settled it."
  }
}
