import codec
import sha256 { Sha256 }

import ./anatomy { Part }
import ./clues

test "an evening's lineups grow, and its suits unravel from every edge" {
  evening = List.filled_by(5, place => deal(700 + place))
  expect evening.map(puzzle => puzzle.suspects.size) == [6, 6, 6, 9, 9]
  expect evening[..4].map(puzzle => puzzle.edge) == [:hat, :socks, :tail, :nose]
}

test "an evening opens with a wolf, a goat and a fox" {
  names = deal(5 * each(0..5)).suspects.map(suspect => suspect.animal.name())
  expect names.has("Wolf") and names.has("Goat") and names.has("Fox")
}

test "just one pictured suspect matches the hidden silhouette" (number: Number) {
  puzzle = deal(number)
  pictures = List.filled_by(puzzle.suspects.size, i => puzzle.cells_of(i, puzzle.order.size))
  expect Set.of(pictures).size == pictures.size
}

test "a number always deals the same puzzle" {
  expect deal(123) == deal(123) and deal(123).suspects != deal(128).suspects
}

test "the culprit may stand anywhere in the lineup" {
  expect Set.of(List.filled_by(24, i => deal(5 * i).lineup.culprit)).size == 6
}

test "a dealt suit's thread starts at its own edge, and turns at the end of each row" {
  (number, first, last) = each(
    (5, (29, 0), (7, 33)),
    (6, (29, 33), (30, 0)),
    (7, (0, 16), (40, 17)),
    (8, (40, 13), (0, 24)),
  )
  puzzle = deal(number)
  ends = [puzzle.order[0], puzzle.order[899]].map(stitch => (stitch.column, stitch.row))
  expect ends == [first, last]
  expect puzzle.order == suit.unraveling_order(suit.stitches, puzzle.edge)
}

test "a suit with a large number is the one that it has always been" {
  puzzle = deal(987654324)
  expect puzzle.edge == :tail and puzzle.culprit().animal.name() == "Unicorn"
  expect puzzle.suspects.map(suspect => suspect.animal.name()) == [
    "Cat", "Hoofed Cat", "Wolf-tailed Cat", "Fox", "Cat-tailed Fox", "Wolf-tailed Fox",
    "Unicorn", "Long-eared Unicorn", "Portly Unicorn",
  ]
  expect clues.timing(puzzle, 594) == "You stopped on the very stitch where the ears settled it."
}

// A hash of all that a player sees of these suits, and all that they're judged by.
fn fingerprint(numbers: [Int]) -> Text {
  var hash = Sha256()
  for number in numbers {
    puzzle = deal(number)
    hash.add("{puzzle.edge.name} {puzzle.lineup.culprit}")
    for stitch in puzzle.order { hash.add("{stitch.column},{stitch.row} ") }

    for i, suspect in puzzle.suspects {
      hash.add(suspect.animal.name())
      hash.add(puzzle.lineup.silhouettes[i])
      for part in Part.all {
        hash.add(part.name)
        for cell in suspect.chart.cells_of(part) { hash.add([u8(cell.x), u8(cell.y)]) }
      }
    }
  }

  codec.hex(hash.digest()[..8])
}

// Links and journals out there rely on these, so if one changes, mend the code and not the hash.
test "numbers of every length deal the suits that they always have" {
  set_time_limit(120s)
  (digits, expected) = each(
    (1, "ae0a5e58287bc096"),
    (2, "6dde318f2642af9a"),
    (3, "fafb98c34d52780c"),
    (4, "20f83dd710994208"),
    (5, "56ae6d8344a08f8d"),
    (6, "7a413757f6c85435"),
    (7, "b9bc2cc83fada551"),
    (8, "def11a60fb41c48e"),
    (9, "f4196e3a82aa86d5"),
  )

  // Six runs of five, which have each place in an evening, from the lowest numbers to the highest.
  (first, last) = (Int(10).pow(digits - 1) - 1, Int(10).pow(digits) - rounds_per_evening)
  starts = List.filled_by(6, run => first + (last - first) * run / 5)
  expect fingerprint(starts.flat_map(start => List.filled_by(rounds_per_evening, i => start + i)))
    == expected
}
