import ./clues

test "an evening's lineups grow, and its suits unravel from every edge" {
  evening = List.filled_by(5, place => deal(700 + place))
  expect evening.map(puzzle => puzzle.suspects.size) == [6, 6, 6, 9, 9]
  expect evening[..4].map(puzzle => puzzle.edge) == [:hat, :socks, :tail, :nose]
}

test "an evening opens with a wolf, a goat and a fox" {
  names = deal(5 * each(0..5)).suspects.map(suspect => suspect.animal.name())
  expect names.has("Wolf") and names.has("Goat") and names.has("Fox")
}

test "just one pictured suspect matches the hidden silhouette" (number: Number) {
  puzzle = deal(number)
  pictures = List.filled_by(puzzle.suspects.size, i => puzzle.cells_of(i, puzzle.order.size))
  expect Set.of(pictures).size == pictures.size
}

test "a number always deals the same puzzle" {
  expect deal(123) == deal(123) and deal(123).suspects != deal(128).suspects
}

test "the culprit may stand anywhere in the lineup" {
  expect Set.of(List.filled_by(24, i => deal(5 * i).lineup.culprit)).size == 6
}

test "a dealt suit's thread starts at its own edge, and turns at the end of each row" {
  (number, first, last) = each(
    (5, (29, 0), (7, 33)),
    (6, (29, 33), (30, 0)),
    (7, (0, 16), (40, 17)),
    (8, (40, 13), (0, 24)),
  )
  puzzle = deal(number)
  ends = [puzzle.order[0], puzzle.order[899]].map(stitch => (stitch.column, stitch.row))
  expect ends == [first, last]
  expect puzzle.order == suit.unraveling_order(suit.stitches, puzzle.edge)
}

test "a suit with a large number is the one that it has always been" {
  puzzle = deal(987654324)
  expect puzzle.edge == :tail and puzzle.culprit().animal.name() == "Unicorn"
  expect puzzle.suspects.map(suspect => suspect.animal.name()) == [
    "Cat", "Hoofed Cat", "Wolf-tailed Cat", "Fox", "Cat-tailed Fox", "Wolf-tailed Fox",
    "Unicorn", "Long-eared Unicorn", "Portly Unicorn",
  ]
  expect clues.timing(puzzle, 594) == "You stopped on the very stitch where the ears settled it."
}
