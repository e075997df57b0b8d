// Unravels a swatch whose top row is "ab" and whose bottom row is "cd".
fn swatch_order(edge: Edge) -> Text {
  swatch = List.filled_by(4, i => Stitch { column: i % 2, row: i / 2 })
  names = ["a", "b", "c", "d"]
  unraveling_order(swatch, edge).map(stitch => names[stitch.row * 2 + stitch.column]).join("")
}

test "the thread starts at the chosen edge, and turns at the end of each row" {
  expect swatch_order(:hat) == "abdc"
  expect swatch_order(:socks) == "dcab"
  expect swatch_order(:tail) == "acdb"
  expect swatch_order(:nose) == "dbac"
}

test "the suit has no stitch twice" { expect Set.of(stitches).size == stitches.size }

test "each edge is named for the piece that goes first" {
  expect piece_at(unraveling_order(stitches, :hat)[0]) == :bobble
  expect piece_at(unraveling_order(stitches, :socks)[0]) == :sock
  expect piece_at(unraveling_order(stitches, :tail)[0]) == :fleece
  expect piece_at(unraveling_order(stitches, :nose)[0]) == :face
}
