// The sheep suit: where its stitches are, and the order in which they come off.
import ./grid { Stitch, Stroke }

// Where two pieces overlap, the earlier one is on top. The hat leaves room for antlers.
pub type Piece = bobble | ear | hat | face | scarf | fleece | sock

fn Piece.strokes(self) -> List<Stroke> {
  match self {
    :bobble => [[(60, 4, 4)]]
    :ear => [[(57, 25, 2), (51, 26, 3.2), (45, 28, 2)]]
    :hat => [[(51, 17, 5), (54, 11, 6), (64, 11, 6), (68, 17, 5)], [(51, 18, 5), (69, 18, 5)]]
    :face => [[(63, 27, 9), (75, 31, 7.6)]]
    :scarf => [[(52, 31, 3.4), (58, 37, 3.4), (68, 40, 3.4)], [(67, 41, 3), (67, 51, 3)]]
    :fleece => [
      [(3, 41, 3), (20, 40, 16), (48, 40, 16)],
      [(6, 36, 6.4)], [(12, 28, 7.6)], [(22, 24, 8)], [(36, 22, 8)], [(47, 27, 9)],
      [(7, 46, 7.4)], [(14, 52, 7.4)], [(26, 52, 6)], [(38, 52, 6)], [(49, 52, 6)], [(58, 46, 8)],
    ]
    :sock => [[(24, 54, 9.6), (24, 68, 9.6)], [(50, 54, 9.6), (50, 68, 9.6)]]
  }
}

// Gives none where the suit has no stitch.
pub fn piece_at(stitch: Stitch) -> Piece? {
  (x, y) = stitch.middle()
  Piece.all.first_where(piece => piece.strokes().any(stroke => grid.is_under(stroke, x, y)))
}

pub const stitches: List<Stitch> = cast_on()

fn cast_on() -> List<Stitch> {
  var found = List<Stitch>()
  for row in 0..grid.height / grid.stitch_size {
    for column in 0..grid.width / grid.stitch_size {
      stitch = Stitch { column, row }
      if piece_at(stitch) is not none { found.push(stitch) }
    }
  }

  found
}

// The edge from which a suit unravels. One that starts at the nose or the tail was knitted
// sideways, so its rows stand upright.
pub type Edge = hat | socks | tail | nose

pub fn Edge.is_sideways(self) -> Bool { self is :tail | :nose }

// Rows come off in the order of this number, which may be negative.
pub fn Edge.row_of(self, stitch: Stitch) -> Int {
  match self {
    :hat => stitch.row
    :socks => -stitch.row
    :tail => stitch.column
    :nose => -stitch.column
  }
}

// The thread turns at the end of each row, as it does in flat knitting.
fn Edge.place_in_row(self, stitch: Stitch) -> Int {
  place = if @is_sideways() { stitch.row } else { stitch.column }
  if @row_of(stitch) % 2 == 0 { place } else { -place }
}

// Whether the thread never goes back to a row that's nearer to its edge. This doesn't go by
// `row_of`, so that a slip there can't be in the rule too.
pub spec fn goes_row_by_row(order: [Stitch], edge: Edge) -> Bool {
  every i in 1..order.size {
    match edge {
      :hat => order[i - 1].row <= order[i].row
      :socks => order[i - 1].row >= order[i].row
      :tail => order[i - 1].column <= order[i].column
      :nose => order[i - 1].column >= order[i].column
    }
  }
}

pub fn unraveling_order(knitted: [Stitch], edge: Edge) -> List<Stitch> {
  claim is_permutation(result, knitted)
  claim every i in 1..result.size { edge.row_of(result[i - 1]) <= edge.row_of(result[i]) }
  claim goes_row_by_row(result, edge)

  knitted.sorted_by(stitch => (edge.row_of(stitch), edge.place_in_row(stitch)))
}
