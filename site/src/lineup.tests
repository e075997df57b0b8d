// The culprit is second. The first suspect differs at the second stitch, and the third at the
// fourth.
fn three_suspects() -> Lineup {
  Lineup.of([[0, 9, 3, 4, 5], [0, 2, 3, 4, 5], [0, 2, 3, 0, 5]], 1) else panic("they all differ")
}

test "suspects drop out as the stitches that clear them come off" {
  lineup = three_suspects()
  expect lineup.rivals(0) == [0, 2]
  expect lineup.rivals(1) == [0, 2]
  expect lineup.rivals(2) == [2]
  expect lineup.rivals(3) == [2]
  expect lineup.rivals(4) == []
  expect (lineup.cleared_at(0), lineup.cleared_at(2)) == (2, 4)
  expect lineup.decisive_at() == 4
}

test "a lineup is refused if the culprit has a double, or a silhouette has the wrong size" {
  expect Lineup.of([[1, 2], [1, 3], [1, 2]], 0) is none
  expect Lineup.of([[1, 2], [1]], 0) is none
}

test "the very last stitch can be the decisive one" {
  expect Lineup.of([[1, 2, 3], [1, 2, 4]], 0)?.decisive_at() == 3
}

test "one stitch can clear two suspects at once" {
  lineup = Lineup.of([[1, 5, 0], [1, 6, 0], [1, 7, 0]], 2) else panic("they all differ")
  expect lineup.rivals(1) == [0, 1] and lineup.decisive_at() == 2
}
