import ./animal { Animal }
import ./puzzle { deal }

// A wolf is in the suit, and only its tail tells it from the second suspect.
fn pulled(stitches: Size) -> Round {
  animals = [Animal { species: :wolf }, Animal { species: :wolf, borrowed: :brush_tail }]
  var round = Round(Puzzle.of(0, animals, 0, :hat) else panic("they differ"))
  round.start()
  round.pull(stitches)
  round
}

fn outcome(stitches: Size, suspect: Int) -> (Verdict?, Int) {
  var round = pulled(stitches)
  _ = round.name(suspect)
  (round.verdict(), round.points())
}

test "a right answer is lucky until the decisive stitch is off" {
  decisive = pulled(0).puzzle.lineup.decisive_at()
  expect outcome(0, 0) == (some(:lucky), 900)
  expect outcome(decisive - 1, 0) == (some(:lucky), 901 - decisive)
  expect outcome(decisive, 0) == (some(:sure), 900 - decisive)
  expect outcome(900, 0) == (some(:sure), 0)
}

test "a wrong answer earns nothing, even if that suspect still matched" {
  expect outcome(each(0, 900), 1) == (some(:wrong), 0)
}

test "the thread stops by itself when the wool runs out" {
  round = pulled(9000)
  expect round.phase == :stopped and round.intact() == 0
}

test "a stopped thread stays stopped, and the first answer stands" {
  var round = pulled(10)
  round.stop()
  round.start()
  round.pull(5)
  expect round.name(1) and not round.name(0)
  expect round.off == 10 and round.verdict() == :wrong
}

test "a suit whose thread hasn't been pulled can make way for another" {
  var round = Round(deal(5))
  round.play(:deal(deal(7)))
  expect (round.puzzle.number, round.off) == (7, 0) and round.phase == :ready
}

test "once the thread is pulled, a suit can't be dealt until that one has been answered" {
  var round = pulled(204)
  for move in [Move.deal(deal(7)), :stop, :deal(deal(7)), :name(0)] {
    round.play(move)
    expect (round.puzzle.number, round.off) == (0, 204)
  }

  round.play(:deal(deal(7)))
  expect (round.puzzle.number, round.off) == (7, 0) and round.phase == :ready
}
