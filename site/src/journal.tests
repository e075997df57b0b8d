fn journal_of(points: [u16]) -> Journal {
  var journal = Journal {}
  for number, earned in points {
    journal.add(Entry { number, verdict: :sure, points: earned, lag: 0, showing: [] })
  }

  journal
}

fn showing_if_named(take round: Round) -> List<Part> {
  _ = round.name(0)
  Entry.of(round)?.showing else panic("it has been answered")
}

test "a finished evening stays until another puzzle is dealt" {
  journal = journal_of([1, 2, 4, 8, 16])
  expect score(journal.evening(4)) == 31 and journal.evening(99).is_empty()
  expect score(journal_of([1, 2, 4, 8, 16, 32]).evening(99)) == 32
  expect Journal {}.evening(99).is_empty()
}

test "only a finished evening can be the best" {
  expect journal_of([9, 9, 9, 9]).best_evening() is none
  expect journal_of([1, 1, 1, 1, 2, 2, 2, 2, 2, 1, 900]).best_evening() == 9
}

test "an entry has each part from the very stitch that uncovers it, in the order that they came" {
  set_time_limit(120s)
  var round = Round(puzzle.deal(each(5, 6, 7, 8))), seen = List<Part>()
  chart = round.puzzle.culprit().animal.chart()
  round.start()
  for stitch in copy round.puzzle.order {
    expect Entry.of(round) is none and showing_if_named(round) == seen
    round.pull(1)
    for part in stitch.cells().filter_map(cell => chart.part_at(cell)) {
      if not seen.has(part) { seen.push(part) }
    }
  }

  expect showing_if_named(round) == seen and seen.size >= 7
}
