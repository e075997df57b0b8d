fn journal_of(points: [u16]) -> Journal {
  var journal = Journal {}
  for number, earned in points {
    journal.add(Entry { number, verdict: :sure, points: earned, lag: 0, showing: [] })
  }

  journal
}

test "a finished evening stays until another puzzle is dealt" {
  journal = journal_of([1, 2, 4, 8, 16])
  expect score(journal.evening(4)) == 31 and journal.evening(99).is_empty()
  expect score(journal_of([1, 2, 4, 8, 16, 32]).evening(99)) == 32
  expect Journal {}.evening(99).is_empty()
}

test "only a finished evening can be the best" {
  expect journal_of([9, 9, 9, 9]).best_evening() is none
  expect journal_of([1, 1, 1, 1, 2, 2, 2, 2, 2, 1, 900]).best_evening() == 9
}
