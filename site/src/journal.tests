fn journal_of(points: [u16]) -> Journal {
  var journal = Journal {}
  for number, earned in points {
    journal.add(Entry { number, verdict: :sure, points: earned, lag: 0, showing: [] })
  }

  journal
}

fn showing_if_named(take round: Round) -> List<Part> {
  _ = round.name(0)
  Entry.of(round)?.showing else panic("it has been answered")
}

test "a finished evening stays until another puzzle is dealt" {
  journal = journal_of([1, 2, 4, 8, 16])
  expect score(journal.evening(4)) == 31 and journal.evening(99).is_empty()
  expect score(journal_of([1, 2, 4, 8, 16, 32]).evening(99)) == 32
  expect Journal {}.evening(99).is_empty()
}

test "only a finished evening can be the best" {
  expect journal_of([9, 9, 9, 9]).best_evening() is none
  expect journal_of([1, 1, 1, 1, 2, 2, 2, 2, 2, 1, 900]).best_evening() == 9
}

test "a suit that's known to have two pulls gets just those that are missing" {
  (noted, expected) = each((0, 2), (1, 2), (2, 2), (3, 3))
  var journal = Journal { pulls: List.filled(noted, 7) }
  journal.note_two_pulls(7)
  expect journal.pulls == List.filled(expected, 7) and not journal.can_count(7)
}

test "an entry has each part from the very stitch that uncovers it, in the order that they came" {
  set_time_limit(120s)
  var round = Round(puzzle.deal(each(5, 6, 7, 8))), seen = List<Part>()
  chart = round.puzzle.culprit().animal.chart()
  round.start()
  for stitch in copy round.puzzle.order {
    expect Entry.of(round) is none and showing_if_named(round) == seen
    round.pull(1)
    for part in stitch.cells().filter_map(cell => chart.part_at(cell)) {
      if not seen.has(part) { seen.push(part) }
    }
  }

  expect showing_if_named(round) == seen and seen.size >= 7
}

test "an answer that was saved without its clue gets the one that it would get today" (
  number: Number,
  pick: u8,
) {
  set_time_limit(120s)
  dealt = puzzle.deal(number)
  last_match = dealt.lineup.matches_until(Int(pick) % dealt.suspects.size)
  for off in [0, last_match, min(last_match + 1, 900), 900] {
    var round = Round(dealt)
    round.start()
    round.pull(off)
    _ = round.name(0)
    entry = Entry.of(round) else panic("it has been answered")
    expect Entry { ..entry, clue: :unknown }.find_clue() == entry.clue
  }
}

// Suit 7 is decisive at stitch 138.
test "a saved answer whose suit or stop doesn't exist has no clue" {
  (number, lag) = each((-1, 0), (1_000_000_000, 0), (7, -139), (7, 763))
  entry = Entry { number, verdict: :sure, points: 0, lag: i16(lag), showing: [] }
  expect entry.find_clue() == :nobody_cleared
}
