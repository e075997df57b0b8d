fn drill_of(part: Part, put_aside: Number = 7) -> Drill {
  Drill(part, Round(puzzle.deal(put_aside)), none)
}

test "a drill of any part is five different suits, and the page says that it settles each" {
  set_time_limit(120s)
  part = each(Part.all)
  var drill = drill_of(part)

  // The same seed offers the same suits each time.
  suits = List.filled_by(5, _ => drill.deal(Journal(), 1))
  expect Set.of(suits.map(suit => suit.number)).size == 5
  expect suits.all(suit => clues.timing(suit, 0).contains("before the {part.name} would"))
}

fn first_suit(take drill: Drill, history: Journal, seed: Int) -> Number {
  drill.deal(history, seed).number
}

test "a drill passes over a suit that has been met, or put aside" {
  seed = each(0..4)
  offered = first_suit(drill_of(:tail), Journal(), seed)
  expect first_suit(drill_of(:tail), Journal(), seed) == offered
  expect first_suit(drill_of(:tail), Journal(), seed + 1) != offered
  expect first_suit(drill_of(:tail, put_aside: offered), Journal(), seed) != offered

  var history = Journal()
  history.note_pull(offered)
  expect first_suit(drill_of(:tail), history, seed) != offered
}

test "only an evening's unpulled suit is put aside, and it stays so from one drill to the next" {
  var round = Round(puzzle.deal(5))
  expect Drill(:ears, round, drill_of(:horns)).put_aside == 7
  round.start()
  _ = round.name(0)
  after_answer = Drill(:ears, round, none)
  expect after_answer.put_aside is none
  expect Drill(:tail, Round(puzzle.deal(6)), after_answer).put_aside is none
}

test "a drill's outcome comes with its fifth answer, and a lucky one isn't sure" {
  var drill = drill_of(:tail)
  for verdict in [Verdict.sure, :lucky, :sure, :wrong, :sure] {
    _ = drill.deal(Journal(), 1)
    expect drill.outcome() is none
    drill.note_answer(verdict)
  }

  expect drill.outcome() == 3
}
