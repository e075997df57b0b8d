import ./round { Verdict }

fn entry(verdict: Verdict, showing: [Part], lag: i16 = 0) -> Entry {
  Entry { number: 0, verdict, points: 0, lag, showing }
}

test "a round counts toward every part that showed, or only toward the newest" {
  entries = [entry(:sure, [:ears, :face]), entry(:lucky, [:ears]), entry(:wrong, [:horns, :ears])]
  expect Tally.of_part(entries, :ears, :showing) == Tally { sure: 1, lucky: 1, wrong: 1 }
  expect Tally.of_part(entries, :ears, :showing).percent_right() == 67
  expect Tally.of_part(entries, :ears, :newest) == Tally { sure: 0, lucky: 1, wrong: 1 }
  expect Tally.of_part(entries, :horns, :showing).percent_right() == 0
  expect Tally.of_part(entries, :horns, :newest).percent_right() is none
}

test "a tie names every part in it" {
  entries = [entry(:sure, [:tail]), entry(:lucky, [:ears]), entry(:sure, [:legs])]
  expect reliance(entries) == "So far you rely equally on the ears, the legs and the tail."
}

test "wrong answers and blind guesses rely on nothing" {
  expect reliance([entry(:wrong, [:tail]), entry(:lucky, [])]) == reliance([])
}

test "one very late stop doesn't move the usual one far" {
  expect usual_lag([]) is none
  expect usual_lag([800, -30, 10].map(lag => entry(:sure, [], lag: i16(lag)))) == 10
  expect usual_lag([800, -30, 10, 20].map(lag => entry(:sure, [], lag: i16(lag)))) == 15
}

test "a single right answer isn't put as one of one" {
  expect reliance([entry(:sure, [:tail])]).ends_with("before your one right answer.")
}
