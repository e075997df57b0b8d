import ./round { Verdict }

fn entry(verdict: Verdict, clue: Part, lag: i16, overlooked: Part? = none) -> Entry {
  Entry { number: 0, verdict, points: 0, lag, showing: [], clue: :part(clue), overlooked }
}

fn miss(part: Part) -> Entry { entry(:wrong, :legs, 50, overlooked: part) }

test "a delay is the median of that part's sure answers, rounded down" {
  others = [entry(:lucky, :tail, -300), entry(:wrong, :tail, 500), entry(:sure, :ears, 700)]
  expect delay(others, :tail) is none
  expect delay(others + [entry(:sure, :tail, 20), entry(:sure, :tail, 3)], :tail) == 11
  expect delay([800, 3, 20].map(lag => entry(:sure, :tail, i16(lag))), :tail) == 20
}

test "there's no blind spot until something has been overlooked or has a delay, even of 0" {
  expect summary([]) == "No blind spot so far."
  expect summary([entry(:wrong, :tail, 9), entry(:lucky, :ears, -9)]) == "No blind spot so far."
  expect summary([entry(:sure, :tail, 0)]) == "Your blind spot is the tail."
}

test "overlooking outweighs any delay, and a tie goes to the longer delay and then the first row" {
  expect worst([entry(:sure, :horns, 899), miss(:tail)]) == :tail
  expect worst([miss(:ears), miss(:tail), miss(:tail), entry(:sure, :ears, 9)]) == :tail
  expect worst([miss(:ears), miss(:tail), entry(:sure, :tail, 0)]) == :tail
  expect worst([miss(:tail), miss(:ears), entry(:sure, :neck, 9)]) == :ears
  expect worst([entry(:sure, :tail, 5), entry(:sure, :tail, 6), entry(:sure, :face, 5)]) == :face
}

test "no blind spot is named while older answers' clues are still being found" {
  older = Entry { ..entry(:sure, :tail, 20), clue: :unknown }
  expect summary([entry(:sure, :ears, 1), older]) == "Finding the clues of your earlier answers…"
}
