import ./clues
import ./journal { Clue }
import ./puzzle { Number, Puzzle }
import ./round { Round, Verdict }

fn entry(verdict: Verdict, clue: Clue, showing: [Part] = [], lag: i16 = 0) -> Entry {
  Entry { number: 0, verdict, points: 0, lag, showing, clue }
}

test "a round counts toward every part that showed, or only toward its clue" {
  entries = [
    entry(:sure, :part(:tail), showing: [:ears, :face]),
    entry(:lucky, :part(:ears), showing: [:ears]),
    entry(:wrong, :part(:ears), showing: [:horns, :ears]),
  ]

  expect Tally.of_part(entries, :ears, :showing) == Tally { sure: 1, lucky: 1, wrong: 1 }
  expect Tally.of_part(entries, :ears, :showing).percent_right() == 67
  expect Tally.of_part(entries, :ears, :clue) == Tally { sure: 0, lucky: 1, wrong: 1 }
  expect Tally.of_part(entries, :horns, :showing).percent_right() == 0
  expect Tally.of_part(entries, :horns, :clue).percent_right() is none
  expect Tally.of_part(entries, :tail, :showing).percent_right() is none
  expect Tally.of_part(entries, :tail, :clue).percent_right() == 100
}

test "a tie names every part in it" {
  entries = [entry(:sure, :part(:tail)), entry(:lucky, :part(:ears)), entry(:sure, :part(:legs))]
  expect reliance(entries) == "So far you rely equally on the ears, the legs and the tail."
}

test "wrong answers and blind guesses rely on nothing" {
  expect reliance([entry(:wrong, :part(:tail)), entry(:lucky, :nobody_cleared)]) == reliance([])
}

test "one very late stop doesn't move the usual one far" {
  expect usual_lag([]) is none
  expect usual_lag([800, -30, 10].map(lag => entry(:sure, :nobody_cleared, lag: i16(lag)))) == 10
  expect usual_lag([800, -30, 10, 20].map(lag => entry(:sure, :nobody_cleared, lag: i16(lag))))
    == 15
}

test "a single right answer isn't put as one of one" {
  expect reliance([entry(:sure, :part(:tail))]).ends_with("before your one right answer.")
}

fn entry_for_naming(puzzle: Puzzle, off: Int, suspect: Int) -> Entry {
  var round = Round(puzzle)
  round.start()
  round.pull(off)
  _ = round.name(suspect)
  Entry.of(round) else panic("it has been answered")
}

// A plain model, which unravels the suit and notes each clue as it comes. It has the latest one for
// each count of stitches that are off.
fn clues_by_stop(puzzle: Puzzle) -> List<Part?> {
  var latest: List<Part?> = [none], cleared = Set<Int>()
  for stitch in puzzle.order {
    var found = List<Part>()
    for i, suspect in puzzle.suspects {
      differs = stitch.cells().any(cell => {
        (suspect.chart.part_at(cell) is none) != (puzzle.culprit().chart.part_at(cell) is none)
      })

      if differs and not cleared.has(i) {
        cleared.add(i)
        found.push(clues.telltale(puzzle, i))
      }
    }

    latest.push(if found.is_empty() { latest[latest.size - 1] } else { found[0] })
  }

  latest
}

test "in any suit, an answer counts toward what last cleared a suspect, and nothing else" (
  number: Number,
  pick: u8,
) {
  set_time_limit(120s)
  dealt = puzzle.deal(number)
  expected = clues_by_stop(dealt)

  // These are the first stitch and the last, and both sides of each one that clears a suspect.
  for suspect in 0..dealt.suspects.size {
    last_match = dealt.lineup.matches_until(suspect)
    for off in if suspect == dealt.lineup.culprit {
      [0, 900]
    } else {
      [last_match, last_match + 1]
    } {
      entries = [entry_for_naming(dealt, off, Int(pick) % dealt.suspects.size)]
      credited = Part.all.filter(part => Tally.of_part(entries, part, :clue) != Tally.of([]))
      expect (off, credited) == (off, Part.all.filter(part => expected[off] == part))
    }
  }
}

test "in any suit, a sure answer relies on the part that the page says settled it" (
  number: Number,
) {
  set_time_limit(120s)
  dealt = puzzle.deal(number)
  for off in [dealt.lineup.decisive_at(), 900] {
    said = clues.timing(dealt, off)
    part =
      Part.all.first_where(part => said.contains("the {part.name} ")) else panic("it names one")
    expect reliance([entry_for_naming(dealt, off, dealt.lineup.culprit)])
      .starts_with("You rely most on the {part.name},")
  }
}
