// What the journal says about a player: which parts of a body come before their right answers.
import ./anatomy { Part }
import ./journal { Entry }

// The two ways to decide which rounds count toward a part.
pub table Lens | label: Str         | meaning: Str {
  showing      | "Anything showing" | "when any of that part was showing"
  clue         | "Latest clue"      | "when that part was the latest clue"
}

fn Lens.counts(self, entry: Entry, part: Part) -> Bool {
  match self {
    :showing => entry.showing.has(part)
    :clue => entry.clue == :part(part)
  }
}

pub data Tally { sure: Int, lucky: Int, wrong: Int }

pub fn Tally.of(entries: [Entry]) -> Tally {
  Tally {
    sure: entries.count(entry => entry.verdict == :sure),
    lucky: entries.count(entry => entry.verdict == :lucky),
    wrong: entries.count(entry => entry.verdict == :wrong),
  }
}

pub fn Tally.of_part(entries: [Entry], part: Part, lens: Lens) -> Tally {
  Tally.of(entries.filter(entry => lens.counts(entry, part)))
}

pub fn Tally.right(self) -> Int { @sure + @lucky }

// Gives none if there's no round to go by.
pub fn Tally.percent_right(self) -> Int? {
  rounds = @right() + @wrong
  if rounds == 0 { none } else { (100 * @right() + rounds / 2) / rounds }
}

pub const finding_clues = "Finding the clues of your earlier answers…"

// Names the part that has most often been the latest clue before a right answer.
pub fn reliance(entries: [Entry]) -> Text {
  if entries.any(entry => entry.lacks_clue()) { return finding_clues }
  counts = Part.all.map(part => Tally.of_part(entries, part, :clue).right())
  most = counts.max() else 0
  if most == 0 {
    return "Name a few culprits, and this will show which scraps you rely on."
  }

  leaders = Part.all.filter(part => counts[Int(part)] == most).map(part => "the {part.name}")
  if leaders.size > 1 {
    return "So far you rely equally on {joined_with_and(leaders)}."
  }

  right = Tally.of(entries).right()
  answers = if right == 1 {
    "your one right answer"
  } else {
    "{most} of your {right} right answers"
  }

  "You rely most on {leaders[0]}, the latest clue before {answers}."
}

fn joined_with_and(items: [Text]) -> Text {
  last = items.size - 1
  "{items[..last].join(", ")} and {items[last]}"
}

// The median of how long after the decisive stitch the thread was stopped.
pub fn usual_lag(entries: [Entry]) -> Int? {
  if entries.is_empty() { return none }
  lags = entries.map(entry => Int(entry.lag)).sorted()
  (lags[(lags.size - 1) / 2] + lags[lags.size / 2]) / 2
}
