// A drill: five suits that one part settles, which are played apart from the evening.
import random

import ./anatomy { Part }
import ./clues
import ./journal { Journal }
import ./puzzle { Number, Puzzle }
import ./round { Round, Verdict }

pub const suits_per_drill = 5

pub type Drill {
  pub readonly part: Part,
  // The evening's suit, if its thread hadn't been pulled when the drill took its place.
  pub readonly put_aside: Number?,
  // Those that have been dealt so far.
  pub readonly suits: List<Number>,
  pub readonly verdicts: List<Verdict>,
}
  claim @verdicts.size <= @suits.size <= suits_per_drill
  claim every number in @suits { clues.settling_part(puzzle.deal(number)) == @part }
  // No suit comes twice, and none gives away the one that was put aside.
  claim every later in 0..@suits.size {
    @put_aside != @suits[later] and every earlier in 0..later { @suits[earlier] != @suits[later] }
  }
  claim every method { @part == old @part and @put_aside == old @put_aside }

// `round` is the one in the pen, which belongs to the evening unless another drill is replaced.
pub fn Drill.new(part: Part, round: Round, replaced: Drill?) -> Drill {
  claim result.part == part and result.suits.is_empty()
  claim if replaced is some(earlier) { result.put_aside == earlier.put_aside }
  claim if replaced is none {
    result.put_aside == if round.phase == :ready { some(round.puzzle.number) } else { none }
  }

  put_aside: Number? = match replaced {
    some(earlier) => earlier.put_aside
    none if round.phase == :ready => round.puzzle.number
    none => none
  }

  Drill { part, put_aside, suits: [], verdicts: [] }
}

// Deals random suits until one will do. Each takes some milliseconds, and the neck needs about 20,
// so a drill's suits are found one at a time.
pub fn Drill.deal(edit self, history: Journal, seed: Int) -> Puzzle {
  require @suits.size < suits_per_drill
  claim clues.settling_part(result) == @part and not history.has_met(result.number)
  claim @suits == old @suits + [result.number] and @verdicts == old @verdicts

  var rng = random.new(seed)
  loop {
    number: Number = rng.below(puzzle.number_limit)
    if history.has_met(number) or @suits.has(number) or @put_aside == number { continue }
    dealt = puzzle.deal(number)
    if clues.settling_part(dealt) == @part {
      @suits.push(number)
      return dealt
    }
  }
}

pub fn Drill.note_answer(edit self, verdict: Verdict) {
  require @verdicts.size < @suits.size
  claim @verdicts == old @verdicts + [verdict] and @suits == old @suits

  @verdicts.push(verdict)
}

// How many of a finished drill's answers were sure.
pub type Outcome = Int where 0 <= it <= suits_per_drill

// Gives none until the last suit has been answered.
pub fn Drill.outcome(self) -> Outcome? {
  claim result == if @verdicts.size == 5 { some(@verdicts.count_of(:sure)) } else { none }

  if @verdicts.size < suits_per_drill { return none }
  @verdicts.count(verdict => verdict == :sure)
}

pub fn outcome_text(outcome: Outcome) -> Text { "{outcome} of {suits_per_drill} sure" }
