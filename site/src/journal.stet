// The rounds that have been started and answered, and the evenings that they add up to.
import json { Json }

import ./anatomy { Part }
import ./clues
import ./drill { Drill, Outcome }
import ./puzzle { Number, Puzzle, rounds_per_evening }
import ./round { Round, Verdict }

// An answer's latest clue. It's unknown if the answer was saved by a page that didn't keep clues.
pub type Clue = part(Part) | nobody_cleared | unknown
pub Clue is Json

fn Clue.of(puzzle: Puzzle, off: Int) -> Clue {
  if clues.latest_clue(puzzle, off) is some(part) { :part(part) } else { :nobody_cleared }
}

pub data Entry {
  number: Int,
  verdict: Verdict,
  points: u16,
  // How many stitches after the decisive one the thread was stopped. It's negative for before.
  lag: i16,
  // The parts of the culprit that could be seen, in the order in which they appeared.
  showing: List<Part>,
  clue: Clue = :unknown,
  // The part that had cleared the suspect who was named. Older pages didn't keep it.
  overlooked: Part? = none,
}

pub Entry is Json

// Gives none until a suspect has been named.
pub fn Entry.of(round: Round) -> Entry? {
  claim result?.verdict == round.verdict()
  claim if result is some(entry) {
    entry.number == round.puzzle.number
      and entry.points == round.points()
      and round.off == round.puzzle.lineup.decisive_at() + entry.lag
      and every part: Part {
        entry.showing.has(part) == clues.is_showing(round.puzzle, round.off, part)
      }
  }

  // The notebook never has a lucky answer that came after the evidence, or a sure one before it.
  claim if result is some(entry) and entry.verdict != :wrong {
    (entry.verdict == :lucky) == (entry.lag < 0)
  }

  claim if result is some(entry) {
    match entry.clue {
      :part(part) => clues.latest_clue(round.puzzle, round.off) == some(part)
      :nobody_cleared => clues.latest_clue(round.puzzle, round.off) is none
      :unknown => false
    }
  }

  // The notebook never credits a sure answer to anything but the part that settled it.
  claim if result is some(entry) and entry.verdict == :sure and round.puzzle.suspects.size > 1 {
    entry.clue == :part(clues.settling_part(round.puzzle))
  }

  claim if result is some(entry) and round.phase is :named(named) {
    entry.overlooked == clues.overlooked(round.puzzle, round.off, named)
  }

  // The notebook never says that a right answer overlooked something.
  claim if result is some(entry) and entry.verdict != :wrong { entry.overlooked is none }

  :named(suspect) = round.phase else return none
  Entry {
    number: round.puzzle.number,
    verdict: try round.verdict(),
    points: u16(round.points()),
    lag: i16(round.off - round.puzzle.lineup.decisive_at()),
    showing: clues.parts_showing(round.puzzle, round.off),
    clue: Clue.of(round.puzzle, round.off),
    overlooked: clues.overlooked(round.puzzle, round.off, suspect),
  }
}

// Works out an answer's clue by dealing its suit again, which takes some milliseconds. Only a
// journal that was edited by hand can have a suit or a stop that doesn't exist, and that has no
// clue.
pub fn Entry.find_clue(self) -> Clue {
  dealt = puzzle.deal(Number.of(@number) else return :nobody_cleared)
  off = dealt.lineup.decisive_at() + @lag
  if 0 <= off <= dealt.order.size { Clue.of(dealt, off) } else { :nobody_cleared }
}

pub fn Entry.lacks_clue(self) -> Bool { @clue == :unknown }

// Other files can't write these fields, so an answer can only get in through `add`, or back in
// through `restore`.
pub type Journal {
  pub readonly entries: List<Entry> = [],
  // This has a puzzle's number once for each pull of its thread that has been noted.
  pulls: List<Int> = [],
  // How each part's last finished drill went.
  pub readonly last_drills: Map<Part, Outcome> = Map(),
}

pub Journal is Json

pub fn Journal.new() -> Journal { Journal {} }

fn Journal.has(self, number: Int) -> Bool { @entries.any(entry => entry.number == number) }

pub fn Journal.has_met(self, number: Int) -> Bool { @has(number) or @pulls.has(number) }

// Only the first answer to a puzzle counts, since by the second the player knows who it is. Once
// its thread has been pulled in two rounds, neither counts, since either may have been a peek.
pub spec fn Journal.would_count(self, number: Int) -> Bool {
  @pulls.count_of(number) <= 1 and every earlier in @entries { earlier.number != number }
}

pub fn Journal.can_count(self, number: Int) -> Bool {
  claim result == @would_count(number)

  not @has(number) and @pulls.count(pulled => pulled == number) <= 1
}

pub fn Journal.note_pull(edit self, number: Int) {
  claim @has_met(number)

  // A suit's first pull leaves it able to count, and any later one spoils it for every tab.
  claim @would_count(number) == not (old self).has_met(number)
  claim identical(@entries, old @entries) and identical(@last_drills, old @last_drills)
  claim every other: Int {
    other == number
      or (@would_count(other) == (old self).would_count(other)
        and @has_met(other) == (old self).has_met(other))
  }

  @pulls.push(number)
}

// For a suit that's known to have been pulled twice. It notes whichever of the two pulls is
// missing, as one is if it was forgotten or saved over.
pub fn Journal.note_two_pulls(edit self, number: Int) {
  claim not @would_count(number)
  claim identical(@entries, old @entries) and identical(@last_drills, old @last_drills)
  claim every other: Int {
    other == number or @would_count(other) == (old self).would_count(other)
  }

  // No pull is made up.
  claim @pulls.count_of(number) <= max((old @pulls).count_of(number), 2)

  while @can_count(number) { @pulls.push(number) }
}

// Returns whether the answer counted.
pub fn Journal.add(edit self, entry: Entry) -> ignorable Bool {
  claim result == (old self).would_count(entry.number)
  claim @entries == if result { old @entries + [entry] } else { old @entries }
  claim @pulls == old @pulls and identical(@last_drills, old @last_drills)

  if not @can_count(entry.number) { return false }
  @entries.push(entry)
  true
}

// Takes in an answer, which was given in this drill if there is one. Returns whether it counted.
pub fn Journal.record(edit self, entry: Entry, drill: Drill?) -> Bool {
  claim result == (drill is none and (old self).would_count(entry.number))
  claim @entries == if result { old @entries + [entry] } else { old @entries }
  claim @pulls == old @pulls

  // No drill changes a counted answer, or the best evening.
  claim if drill is not none {
    identical(@entries, old @entries) and @best_evening() == (old self).best_evening()
  }

  // Only a finished drill leaves a result, and only for its own part.
  claim every part: Part {
    @last_drills.get(part)
      == if drill is some(given) and given.part == part and given.outcome() is some(outcome) {
        some(outcome)
      } else {
        (old @last_drills).get(part)
      }
  }

  under_way = drill else return @add(entry)
  if under_way.outcome() is some(outcome) { @last_drills[under_way.part] = outcome }
  false
}

// Puts back the answers that another window has saved over. Every such save leaves something, so a
// journal with nothing in it has been forgotten or couldn't be read, and stays empty.
pub fn Journal.restore(edit self, receipts: [Entry]) {
  spec was_blank = (old self).is_blank()
  claim if was_blank { identical(self, old self) }
  claim was_blank or every receipt in receipts { @has(receipt.number) }

  // No answer is lost or changed, none is made up, and no suit scores twice.
  claim @entries.size >= old @entries.size and @entries[..old @entries.size] == old @entries
  claim every later in old @entries.size..@entries.size {
    receipts.has(@entries[later])
      and every earlier in 0..later { @entries[earlier].number != @entries[later].number }
  }

  claim @pulls == old @pulls and identical(@last_drills, old @last_drills)

  if @is_blank() { return }
  for receipt in receipts {
    if not @has(receipt.number) { @entries.push(receipt) }
  }
}

fn Journal.is_blank(self) -> Bool {
  @entries.is_empty() and @pulls.is_empty() and @last_drills.is_empty()
}

// Gives each answer whose clue is unknown the one that has been found for it, if any.
pub fn Journal.with_clues(take self, found: Map<Entry, Clue>) -> Journal {
  // No answer is lost, and nothing changes but clues that were unknown.
  claim result.pulls == @pulls and result.entries.size == @entries.size
  claim identical(result.last_drills, @last_drills)
  claim every i in 0..@entries.size {
    result.entries[i] == Entry { ..@entries[i], clue: result.entries[i].clue }
      and (@entries[i].lacks_clue() or result.entries[i].clue == @entries[i].clue)
  }

  entries = @entries.map(entry => {
    if entry.lacks_clue() and found.get(entry) is some(clue) {
      Entry { ..entry, clue }
    } else {
      entry
    }
  })

  Journal { ..self, entries }
}

// The answers so far in the evening that's under way while this puzzle is in the pen. A finished
// evening lasts until the next puzzle is dealt.
pub fn Journal.evening(self, number: Int) -> List<Entry> {
  position = if @entries.last()?.number == number { @entries.size - 1 } else { @entries.size }
  @entries[position - position % rounds_per_evening..]
}

pub fn score(entries: [Entry]) -> Int { entries.sum(entry => Int(entry.points)) }

// Gives none until an evening has been finished.
pub fn Journal.best_evening(self) -> Int? {
  evenings = @entries.chunks(rounds_per_evening)
  evenings.filter(evening => evening.size == rounds_per_evening).map(score).max()
}
