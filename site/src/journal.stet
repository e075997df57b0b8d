// The rounds that have been answered, and the evenings that they add up to.
import json { Json }

import ./anatomy { Part }
import ./clues
import ./puzzle { rounds_per_evening }
import ./round { Round, Verdict }

pub data Entry {
  number: Int,
  verdict: Verdict,
  points: u16,
  // How many stitches after the decisive one the thread was stopped. It's negative for before.
  lag: i16,
  // The parts of the culprit that could be seen, in the order in which they appeared.
  showing: List<Part>,
}

pub Entry is Json

// Gives none until a suspect has been named.
pub fn Entry.of(round: Round) -> Entry? {
  claim result?.verdict == round.verdict()
  claim if result is some(entry) {
    entry.number == round.puzzle.number
      and entry.points == round.points()
      and round.off == round.puzzle.lineup.decisive_at() + entry.lag
      and every part: Part {
        entry.showing.has(part) == clues.is_showing(round.puzzle, round.off, part)
      }
  }

  // The notebook never has a lucky answer that came after the evidence, or a sure one before it.
  claim if result is some(entry) and entry.verdict != :wrong {
    (entry.verdict == :lucky) == (entry.lag < 0)
  }

  Entry {
    number: round.puzzle.number,
    verdict: try round.verdict(),
    points: u16(round.points()),
    lag: i16(round.off - round.puzzle.lineup.decisive_at()),
    showing: clues.parts_showing(round.puzzle, round.off),
  }
}

pub data Journal { entries: List<Entry> = [] }
pub Journal is Json

pub fn Journal.has(self, number: Int) -> Bool { @entries.any(entry => entry.number == number) }

// Only the first answer to a puzzle counts, since by the second the player knows who it is.
pub fn Journal.add(edit self, entry: Entry) {
  spec is_repeat = any earlier in old @entries { earlier.number == entry.number }
  claim @entries == if is_repeat { old @entries } else { old @entries + [entry] }

  if not @has(entry.number) { @entries.push(entry) }
}

// The answers so far in the evening that's under way while this puzzle is in the pen. A finished
// evening lasts until the next puzzle is dealt.
pub fn Journal.evening(self, number: Int) -> List<Entry> {
  position = if @entries.last()?.number == number { @entries.size - 1 } else { @entries.size }
  @entries[position - position % rounds_per_evening..]
}

pub fn score(entries: [Entry]) -> Int { entries.sum(entry => Int(entry.points)) }

// Gives none until an evening has been finished.
pub fn Journal.best_evening(self) -> Int? {
  evenings = @entries.chunks(rounds_per_evening)
  evenings.filter(evening => evening.size == rounds_per_evening).map(score).max()
}
