// What the journal says that a player misses: the parts that they overlook, or are slow to act on.
import ./anatomy { Part }
import ./habits
import ./journal { Entry }

pub fn times_overlooked(entries: [Entry], part: Part) -> Int {
  entries.count(entry => entry.overlooked == part)
}

// The median lag of the sure answers that this part settled. It's their clue, and none of their
// lags is negative, so the median is rounded down.
pub fn delay(entries: [Entry], part: Part) -> Int? {
  habits.usual_lag(entries.filter(entry => entry.verdict == :sure and entry.clue == :part(part)))
}

// The part that's overlooked most. A tie goes to the longer delay, and then to the earlier part.
pub fn worst(entries: [Entry]) -> Part? {
  // No part is called the blind spot while another has been overlooked more often.
  claim every other: Part {
    entries.count(entry => entry.overlooked == other)
      <= if result is some(part) { entries.count(entry => entry.overlooked == part) } else { 0 }
  }

  // Having no delay counts as shorter than having one of 0.
  var found: Part? = none, most = (0, -1)
  for part in Part.all {
    weight = (times_overlooked(entries, part), delay(entries, part) else -1)
    if weight > most {
      found = part
      most = weight
    }
  }

  found
}

pub fn summary(entries: [Entry]) -> Text {
  if entries.any(entry => entry.lacks_clue()) { return habits.finding_clues }
  part = worst(entries) else return "No blind spot so far."
  "Your blind spot is the {part.name}."
}
