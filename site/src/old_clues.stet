// Works out the clues of answers that were saved by a page that didn't keep them.
import ./answers
import ./journal { Clue, Entry }

const clues_per_frame = 5

pub var found = Map<Entry, Clue>()

live lacking_clues = answers.history.entries.filter(entry => entry.lacks_clue())

// A long journal takes seconds, so this goes a little at a time, and the game can be played
// meanwhile.
task find_clues {
  restart on @lacking_clues

  var so_far = @found
  for i, entry in copy @lacking_clues {
    if i > 0 and i % clues_per_frame == 0 { _ = await Window.next_frame() }
    so_far[entry] = entry.find_clue()
  }

  @found = so_far
}
