// The notice that the saved answers couldn't be read.
import widgets/toasts

import ./answers
import ./current
import ./shelf

// The notice usually shows before the pull. A round that comes back is past that, so its notice
// shows once the thread has stopped, even if an answer has replaced the damaged text by then.
var has_returned_to_damage = shelf.round_at_opening is not none and answers.is_unreadable

// That lasts until another suit is dealt, or the answers are forgotten.
pub fn end_notice_for_returned_round() { @has_returned_to_damage = false }

// Stopping this takes the toast away, so it never covers a suit that's unraveling.
task report {
  run while (answers.is_unreadable and current.round.phase == :ready)
    or (@has_returned_to_damage and current.round.phase != :unraveling)

  message = "Your saved answers couldn’t be read, so the notebook starts again."
  _ = await toasts.show_with_button(message, "OK", kind: :warning, duration: 0s)
}
