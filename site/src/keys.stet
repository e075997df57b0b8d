// The whole game can be played with the space bar and the digits.
import widgets/shortcuts { Command }

import ./current
import ./game

type Shortcut = advance | choose(Int)

var listener = shortcuts.Listener()

live commands = List.filled_by(current.round.puzzle.suspects.size, i => {
  Command { id: Shortcut.choose(i), label: "Pick suspect {i + 1}", keys: "{i + 1}" }
}) + [Command { id: Shortcut.advance, label: "Pull or stop the thread", keys: "space" }]

pub fn press(event: KeyEvent) {
  // A key that's held down would otherwise go on to spend the one stop, or the one answer.
  if event.repeat and event.key == "Enter" { return event.prevent_default() }
  shortcut = @listener.press(event, @commands) else return
  if event.repeat { return }
  match shortcut {
    :advance => game.advance()
    :choose(suspect) => game.choose(suspect)
  }

  Window.scroll_into_view("stage")
}

// Above and below the pen, the space bar presses a button that has the focus. Panels and tables can
// have the focus too, and from those it still reaches the game.
pub fn leave_space_to_buttons(event: KeyEvent) {
  if event.key == " " and Window.find("button", "id").any(((_, has_focus)) => has_focus) {
    event.stop_propagation()
  }
}
