// The bar under the pen: what's at stake, what to do next, and the main button.
import ./answers
import ./clues
import ./current
import ./game
import ./round { Phase, Verdict }
import ./shelf

table button_label(phase: Phase) -> Str {
  :ready      => "Pull the thread"
  :unraveling => "Stop the thread"
  :stopped    => "Pick a suspect"
  :named(_)   => "Next suit"
}

table headline(verdict: Verdict) -> Str {
  :sure  => "Well spotted!"
  :lucky => "Lucky!"
  :wrong => "Fleeced!"
}

pub view Controls() {
  <div class="controls {current.round.verdict()?.name else "open"}">
    <p id="stake">
      if current.round.verdict() is none {
        <strong>{current.round.intact()}</strong> " stitches left"
      } else if game.has_counted {
        <strong>"+{current.round.points()}"</strong> " points"
      } else {
        <strong>{current.round.points()}</strong> " not counted"
      }
    </p>
    <div id="message" role="status"><Message/></div>
    <button
      id="advance"
      class="primary"
      aria-label={button_label(current.round.phase)}
      aria-disabled={current.round.phase == :stopped}
      on.click={game.advance()}
    >
      {button_label(current.round.phase)}
      <small aria-hidden="true">
        if current.round.phase == :stopped {
          "Keys 1 to {current.round.puzzle.suspects.size}"
        } else {
          "Space bar"
        }
      </small>
    </button>
  </div>
}

view Message() {
  if current.round.verdict() is some(verdict) {
    <h2>
      <em>{headline(verdict)}</em> " It was the {current.round.puzzle.culprit().animal.name()}."
    </h2>
    <p>
      if verdict == :lucky { "{clues.doubt(current.round.puzzle, current.round.off)} " }
      if verdict == :wrong and current.round.phase is :named(suspect) {
        "{clues.mistake(current.round.puzzle, current.round.off, suspect)} "
      }
      {clues.timing(current.round.puzzle, current.round.off)}
    </p>
  } else if game.has_waiting_round {
    <h2>"Your round of this suit is waiting."</h2>
    <p>"If you pull this thread, neither round will count."</p>
    <button
      id="back"
      class="small"
      on.click={game.go_back_to_round()}
      on.keydown.space={event.stop_propagation()}
    >
      "Back to my round"
    </button>
  } else if current.round.phase == :ready and answers.history.has_met(current.round.puzzle.number) {
    <h2>"You’ve met this one before."</h2>
    <p>"Unravel it again if you like, but no more answers to it will count."</p>
  } else if current.round.phase == :ready {
    <h2>"That is not a sheep."</h2>
    if game.drill is some(drill) {
      <p>"Watch the {drill.part.name}, and name who’s inside. A drill’s points aren’t counted."</p>
    } else {
      <p>
        "Unravel it, and name who’s inside. A right answer earns a point for each stitch left on."
      </p>
    }
  } else if current.round.phase == :unraveling {
    <h2>"Stop as early as you dare."</h2>
    <p>"You only get one stop. After that, take as long as you like to choose."</p>
  } else {
    <h2>
      if shelf.came_back_stopped { "Welcome back. " } "So, who’s in there?"
    </h2>
    <p>"Compare what’s showing with the suspects, and pick one."</p>
  }
}
