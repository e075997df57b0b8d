import widgets/dialog
import widgets/toasts

import ./controls { Controls }
import ./current
import ./game
import ./journal { Journal }
import ./keys
import ./notebook { Notebook }
import ./pen { Pen }
import ./round { Round }
import ./scoreboard { Nightfall, Scoreboard }
import ./suspects { Suspects }
import ./timeline { Timeline }

// No handler can put the wool back by making a round of its own.
claim never uses Round.new except [current.first_round, Round.play]

// Nor can one count an answer without saying whether a drill is under way.
claim never uses Journal.add except [Journal.record]

view Page() {
  <main class="dark" on.keydown={keys.press(event)}>
    <header id="masthead" on.keydown={keys.leave_space_to_buttons(event)}>
      <h1>"Something in Sheep’s Clothing"</h1>
      <Scoreboard/>
    </header>
    <div class="yard">
      <section class="panel" aria-label="The pen">
        <Pen key={current.round.puzzle.number}/>
        <Nightfall/>
        <Controls/>
      </section>
      <Suspects key={current.round.puzzle.number}/>
    </div>
    <div class="stack" on.keydown={keys.leave_space_to_buttons(event)}>
      if current.round.verdict() is not none {
        <Timeline round={current.round}/>
      }
      <Notebook entries={game.history.entries}/>
      <toasts.ToastList/>
    </div>
    <dialog.ConfirmDialog/>
  </main>
}
