import widgets/dialog
import widgets/toasts

import ./answers
import ./controls { Controls }
import ./current
import ./game
import ./journal { Journal }
import ./keys
import ./notebook { Notebook }
import ./pen { Pen }
import ./puzzle { Puzzle }
import ./round { Round }
import ./round_store
import ./scoreboard { Nightfall, Scoreboard }
import ./shelf
import ./suspects { Suspects }
import ./timeline { Timeline }

// No handler can put the wool back by making a round of its own.
claim never uses Round.new except [current.first_round, Round.play]

// Nor can one count an answer without saying whether a drill is under way.
claim never uses Journal.add except [Journal.record]

// A round that comes back adds nothing to the evening or the notebook until a suspect is chosen.
claim never uses Journal.record except [game.choose]
claim never uses answers.write_receipt except [game.choose]

// No pull is noted as a round comes back or runs on.
claim never uses Journal.note_pull except [game.start]
claim never uses Journal.note_two_pulls except [game.choose]

// No stitch, stop or answer can make a round the last to be pulled.
claim never uses shelf.begin except [game.start]
claim never uses round_store.set_last_pulled except [shelf.begin]

// Every suit is dealt from its number, so a bookmark needs no more than that.
claim never uses Puzzle.of except [puzzle.deal]

view Page() {
  <main class="dark" on.keydown={keys.press(event)}>
    <header id="masthead" on.keydown={keys.leave_space_to_buttons(event)}>
      <h1>"Something in Sheep’s Clothing"</h1>
      <Scoreboard/>
    </header>
    <div class="yard">
      <section class="panel" aria-label="The pen">
        <Pen key={current.round.puzzle.number}/>
        <Nightfall/>
        <Controls/>
      </section>
      <Suspects key={current.round.puzzle.number}/>
    </div>
    <div class="stack" on.keydown={keys.leave_space_to_buttons(event)}>
      if current.round.verdict() is not none {
        <Timeline round={current.round}/>
      }
      <Notebook entries={answers.history.entries}/>
      <toasts.ToastList/>
    </div>
    <dialog.ConfirmDialog/>
  </main>
}
