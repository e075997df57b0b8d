import widgets/dialog
import widgets/toasts

import ./controls { Controls }
import ./game
import ./keys
import ./notebook { Notebook }
import ./pen { Pen }
import ./scoreboard { Nightfall, Scoreboard }
import ./suspects { Suspects }
import ./timeline { Timeline }

view Page() {
  <main class="dark" on.keydown={keys.press(event)}>
    <header><h1>"Something in Sheep’s Clothing"</h1><Scoreboard/></header>
    <div class="yard">
      <section class="panel" aria-label="The pen">
        <Pen key={game.round.puzzle.number}/>
        <Nightfall/>
        <Controls/>
      </section>
      <Suspects key={game.round.puzzle.number}/>
    </div>
    // Down here, the space bar presses whichever control has the focus.
    <div class="stack" on.keydown={if event.key == " " { event.stop_propagation() }}>
      if game.round.verdict() is not none {
        <Timeline round={game.round}/>
      }
      <Notebook entries={game.history.entries}/>
      <toasts.ToastList/>
    </div>
    <dialog.ConfirmDialog/>
  </main>
}
