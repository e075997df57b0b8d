// After an answer, each suspect gets a strand that runs for as long as they matched.
import ./clues
import ./dare { Dare }
import ./puzzle { Puzzle }
import ./round { Round }

pub view Timeline(round: Round) {
  puzzle = round.puzzle
  off = round.off

  <section class="panel padded" aria-labelledby="timeline-title">
    <header>
      <div>
        <h2 id="timeline-title">"When could you have known?"</h2>
        <p class="muted">"Each strand runs for as long as that suspect still matched."</p>
      </div>
      <Dare number={puzzle.number}/>
    </header>
    <div class="chart">
      <ul id="strands">
        for suspect in 0..puzzle.suspects.size {
          <Strand round={round} suspect={suspect}/>
        }
      </ul>
      <div class="marks">
        decisive = puzzle.lineup.decisive_at()
        <Mark id="stop-mark" position={percent(puzzle, off)}>"You stopped at stitch {off}"</Mark>
        <Mark id="decisive-mark" position={percent(puzzle, decisive)}>
          "Decisive at stitch {decisive}"
        </Mark>
      </div>
    </div>
  </section>
}

fn percent(puzzle: Puzzle, stitches: Int) -> F64 { 100.0 * F64(stitches) / F64(puzzle.order.size) }

view Strand(round: Round, suspect: Int) {
  puzzle = round.puzzle

  <li>
    <span class="who">{puzzle.suspects[suspect].animal.name()}</span>
    if suspect == puzzle.lineup.culprit {
      <span class="strand culprit"></span>
      <span class="fate">"In the suit"</span>
    } else {
      cleared_at = puzzle.lineup.cleared_at(suspect)
      <span
        class="strand"
        class.rival={round.is_rival(suspect)}
        style.width="{percent(puzzle, cleared_at)}%"
      ></span>
      <span class="fate">
        "Cleared by the {clues.telltale(puzzle, suspect).name} at {cleared_at}"
      </span>
    }
  </li>
}

// The label slides along its line, so that it stays inside the chart at either end.
view Mark(id: HtmlName, position: F64, children: view()) {
  <div id={id} class="mark" style.left="{position}%">
    <span style.translate="{-position}%">children()</span>
  </div>
}
