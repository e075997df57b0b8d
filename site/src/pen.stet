// The pen: the suit, and as much of the silhouette as has been uncovered.
import ./current
import ./game
import ./grid { Cell }
import ./paint { Context }
import ./picture { Picture }
import ./round { Round }
import ./scenery { frame }
import ./unmasking
import ./wool { Wool }

pub view Pen() {
  <div class="pen" class.over={current.round.verdict() is not none}>
    <Picture class="layer" frame={frame} aria-hidden="true" on.paint={scenery.draw(value)}/>
    <Suit/>
    if current.round.verdict() is not none {
      <Unmasked/>
      <Legend/>
    }
  </div>
}

// Nothing is drawn under a stitch that's still on, so nothing can show through the knitting.
fn draw_suit(context: Context, wool: Wool, round: Round, wound: F64) {
  // What's shown is what's judged.
  claim paint.cells called and Wool.draw called
  claim before Wool.draw(_, _, stitches) { stitches == round.puzzle.order[round.off..] }
  claim before paint.cells(_, inked, _) {
    every cell: Cell { inked.has(cell) == round.shows(cell) }
  }

  intact = round.puzzle.order[round.off..]
  wool.draw(context, intact)
  wool.draw_thread(context, intact.first(), wound)

  // The silhouette goes on last, so that neither the eye nor the thread can hide any evidence.
  paint.cells(context, round.puzzle.cells_of(round.puzzle.lineup.culprit, round.off), paint.ink)
}

view Suit() {
  // The wool's tiles are canvases too, so they're made again when the graphics restart.
  var wool: Wool? = none

  <Picture
    class="layer"
    id="stage"
    frame={frame}
    role="img"
    aria-label="Something in a knitted sheep suit"
    repaint_on={game.wound}
    on.reset={@wool = Wool(current.round.puzzle.edge)}
    on.paint={if @wool is some(wool) { draw_suit(value, wool, current.round, game.wound) }}
  />
}

fn draw_unmasked(context: Context, round: Round, compared: Int?) {
  unmasking.draw_culprit(context, round.puzzle.culprit())
  if compared is some(suspect) { unmasking.draw_comparison(context, round.puzzle, suspect) }
  if round.off > 0 {
    unmasking.draw_pin(context, round.puzzle.order[round.off - 1])
  }
}

view Unmasked() {
  <Picture
    class="layer"
    id="unmasked"
    frame={frame}
    role="img"
    aria-label="The {current.round.puzzle.culprit().animal.name()}, out of its suit"
    repaint_on={game.compared}
    on.paint={draw_unmasked(value, current.round, game.compared)}
  />
}

view Legend() {
  <ul id="legend">
    if current.round.off > 0 { <li class="pin">"Where you stopped"</li> }
    if game.compared is some(suspect) {
      <li class="patch">
        "Where the {current.round.puzzle.suspects[suspect].animal.name()} differs"
      </li>
      <li class="ring">"The first stitch to show it"</li>
    }
  </ul>
}
