// The pen: the suit, and as much of the silhouette as has been uncovered.
import browser

import ./current
import ./game
import ./grid { Cell }
import ./paint { Context }
import ./picture { Picture }
import ./round { Round }
import ./scenery { frame }
import ./unmasking
import ./wool { Wool }

pub view Pen() {
  <div class="pen" class.over={current.round.verdict() is not none}>
    <Picture class="layer" frame={frame} aria-hidden="true" on.blank={scenery.draw(value)}/>
    <Suit/>
    if current.round.verdict() is not none {
      <Unmasked/>
      <Legend/>
    }
  </div>
}

// Nothing is drawn under a stitch that's still on, so nothing can show through the knitting.
fn draw_suit(context: Context, wool: Wool, round: Round, wound: F64) {
  // What's shown is what's judged.
  claim paint.cells called and Wool.draw called
  claim before Wool.draw(_, _, stitches) { stitches == round.puzzle.order[round.off..] }
  claim before paint.cells(_, inked, _) {
    every cell: Cell { inked.has(cell) == round.shows(cell) }
  }

  intact = round.puzzle.order[round.off..]
  wool.draw(context, intact)
  wool.draw_thread(context, intact.first(), wound)

  // The silhouette goes on last, so that neither the eye nor the thread can hide any evidence.
  paint.cells(context, round.puzzle.cells_of(round.puzzle.lineup.culprit, round.off), paint.ink)
}

view Suit() {
  var canvas: HTMLCanvasElement? = none
  var wool: Wool? = none

  fn draw() {
    context = frame.begin(@canvas) else return
    if @wool is some(wool) { draw_suit(context, wool, current.round, game.wound) }
  }

  task repaint {
    restart on game.wound

    draw()
  }

  // The wool's tiles are canvases too, so they're made again whenever this one is blank.
  <Picture
    class="layer"
    id="stage"
    frame={frame}
    role="img"
    aria-label="Something in a knitted sheep suit"
    on.blank={
      @canvas = value
      @wool = Wool(current.round.puzzle.edge)
      draw()
    }
  />
}

view Unmasked() {
  var canvas: HTMLCanvasElement? = none

  fn draw() {
    context = frame.begin(@canvas) else return
    puzzle = current.round.puzzle
    unmasking.draw_culprit(context, puzzle.culprit())
    if game.compared is some(suspect) { unmasking.draw_comparison(context, puzzle, suspect) }
    if current.round.off > 0 {
      unmasking.draw_pin(context, puzzle.order[current.round.off - 1])
    }
  }

  task repaint {
    restart on game.compared

    draw()
  }

  <Picture
    class="layer"
    id="unmasked"
    frame={frame}
    role="img"
    aria-label="The {current.round.puzzle.culprit().animal.name()}, out of its suit"
    on.blank={
      @canvas = value
      draw()
    }
  />
}

view Legend() {
  <ul id="legend">
    if current.round.off > 0 { <li class="pin">"Where you stopped"</li> }
    if game.compared is some(suspect) {
      <li class="patch">
        "Where the {current.round.puzzle.suspects[suspect].animal.name()} differs"
      </li>
      <li class="ring">"The first stitch to show it"</li>
    }
  </ul>
}
