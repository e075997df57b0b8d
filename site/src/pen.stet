// The pen: the suit, and as much of the silhouette as has been uncovered.
import browser

import ./game
import ./paint { Context }
import ./round { Round }
import ./scenery { frame }
import ./wool { Wool }

pub view Pen() {
  var stage: HTMLCanvasElement? = none
  var wool: Wool? = none

  task repaint {
    run while @wool is not none
    restart on game.wound

    context = frame.begin(@stage) else return
    if @wool is some(wool) { draw(context, wool, game.round) }
  }

  <div class="pen">
    <canvas
      width={frame.pixel_width()}
      height={frame.pixel_height()}
      aria-hidden="true"
      on.mount={scenery.draw(element)}
    ></canvas>
    <canvas
      id="stage"
      width={frame.pixel_width()}
      height={frame.pixel_height()}
      role="img"
      aria-label="Something in a knitted sheep suit"
      on.mount={
        @stage = element
        @wool = Wool(game.round.puzzle.edge)
      }
    ></canvas>
  </div>
}

// Nothing is drawn under a stitch that's still on, so nothing can show through the knitting.
fn draw(context: Context, wool: Wool, round: Round) {
  intact = round.puzzle.order[round.off..]
  wool.draw(context, intact)
  wool.draw_thread(context, intact.first(), game.wound)

  // The silhouette goes on last, so that neither the eye nor the thread can hide any evidence.
  paint.cells(context, round.puzzle.cells_of(round.puzzle.lineup.culprit, round.off), paint.ink)
}
