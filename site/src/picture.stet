// Every canvas on the page is one of these.
import browser

import ./paint { Context, Frame }

// `on.paint` has to paint the whole picture, and is given the canvas wiped. It's called as the
// canvas appears, whenever `repaint_on` changes, and whenever the browser has restarted its
// graphics, which wipes every canvas.
//
// `on.reset` comes just before the first painting, and before the one after each restart. It's for
// making anything else that a restart would wipe.
pub view Picture<T: Copy + Equal>(
  frame: Frame,
  repaint_on: T = (),
  on.paint: Context,
  on.reset,
  ...canvas,
) {
  var canvas: HTMLCanvasElement? = none

  fn paint_whole() {
    if frame.begin(@canvas) is some(context) { on.paint(context) }
  }

  task repaint {
    restart on repaint_on

    paint_whole()
  }

  <canvas
    width={frame.pixel_width()}
    height={frame.pixel_height()}
    on.mount={
      @canvas = element
      loop {
        on.reset()
        paint_whole()
        _ = await element.next_contextrestored()
      }
    }
    ...
  ></canvas>
}
