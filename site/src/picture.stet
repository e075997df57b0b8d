// Every canvas on the page is one of these.
import browser

import ./paint { Frame }

// `on.blank` has to paint the whole picture. It's called as the canvas appears, and again whenever
// the browser has restarted its graphics, which wipes every canvas.
pub view Picture(frame: Frame, on.blank: HTMLCanvasElement, ...canvas) {
  <canvas
    width={frame.pixel_width()}
    height={frame.pixel_height()}
    on.mount={
      loop {
        on.blank(element)
        _ = await element.next_contextrestored()
      }
    }
    ...
  ></canvas>
}
