// The field at sundown. It's kept to middle tones, so that both pale wool and a dark silhouette
// stand out from it.
import browser
import random

import ./paint { Context, Frame }

pub const frame = Frame { left: -8, top: -3, width: 100, height: 76, scale: 12 }

pub fn draw(context: Context) {
  sky(context)
  hill(context, 47.0, 1.2, "#d98674")
  hill(context, 53.0, 4.0, "#b98a6c")
  for (x, y) in [(77.0, 50.4), (83.0, 51.0), (88.0, 49.8), (-4.0, 51.0)] {
    far_sheep(context, x, y)
  }

  hill(context, 60.0, 2.4, "#94935e")
  fence(context)
  grass(context)
}

fn sky(context: Context) {
  glow = context.create_linear_gradient(0, frame.top, 0, 50)
  glow.add_color_stop(0, "#74609f")
  glow.add_color_stop(0.45, "#d5819a")
  glow.add_color_stop(1, "#f9b572")
  context.fill_style = glow
  context.fill_rect(frame.left, frame.top, frame.width, frame.height)
  for radius in [13.0, 9.0, 6.0] { paint.disc(context, 83.0, 45.0, radius, "#ffe3a030") }

  paint.disc(context, 83.0, 45.0, 4.2, "#ffe7ab")

  // Each star is a cross-stitch.
  for (x, y) in [
    (-3.0, 2.0), (6.0, 9.0), (13.0, 0.5), (24.0, 6.0), (36.0, 1.0), (79.0, 1.5), (87.0, 8.0),
  ] {
    paint.line(context, [(x - 0.4, y - 0.4), (x + 0.4, y + 0.4)], 0.22, "#fff3d6b0")
    paint.line(context, [(x - 0.4, y + 0.4), (x + 0.4, y - 0.4)], 0.22, "#fff3d6b0")
  }
}

// A hill is a piece of felt, with a running stitch along its top.
fn hill(context: Context, level: F64, phase: F64, color: Str) {
  ridge = List.filled_by(frame.width + 1, i => {
    x = F64(frame.left + i)
    (x, level + 2.4 * (x / 13.0 + phase).sin())
  })

  context.fill_style = color
  context.begin_path()
  for (x, y) in ridge { context.line_to(x, y) }

  context.line_to(frame.left + frame.width, frame.top + frame.height)
  context.line_to(frame.left, frame.top + frame.height)
  context.fill()
  context.set_line_dash([0.8, 0.9])
  paint.line(context, ridge.map(((x, y)) => (x, y + 0.8)), 0.16, "#fff3d660")
  context.set_line_dash(List<F64>())
}

fn far_sheep(context: Context, x: F64, y: F64) {
  for side in [-0.6, 0.6] {
    paint.line(context, [(x + side, y), (x + side, y + 1.6)], 0.25, "#7a5560")
    paint.disc(context, x + side, y, 0.95, "#f6dcc0")
  }

  paint.disc(context, x, y - 0.3, 0.95, "#f6dcc0")
  paint.disc(context, x - 1.5, y - 0.4, 0.55, "#7a5560")
}

fn fence(context: Context) {
  (left, right) = (F64(frame.left), F64(frame.left + frame.width))
  for y in [57.5, 62.0] { paint.line(context, [(left, y), (right, y)], 1.2, "#a5705a") }

  for x in -3..92 by 13 {
    paint.line(context, [(F64(x), 55.5), (F64(x), 66.0)], 1.7, "#9a6652")
  }
}

fn grass(context: Context) {
  context.fill_style = "#7c8c55"
  context.fill_rect(frame.left, 65, frame.width, 8)
  paint.line(context, [(13.0, 68.4), (62.0, 68.4)], 2.2, "#66774a")
  var rng = random.new(3)
  for _ in 0..46 {
    x = F64(frame.left) + rng.float() * F64(frame.width)
    y = 70.5 + rng.float() * 3.0
    for lean in [-0.6, 0.0, 0.6] {
      paint.line(context, [(x, y), (x + lean, y - 1.2)], 0.2, "#a3b06a")
    }
  }
}
