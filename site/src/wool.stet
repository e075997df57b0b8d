// Draws the suit's stitches, and the thread that leads from them to the ball.
import browser
import math { pi }

import ./grid { Stitch }
import ./paint { Context }
import ./suit { Edge }

table Yarn | color: Str | shade: Str {
  cream    | "#fbf2df"  | "#cbb796"
  oatmeal  | "#eadbbd"  | "#bfa886"
  gray     | "#a59ca8"  | "#766c80"
  slate    | "#857a90"  | "#5f556d"
  rose     | "#dd8f8e"  | "#a85f68"
  red      | "#d5483f"  | "#952c30"
  teal     | "#3fa3a0"  | "#246e74"
  gold     | "#f2bf4b"  | "#b9832c"
}

const eye = Stitch { column: 33, row: 13 }

fn yarn_of(stitch: Stitch) -> Yarn {
  Stitch { column, row } = stitch
  zigzag = (column % 4 - 2).abs()
  match suit.piece_at(stitch) else panic("only the suit's stitches are drawn") {
    :bobble => :gold
    :hat => if row >= 9 { :gold } else if row == 5 + zigzag { :cream } else { :teal }
    :ear => :slate
    :face => if column >= 39 and 14 <= row <= 15 { :rose } else { :gray }
    :scarf => if row > 21 and row % 2 == 1 { :cream } else { :red }
    :fleece => if (row - zigzag) % 5 == 0 { :oatmeal } else { :cream }
    // Each sock holds two legs, and is shaded to look like a pair.
    :sock => if row == 31 { :red } else if column is 12..=16 | 20..=24 { :slate } else { :gray }
  }
}

// Each yarn's stitch is drawn once, on a tile, and then stamped wherever it's needed.
pub type Wool { yarns: Map<Stitch, Yarn>, tiles: List<OffscreenCanvas> }

const tile_cells = 3.0
const tile_pixels = 36

pub fn Wool.new(edge: Edge) -> Wool {
  Wool {
    yarns: Map.of(suit.stitches, stitch => (stitch, yarn_of(stitch))),
    tiles: Yarn.all.map(yarn => tile(yarn, edge)),
  }
}

// A knitted stitch is a V, which opens toward the edge that it will be pulled from.
fn tile(yarn: Yarn, edge: Edge) -> OffscreenCanvas {
  canvas = OffscreenCanvas(tile_pixels, tile_pixels)
  context = canvas.get_context("2d") else return canvas
  scale = F64(tile_pixels) / tile_cells
  context.set_transform(scale, 0, 0, scale, tile_pixels / 2, tile_pixels / 2)
  context.rotate(quarter_turns(edge) * pi / 2.0)
  for (color, width, length) in [
    (yarn.shade, 0.72, 1.4),
    (yarn.color, 0.43, 1.16),
    ("#ffffff38", 0.16, 0.8),
  ] {
    context.fill_style = color
    for side in [-1.0, 1.0] {
      context.begin_path()
      context.ellipse(0.46 * side, 0, width, length, 0.34 * side, 0, 2.0 * pi)
      context.fill()
    }
  }

  canvas
}

table quarter_turns(edge: Edge) -> F64 {
  :hat   => 0.0
  :nose  => 1.0
  :socks => 2.0
  :tail  => 3.0
}

pub fn Wool.draw(self, context: Context, intact: [Stitch]) {
  for stitch in intact.reversed() {
    (x, y) = stitch.middle()
    picture = @tiles[Int(@yarns[stitch])]
    context.draw_image(picture, x - tile_cells / 2.0, y - tile_cells / 2.0, tile_cells, tile_cells)
  }

  if intact.has(eye) { googly_eye(context, intact[0]) }
}

// The eye keeps a nervous watch on the next stitch to go.
fn googly_eye(context: Context, watched: Stitch) {
  (x, y) = eye.middle()
  angle = (watched.middle().1 - y).atan2(watched.middle().0 - x)
  paint.disc(context, x, y, 2.1, Yarn.slate.shade)
  paint.disc(context, x, y, 1.9, "white")
  paint.disc(context, x + 0.8 * angle.cos(), y + 0.8 * angle.sin(), 0.95, "#3a2a3c")
}

// The ball grows and spins as `wound` stitches come to it. That may include a part of one.
pub fn Wool.draw_thread(self, context: Context, next: Stitch?, wound: F64) {
  radius = 1.5 + 0.5 * wound.cbrt()
  (x, y) = (82.0, 70.0 - radius)
  if next is some(stitch) {
    points = kinked(stitch.middle(), (x, y), wound)
    paint.line(context, points, 0.5, @yarns[stitch].shade)
    paint.line(context, points, 0.3, @yarns[stitch].color)
  }

  ball(context, x, y, radius, wound / 6.0)
}

// Unpicked yarn sags, and keeps the kinks of the stitches that it was.
fn kinked(from: (F64, F64), to: (F64, F64), travel: F64) -> List<(F64, F64)> {
  (run, rise) = (to.0 - from.0, to.1 - from.1)
  length = run.hypot(rise)
  List.filled_by(201, i => {
    along = F64(i) / 200.0
    slack = (along * pi).sin()
    kink = 0.5 * slack * (along * length * 1.8 - travel).sin() / length
    (x, y) = (from.0 + along * run + 6.0 * slack, from.1 + along * rise + 3.0 * slack)
    (x - kink * rise, y + kink * run)
  })
}

fn ball(context: Context, x: F64, y: F64, radius: F64, spin: F64) {
  context.save()
  paint.disc(context, x, y, radius, Yarn.cream.shade)
  context.clip()
  context.translate(x, y)
  context.scale(radius, radius)
  context.rotate(spin)
  for (yarn, strands) in [(Yarn.oatmeal, 6), (Yarn.red, 2), (Yarn.teal, 1), (Yarn.cream, 2)] {
    context.rotate(0.8)
    for i in -strands..=strands {
      level = 0.16 * F64(i)
      strand = [(-1.0, level * 0.7), (-0.4, level + 0.1), (0.4, level + 0.1), (1.0, level * 0.7)]
      paint.line(context, strand, 0.18, yarn.shade)
      paint.line(context, strand, 0.11, yarn.color)
    }
  }

  context.restore()
}
