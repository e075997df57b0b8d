// What all the canvases share. Everything is drawn in the grid's cells, and not in pixels.
import browser
import math { tau }

import ./grid { Cell, Stitch, stitch_size }

pub type Context = CanvasRenderingContext2D

pub const ink = "#1e1428"

// The rectangle of the grid that a canvas shows, and how many of its pixels go across a cell.
pub data Frame { left: Int, top: Int, width: Int, height: Int, scale: Int }

pub fn Frame.pixel_width(self) -> Int { @width * @scale }
pub fn Frame.pixel_height(self) -> Int { @height * @scale }

// Wipes a canvas, and makes it ready to draw on.
pub fn Frame.begin(self, canvas: HTMLCanvasElement?) -> Context? {
  context = try (try canvas).get_context("2d")
  context.set_transform(@scale, 0, 0, @scale, -@left * @scale, -@top * @scale)
  context.clear_rect(@left, @top, @width, @height)
  context.line_cap = :round
  context.line_join = :round
  context
}

pub fn cells(context: Context, filled: [Cell], color: Str) {
  context.fill_style = color
  for cell in filled { context.fill_rect(cell.x, cell.y, 1, 1) }
}

pub fn stitches(context: Context, filled: [Stitch], color: Str) {
  context.fill_style = color
  for stitch in filled {
    context.fill_rect(
      stitch.column * stitch_size,
      stitch.row * stitch_size,
      stitch_size,
      stitch_size,
    )
  }
}

pub fn disc(context: Context, x: F64, y: F64, radius: F64, color: Str) {
  context.fill_style = color
  context.begin_path()
  context.arc(x, y, radius, 0, tau)
  context.fill()
}

pub fn line(context: Context, points: [(F64, F64)], width: F64, color: Str) {
  context.stroke_style = color
  context.line_width = width
  context.begin_path()
  for (x, y) in points { context.line_to(x, y) }

  context.stroke()
}

// Traces the border between these cells and the rest.
pub fn outline(context: Context, filled: [Cell], width: F64, color: Str) {
  inside = Set.of(filled)
  context.stroke_style = color
  context.line_width = width
  context.begin_path()
  for Cell { x, y } in filled {
    for (step, side) in [(-1, 0), (1, 1)] {
      if not inside.has(Cell { x: x + step, y }) { segment(context, x + side, y, 0, 1) }
      if not inside.has(Cell { x, y: y + step }) { segment(context, x, y + side, 1, 0) }
    }
  }

  context.stroke()
}

// Gives cells that have been filled the sheen of cross-stitch.
pub fn crosses(context: Context, filled: [Cell]) {
  context.stroke_style = "#ffffff26"
  context.line_width = 0.22
  context.begin_path()
  for Cell { x, y } in filled {
    segment(context, x, y, 1, 1)
    segment(context, x, y + 1, 1, -1)
  }

  context.stroke()
}

fn segment(context: Context, x: Int, y: Int, run: Int, rise: Int) {
  context.move_to(x, y)
  context.line_to(x + run, y + rise)
}
