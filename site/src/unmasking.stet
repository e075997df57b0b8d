// Draws the culprit in its true colors once a round is over, with the evidence marked on it.
import browser
import math { tau }

import ./anatomy { Part }
import ./animal { Species }
import ./clues
import ./grid { Cell, Stitch }
import ./paint { Context }
import ./puzzle { Puzzle, Suspect }

table coat(species: Species) -> Str {
  :wolf    => "#5d6478"
  :goat    => "#b08d62"
  :fox     => "#d9611f"
  :stag    => "#9a5b34"
  :boar    => "#62463f"
  :donkey  => "#7d7472"
  :cat     => "#3a3350"
  :bear    => "#6b4226"
  :bull    => "#703030"
  :camel   => "#c9923e"
  :unicorn => "#b9a5ec"
}

// The animal is worked in cross-stitch.
pub fn draw_culprit(context: Context, culprit: Suspect) {
  body = Part.all.flat_map(part => culprit.chart.cells_of(part))
  paint.outline(context, body, 0.7, paint.ink)
  paint.cells(context, body, coat(culprit.animal.species))
  paint.cells(context, culprit.chart.cells_of(:horns), "#ecd9a8")
  paint.crosses(context, body)
  paint.disc(context, 64.0, 25.0, 1.35, "white")
  paint.disc(context, 63.6, 25.1, 0.7, paint.ink)
  paint.line(context, [(62.3, 23.4), (65.6, 24.0)], 0.6, paint.ink)
}

// Marks where an innocent suspect differs from the culprit, and rings the stitch that cleared them.
pub fn draw_comparison(context: Context, puzzle: Puzzle, suspect: Int) {
  differences = clues.differences(puzzle, suspect)

  // The tint goes behind the culprit, which would otherwise be hard to recognize.
  context.global_composite_operation = :destination_over
  paint.cells(context, differences, "#ffffff99")
  context.global_composite_operation = :source_over
  paint.outline(context, differences, 0.16, "white")
  (x, y) = puzzle.clearing_stitch(suspect).middle()
  for (color, width) in [(paint.ink, 1.2), ("#7fd6b0", 0.7)] {
    context.stroke_style = color
    context.line_width = width
    context.begin_path()
    context.arc(x, y, 2.5, 0, tau)
    context.stroke()
  }
}

pub fn draw_pin(context: Context, stitch: Stitch) {
  (x, y) = stitch.middle()
  paint.disc(context, x, y, 1.3, paint.ink)
  paint.disc(context, x, y, 1.0, "#f2bf4b")
}
