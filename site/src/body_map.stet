// An animal that has every part, with each one dyed by how often it came before a right answer.
import browser

import ./anatomy { Part }
import ./animal { Animal }
import ./habits { Lens, Tally }
import ./journal { Entry }
import ./paint { Frame }

const frame = Frame { left: 0, top: 5, width: 84, height: 65, scale: 12 }

// Where each part's label is pinned, in cells.
table pin(part: Part) -> (Int, Int) {
  :horns => (71, 12)
  :ears  => (42, 22)
  :face  => (75, 21)
  :neck  => (65, 43)
  :back  => (33, 32)
  :belly => (37, 60)
  :legs  => (63, 62)
  :tail  => (10, 49)
}

// The dye runs from plum for never right to gold for always, as in the key under the map.
fn dye(percent: Int?) -> Text {
  share = percent else return "#2e2338"
  "rgb({90 + 160 * share / 100} {60 + 140 * share / 100} {130 - 60 * share / 100})"
}

pub view BodyMap(entries: [Entry], lens: Lens) {
  var canvas: HTMLCanvasElement? = none
  live percents = Part.all.map(part => Tally.of_part(entries, part, lens).percent_right())

  task repaint {
    run while @canvas is not none
    restart on @percents

    context = frame.begin(@canvas) else return
    chart = Animal { species: :goat, borrowed: :brush_tail }.chart()
    for i, part in Part.all {
      cells = chart.cells_of(part)
      paint.cells(context, cells, dye(@percents[i]))
      if @percents[i] is not none { paint.crosses(context, cells) }
      paint.outline(context, cells, 0.2, "#e3d5e0")
    }
  }

  <figure>
    <div class="map">
      <canvas
        id="body-map"
        width={frame.pixel_width()}
        height={frame.pixel_height()}
        role="img"
        aria-label="A map of the body, colored by your share of right answers"
        on.mount={@canvas = element}
      ></canvas>
      for i, part in Part.all key i { <Label part={part} percent={@percents[i]}/> }
    </div>
    <figcaption>"Never right" <span class="ramp"></span> "Always right"</figcaption>
  </figure>
}

view Label(part: Part, percent: Int?) {
  (x, y) = pin(part)

  <span
    class="part-label"
    style.left="{100 * (x - frame.left) / frame.width}%"
    style.top="{100 * (y - frame.top) / frame.height}%"
  >
    {part.label}
    if percent is some(share) { " " <strong>"{share}%"</strong> }
  </span>
}
