// An animal that has every part, with each one dyed by how often it came before a right answer, or
// by how often it was overlooked.
import ./anatomy { Part }
import ./animal { Animal }
import ./blind_spots
import ./habits { Lens, Tally }
import ./journal { Entry }
import ./paint { Context, Frame }
import ./picture { Picture }

const frame = Frame { left: 0, top: 5, width: 84, height: 65, scale: 12 }

// Where each part's label is pinned, in cells.
table pin(part: Part) -> (Int, Int) {
  :horns => (71, 12)
  :ears  => (42, 22)
  :face  => (75, 21)
  :neck  => (65, 43)
  :back  => (33, 32)
  :belly => (37, 60)
  :legs  => (63, 62)
  :tail  => (10, 49)
}

// What's printed beside a part, and how far its dye is along the key.
data Figure { text: Text, percent: Int }

// A figure for each part that has one, and the words at the two ends of the key.
pub type Reading { figures: List<Figure?>, subject: Text, least: Text, most: Text }

pub fn Reading.of_right_answers(entries: [Entry], lens: Lens) -> Reading {
  figures = Part.all.map(part => {
    share = Tally.of_part(entries, part, lens).percent_right()
    share.map(percent => Figure { text: "{percent}%", percent })
  })

  subject = "your share of right answers"
  Reading { figures, subject, least: "Never right", most: "Always right" }
}

pub fn Reading.of_overlooking(entries: [Entry]) -> Reading {
  counts = Part.all.map(part => blind_spots.times_overlooked(entries, part))
  highest = counts.max() else 0
  figures = counts.map(count => {
    some(Figure { text: "{count}", percent: if count == 0 { 0 } else { 100 * count / highest } })
  })

  subject = "how often you overlooked each part"
  Reading { figures, subject, least: "Never overlooked", most: "Overlooked most" }
}

// The dye runs from plum to gold, as in the key under the map.
fn dye(percent: Int?) -> Text {
  share = percent else return "#2e2338"
  "rgb({90 + 160 * share / 100} {60 + 140 * share / 100} {130 - 60 * share / 100})"
}

fn draw(context: Context, percents: [Int?]) {
  chart = Animal { species: :goat, borrowed: :brush_tail }.chart()
  for i, part in Part.all {
    cells = chart.cells_of(part)
    paint.cells(context, cells, dye(percents[i]))
    if percents[i] is not none { paint.crosses(context, cells) }
    paint.outline(context, cells, 0.2, "#e3d5e0")
  }
}

pub view BodyMap(reading: Reading) {
  live percents = reading.figures.map(figure => figure?.percent)

  <figure>
    <div class="map">
      <Picture
        class="body"
        id="body-map"
        frame={frame}
        role="img"
        aria-label="A map of the body, colored by {reading.subject}"
        repaint_on={@percents}
        on.paint={draw(value, @percents)}
      />
      for i, part in Part.all key i { <Label part={part} figure={reading.figures[i]}/> }
    </div>
    <figcaption>{reading.least} <span class="ramp"></span> {reading.most}</figcaption>
  </figure>
}

view Label(part: Part, figure: Figure?) {
  (x, y) = pin(part)

  <span
    class="part-label"
    style.left="{100 * (x - frame.left) / frame.width}%"
    style.top="{100 * (y - frame.top) / frame.height}%"
  >
    {part.label}
    if figure is some(shown) { " " <strong>{shown.text}</strong> }
  </span>
}
