import test_tabs
import ./player { cell_color, open_after_four_answers, open_suit, store_answers, text }

with test_tabs

test "each part is labeled and dyed by its share of right answers" {
  tab = open_after_four_answers()
  expect text(tab, ".part-label:has(strong)") == "Horns 0% | Ears 67% | Face 100% | Tail 100%"

  // These cells are in the back, the horns, the ears, the face and the tail.
  cells = [(36, 40), (62, 16), (54, 22), (64, 27), (10, 40)]
  reds = cells.map(((x, y)) => cell_color(tab, "#body-map", frame, x, y).r)
  expect reds[0] == 46 and 90 <= reds[1] <= 115 and 197 <= reds[2] <= 206
  expect reds[3] >= 250 and reds[4] >= 250

  tab.click("Latest clue")
  expect text(tab, ".part-label:has(strong)") == "Ears 0% | Face 100% | Tail 100%"
  expect cell_color(tab, "#body-map", frame, 62, 16).r == 46
}

test "under the blind spots, each part is labeled and dyed by how often it was overlooked" {
  tab = open_suit(7)
  wrong = Entry { number: 0, verdict: :wrong, points: 0, lag: 0, showing: [], clue: :part(:back) }
  missed: List<Part> = [:face, :tail, :face]
  store_answers(tab, List.filled_by(3, i => Entry { ..wrong, number: i, overlooked: missed[i] }))
  tab.click("Blind spots")
  expect text(tab, ".part-label")
    == "Horns 0 | Ears 0 | Face 2 | Neck 0 | Back 0 | Belly 0 | Legs 0 | Tail 1"
  expect text(tab, "figcaption") == "Never overlooked Overlooked most"

  // These cells are in the back, the tail and the face.
  reds = [(36, 40), (10, 40), (64, 27)].map(((x, y)) => cell_color(tab, "#body-map", frame, x, y).r)
  expect 90 <= reds[0] <= 115 and 170 <= reds[1] <= 185 and reds[2] >= 250
}
