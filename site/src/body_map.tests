import test_tabs
import ./player { cell_color, open_after_four_answers, text }

with test_tabs

test "each part is labeled and dyed by its share of right answers" {
  tab = open_after_four_answers()
  expect text(tab, ".part-label:has(strong)") == "Horns 0% | Ears 67% | Face 100% | Tail 100%"

  // These cells are in the back, the horns, the ears, the face and the tail.
  cells = [(36, 40), (62, 16), (54, 22), (64, 27), (10, 40)]
  reds = cells.map(((x, y)) => cell_color(tab, "#body-map", frame, x, y).r)
  expect reds[0] == 46 and 90 <= reds[1] <= 115 and 197 <= reds[2] <= 206
  expect reds[3] >= 250 and reds[4] >= 250

  tab.click("Latest clue")
  expect text(tab, ".part-label:has(strong)") == "Ears 0% | Face 100% | Tail 100%"
  expect cell_color(tab, "#body-map", frame, 62, 16).r == 46
}
