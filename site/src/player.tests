// Steps that the page tests share. They mostly play these suits, in which the culprit has a star.
//
// 5, from the hat: Wolf, Long-eared Wolf, Goat, Portly Goat, *Fox, Portly Fox
// 6, from the socks: *Bull, One-horned Bull, Unicorn, Long-eared Unicorn, Camel, Goat-horned Camel
// 7, from the tail: *Bear, Cat-tailed Bear, Stag, Cat-tailed Stag, Camel, Fox-tailed Camel
// 8, from the nose: three camels, three bears, Goat, *Portly Goat, Curly-tailed Goat
// 10, from the hat: *Wolf, Cat-tailed Wolf, Goat, Maned Goat, Fox, Bull-horned Fox
// 30, from the hat: Wolf, Antlered Wolf, Goat, One-horned Goat, *Fox, Long-eared Fox
// 38, from the nose: nine suspects, with the *Wolf-jawed Fox
// 123, from the nose: three foxes, *Unicorn, Cat-tailed Unicorn, Tusked Unicorn, three cats
// 40218, from the nose: three camels, Stag, *Curly-tailed Stag, Humped Stag, three wolves
import json
import test_tabs { BoundingBox, BrowserTab, TestColor, css, open_blank_tab, wait }

import ./anatomy { Part }
import ./grid { Cell }
import ./journal { Entry, Journal }
import ./paint { Frame }
import ./puzzle { Number }
import ./round { Verdict }

pub const welcome = "Welcome back. So, who’s in there?"

pub const damage_notice = "Your saved answers couldn’t be read, so the notebook starts again."

// What `status` gives for a suit that hasn't been met.
pub const fresh = "900 stitches left | That is not a sheep."

// Every frame has to be painted, so tests run faster with few of them.
const frames_per_second = 10

pub fn go_to(tab: BrowserTab, address: Str) {
  tab.visit(address)
  tab.set_frame_rate(frames_per_second)
}

pub fn go_to_suit(tab: BrowserTab, number: Int) { go_to(tab, "/?suit={number}") }

pub fn open_suit(number: Int) -> BrowserTab {
  tab = open_blank_tab()
  go_to_suit(tab, number)
  tab
}

pub fn open_in_background() -> BrowserTab {
  tab = open_blank_tab()
  tab.hide()
  go_to(tab, "/")
  tab
}

// A saved journal that lacks its closing brace, so that a test can end it in several ways.
pub const one_answer = `{"entries":[{"number":1,"verdict":"sure","points":5,"lag":0,"showing":[]}]`

// Opens suit 7 in a browser that already has this text as its journal.
pub fn open_on_journal(saved: Str) -> BrowserTab {
  tab = open_blank_tab()
  tab.store(:local, "journal", saved)
  go_to_suit(tab, 7)
  tab
}

// From a small phone, upright or on its side, to a desktop. Each breakpoint in the style sheets has
// a size on both sides of it.
pub fn window_sizes() -> List<(Int, Int)> {
  widths = [320, 360, 480, 568, 667, 832, 833, 1088, 1089, 1920]
  heights = [320, 375, 480, 600, 672, 673, 832, 1080]
  widths.flat_map(width => heights.map(height => (width, height)))
}

pub fn is_on_screen(box: BoundingBox, width: Int, height: Int) -> Bool {
  0.0 <= box.x <= F64(width) - box.width and 0.0 <= box.y <= F64(height) - box.height
}

// Resizes the window, which must then show all of the pen and the main button. From 360 by 720 up,
// it must also show everything that `if_roomy` selects.
pub fn expect_game_fits(tab: BrowserTab, width: Int, height: Int, if_roomy: Str? = none) {
  tab.resize(width, height)
  var boxes: List<BoundingBox> = [
    tab.bounding_box(css("#stage")), tab.bounding_box(css("#advance")),
  ]
  if width >= 360 and height >= 720 and if_roomy is some(selector) {
    boxes.append(tab.bounding_boxes(css(selector)))
  }

  cut_off = boxes.filter(box => not is_on_screen(box, width, height))
  expect (width, height, cut_off) == (width, height, [])
}

pub fn text(tab: BrowserTab, selector: Str) -> Text { tab.texts(css(selector)).join(" | ") }

pub fn status(tab: BrowserTab) -> Text { text(tab, "#stake, #message h2") }

pub fn balls(tab: BrowserTab) -> List<Text> {
  List.filled_by(5, i => tab.name_of(css(".scoreboard li:nth-child({i + 1})")))
}

// The notebook's rows that have any answers, under this lens.
pub fn counted_rows(tab: BrowserTab, lens: Str) -> List<Text> {
  tab.click(lens)
  tab.texts(css("tbody tr")).filter(row => not row.ends_with("0 0 0 –"))
}

pub fn stitches_off(tab: BrowserTab) -> Int {
  900 - (text(tab, "#stake strong").to_int() else panic("the stake isn't a number"))
}

// Leaves the thread running, with at least this many stitches off. Returns how many that is.
pub fn pull_until(tab: BrowserTab, stitches: Int) -> Int {
  tab.click("Pull the thread")
  while stitches_off(tab) < stitches { wait(500ms) }

  stitches_off(tab)
}

// Leaves the thread running after half a second. It starts at 14 stitches a second, so 7 are off,
// and a right answer earns 893.
pub fn pull_seven_stitches(tab: BrowserTab) { expect pull_until(tab, 1) == 7 }

// Leaves the thread running, with exactly this many stitches off.
pub fn pull_exactly(tab: BrowserTab, stitches: Int) {
  tab.click("Pull the thread")
  run_on_to(tab, stitches)
}

// A slow frame can take up to six stitches, so the last few come at the full frame rate.
pub fn run_on_to(tab: BrowserTab, stitches: Int) {
  while stitches_off(tab) < stitches - 30 { wait(500ms) }

  while stitches_off(tab) < stitches - 5 { wait(100ms) }

  tab.set_frame_rate(60)
  while stitches_off(tab) < stitches { wait(16ms) }

  expect stitches_off(tab) == stitches
}

pub fn stop_at(tab: BrowserTab, stitches: Int) {
  pull_exactly(tab, stitches)
  tab.click("Stop the thread")
}

// Opens a suit's link, and names this suspect when exactly `off` stitches have come off.
pub fn play_suit(tab: BrowserTab, number: Int, off: Int, suspect: Str) {
  go_to_suit(tab, number)
  pull_exactly(tab, off)
  tab.click(suspect)
}

pub fn forget_answers(tab: BrowserTab) {
  tab.click("Forget my answers")
  tab.click("Forget")
}

pub fn start_drill(tab: BrowserTab, part: Str) {
  tab.click("Blind spots")
  tab.click("Drill the {part}")
}

// The main button ignores a second press at first, so this waits that out.
pub fn next_suit(tab: BrowserTab) {
  tab.click("Next suit")
  wait(500ms)
}

pub fn all_stored(tab: BrowserTab) -> Map<Text, Text> {
  Map.of(tab.stored_keys(:local), key => (key, tab.stored(:local, key) else ""))
}

// The number of the suit whose thread was pulled last.
pub fn last_pulled(tab: BrowserTab) -> Number {
  saved = json.parse(tab.stored(:local, "journal") else "") catch _ { panic("it isn't JSON") }
  pulls = saved.at("pulls").decode<List<Number>>() catch _ { panic("it has no pulls") }
  pulls[pulls.size - 1]
}

// The key and the text of the round that was pulled last.
pub fn saved_round(tab: BrowserTab) -> (Text, Text) {
  key = "round/{tab.stored(:local, "round.pulled") else panic("no thread has been pulled")}"
  (key, tab.stored(:local, key) else panic("the round isn't saved"))
}

// A quicker `pull_exactly`, in which another tab seems to have taken the thread that far.
pub fn pull_straight_to(tab: BrowserTab, stitches: Int) {
  tab.click("Pull the thread")
  (key, saved) = saved_round(tab)
  tab.store(:local, key, saved.replace(`"off":0`, `"off":` + "{stitches}"))
  expect stitches_off(tab) == stitches
}

// Names the culprit of the suit that was pulled last, or else the next suspect along.
pub fn name_suspect(tab: BrowserTab, is_right: Bool) {
  dealt = puzzle.deal(last_pulled(tab))
  suspect = (dealt.lineup.culprit + if is_right { 0 } else { 1 }) % dealt.suspects.size
  tab.click(dealt.suspects[suspect].animal.name())
}

pub fn cell_color(tab: BrowserTab, canvas: Str, frame: Frame, x: Int, y: Int) -> TestColor {
  cell_colors(tab, canvas, frame, [Cell { x, y }])[0]
}

pub fn cell_colors(tab: BrowserTab, canvas: Str, frame: Frame, cells: [Cell]) -> List<TestColor> {
  box = tab.bounding_box(css(canvas))
  cells.map(cell => {
    across = (F64(cell.x - frame.left) + 0.5) / F64(frame.width)
    down = (F64(cell.y - frame.top) + 0.5) / F64(frame.height)
    tab.color_at(css(canvas), across * box.width, down * box.height)
  })
}

// Those of the cells that a canvas shows in this color.
pub fn cells_colored(
  tab: BrowserTab,
  canvas: Str,
  frame: Frame,
  cells: [Cell],
  color: TestColor,
) -> List<Cell> {
  var found = List<Cell>()
  for i, seen in cell_colors(tab, canvas, frame, cells) {
    if seen == color { found.push(cells[i]) }
  }

  found
}

pub fn sample(cells: [Cell]) -> List<Cell> { cells.chunks(29).map(chunk => chunk[0]) }

pub const ink = TestColor { r: 30, g: 20, b: 40, a: 255 }

pub fn store_answers(tab: BrowserTab, entries: [Entry]) {
  var saved = Journal()
  for entry in entries { expect saved.add(entry) }

  tab.store(:local, "journal", json.encode(saved))
}

fn saved_answer(
  number: Int,
  verdict: Verdict,
  points: u16,
  lag: i16,
  showing: [Part],
  clue: Part,
) -> Entry {
  Entry { number, verdict, points, lag, showing, clue: :part(clue) }
}

pub fn open_after_four_answers() -> BrowserTab {
  entries = [
    saved_answer(1, :sure, 300, 20, [:ears, :face], :face),
    saved_answer(2, :sure, 400, 90, [:ears, :face], :face),
    saved_answer(3, :wrong, 0, -400, [:horns, :ears], :ears),
    saved_answer(4, :lucky, 800, -50, [:tail], :tail),
  ]

  tab = open_suit(7)
  store_answers(tab, entries)
  tab
}
