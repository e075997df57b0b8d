import test_tabs { BrowserTab, css, wait }

import ./player {
  balls, forget_answers, last_pulled, name_suspect, next_suit, open_after_four_answers,
  open_on_journal, open_suit, pull_exactly, pull_until, start_drill, text,
}

fn drill_of(part: Part, put_aside: Number = 7) -> Drill {
  Drill(part, Round(puzzle.deal(put_aside)), none)
}

test "a drill of any part is five different suits, and the page says that it settles each" {
  set_time_limit(120s)
  part = each(Part.all)
  var drill = drill_of(part)

  // The same seed offers the same suits each time.
  suits = List.filled_by(5, _ => drill.deal(Journal(), 1))
  expect Set.of(suits.map(suit => suit.number)).size == 5
  expect suits.all(suit => clues.timing(suit, 0).contains("before the {part.name} would"))
}

fn first_suit(take drill: Drill, history: Journal, seed: Int) -> Number {
  drill.deal(history, seed).number
}

test "a drill passes over a suit that has been met, or put aside" {
  seed = each(0..4)
  offered = first_suit(drill_of(:tail), Journal(), seed)
  expect first_suit(drill_of(:tail), Journal(), seed) == offered
  expect first_suit(drill_of(:tail), Journal(), seed + 1) != offered
  expect first_suit(drill_of(:tail, put_aside: offered), Journal(), seed) != offered

  var history = Journal()
  history.note_pull(offered)
  expect first_suit(drill_of(:tail), history, seed) != offered
}

test "only an evening's unpulled suit is put aside, and it stays so from one drill to the next" {
  var round = Round(puzzle.deal(5))
  expect Drill(:ears, round, drill_of(:horns)).put_aside == 7
  round.start()
  _ = round.name(0)
  after_answer = Drill(:ears, round, none)
  expect after_answer.put_aside is none
  expect Drill(:tail, Round(puzzle.deal(6)), after_answer).put_aside is none
}

test "a drill's outcome comes with its fifth answer, and a lucky one isn't sure" {
  var drill = drill_of(:tail)
  for verdict in [Verdict.sure, :lucky, :sure, :wrong, :sure] {
    _ = drill.deal(Journal(), 1)
    expect drill.outcome() is none
    drill.note_answer(verdict)
  }

  expect drill.outcome() == 3
}

// The rows under "Blind spots" that have anything in them.
fn marked_rows(tab: BrowserTab) -> List<Text> {
  tab.click("Blind spots")
  rows = tab.texts(css("tbody tr"))
  expect rows.size == 8
  rows.filter(row => not row.ends_with(" 0 – – Drill"))
}

test "a dare that's put aside comes back and counts, but a drill's suit has been met"
    with test_tabs {
  set_time_limit(120s)
  tab = open_suit(7)
  start_drill(tab, "horns")
  expect text(tab, "#drill, #score") == "Horns drill"
  _ = pull_until(tab, 1)
  name_suspect(tab, true)
  expect text(tab, "#stake") == "893 not counted" and balls(tab)[..2] == ["lucky", "unanswered"]
  tab.click("Dare a friend")
  link = (tab.copied() else "").cut_last('/').1 else ""
  expect link == "?suit={last_pulled(tab)}"

  start_drill(tab, "ears")
  expect text(tab, "#drill") == "Ears drill" and balls(tab)[0] == "unanswered"
  tab.click("Leave the drill")
  expect text(tab, "#drill, #score, #stake") == "This evening 0 | 900 stitches left"
  pull_exactly(tab, 140)
  tab.click("Bear")
  expect text(tab, "#score, #stake") == "This evening 760 | +760 points"
  expect marked_rows(tab) == ["Tail 0 2 – Drill"]

  tab.visit("/{link}")
  expect tab.is_visible("You’ve met this one before.")
  _ = pull_until(tab, 1)
  name_suspect(tab, true)
  expect text(tab, "#score") == "This evening 760" and text(tab, "#stake").ends_with("not counted")
}

test "a reload drops a drill, and deals the dare that it had put aside" with test_tabs {
  tab = open_suit(7)
  start_drill(tab, "tail")
  _ = pull_until(tab, 1)
  tab.reload()
  expect text(tab, "#drill, #score") == "This evening 0"
  _ = pull_until(tab, 1)
  tab.click("Bear")
  expect last_pulled(tab) == 7 and text(tab, "#stake").ends_with("points")
}

test "between the pull and the answer, no drill can be started or left" with test_tabs {
  set_time_limit(120s)
  tab = open_suit(7)
  tab.click("Blind spots")
  var buttons: List<Text> = Part.all.map(part => "Drill the {part.name}")
  if each(false, true) {
    tab.click("Drill the ears")
    buttons.push("Leave the drill")
  }

  expect buttons.all(label => not tab.is_disabled(label))
  _ = pull_until(tab, 1)
  expect buttons.all(label => tab.is_disabled(label))
  tab.click("Stop the thread")
  expect buttons.all(label => tab.is_disabled(label))
  name_suspect(tab, false)
  expect buttons.all(label => not tab.is_disabled(label))
  tab.click("Drill the tail")
  expect text(tab, "#drill, #stake") == "Tail drill | 900 stitches left"
}

test "an evening's last answer counts after a whole drill, as if there'd been none" with test_tabs {
  set_time_limit(120s)
  tab = open_after_four_answers()
  figures = ".scoreboard, .name, #reliance, #totals, .part-label, tbody tr"
  before = text(tab, figures)
  start_drill(tab, "back")
  for is_right in [true, false, true, true, false] {
    expect text(tab, "#nightfall") == ""
    _ = pull_until(tab, 1)
    name_suspect(tab, is_right)
    expect text(tab, "#message p").ends_with("before the back would have settled it.")

    // Comparing another suspect isn't a second answer.
    name_suspect(tab, not is_right)
    if balls(tab)[4] == "unanswered" { next_suit(tab) }
  }

  expect balls(tab) == ["lucky", "wrong", "lucky", "lucky", "wrong"]
  expect text(tab, "#nightfall") == "Back drill over: 0 of 5 sure"
  next_suit(tab)
  tab.click("Anything showing")
  expect text(tab, figures) == before
  _ = pull_until(tab, 1)
  tab.click("Bear")
  expect text(tab, "#nightfall") == "Your best evening 2,393"
}

test "a finished drill leaves its result in the notebook, and nothing else" with test_tabs {
  set_time_limit(1920s)
  tab = open_suit(10)
  pull_exactly(tab, 215)
  tab.click("Wolf")
  start_drill(tab, "neck")
  for i, is_right in [true, false, true, false, true] {
    if i > 0 { next_suit(tab) }
    tab.click("Pull the thread")
    wait(30s)
    expect text(tab, "#stake") == "0 stitches left"
    name_suspect(tab, is_right)
    expect text(tab, "#message p").ends_with("after the neck had settled it.")
  }

  expect balls(tab) == ["sure", "wrong", "sure", "wrong", "sure"]
  expect text(tab, ".scoreboard p, #nightfall") == "Neck drill | Neck drill over: 3 of 5 sure"
  next_suit(tab)
  expect text(tab, ".scoreboard p, #nightfall") == "This evening 685"
  expect balls(tab)[..2] == ["sure", "unanswered"]
  _ = pull_until(tab, 1)
  expect puzzle.deal(last_pulled(tab)).edge == :socks
  for _ in 0..2 {
    expect marked_rows(tab) == ["Neck 0 – 3 of 5 sure Drill", "Tail 0 20 – Drill"]
    expect tab.has_text(css("#totals"), "In all: 1 sure, 0 lucky and 0 wrong.")
    tab.reload()
  }
}

// Answers wrongly in the suit that's in the pen, and then in the next ones.
fn miss(tab: BrowserTab, suits: Int) {
  for i in 0..suits {
    if i > 0 { next_suit(tab) }
    _ = pull_until(tab, 1)
    name_suspect(tab, false)
  }
}

test "a drill's result can be forgotten with no other answer, and doesn't come back"
    with test_tabs {
  set_time_limit(120s)
  tab = open_suit(7)
  start_drill(tab, "legs")
  miss(tab, 4)
  expect not tab.is_visible("Forget my answers")
  next_suit(tab)
  miss(tab, 1)
  expect marked_rows(tab) == ["Legs 0 – 0 of 5 sure Drill"]
  forget_answers(tab)
  tab.press("1")
  next_suit(tab)
  tab.reload()
  expect marked_rows(tab) == [] and not tab.is_visible("Forget my answers")
}

const two_results = `{"last_drills":[["ears",4],["legs",2]]}`

test "a result replaces only its own part's, and only once the drill is finished" with test_tabs {
  set_time_limit(120s)
  (suits, legs) = each((4, "2"), (5, "0"))
  tab = open_on_journal(two_results)
  start_drill(tab, "legs")
  miss(tab, suits)
  tab.click("Leave the drill")
  expect marked_rows(tab) == ["Ears 0 – 4 of 5 sure Drill", "Legs 0 – {legs} of 5 sure Drill"]
}

test "forgetting leaves a drill running, with its verdicts and the suit put aside" with test_tabs {
  set_time_limit(120s)
  tab = open_on_journal(two_results)
  start_drill(tab, "legs")
  miss(tab, 2)
  forget_answers(tab)
  expect marked_rows(tab) == [] and balls(tab)[..3] == ["wrong", "wrong", "unanswered"]
  next_suit(tab)
  miss(tab, 3)
  expect marked_rows(tab) == ["Legs 0 – 0 of 5 sure Drill"]
  next_suit(tab)
  _ = pull_until(tab, 1)
  tab.click("Bear")
  expect last_pulled(tab) == 7 and text(tab, "#score") == "This evening 893"
}

test "a drill in one tab loses nothing of an evening that's played in another" with test_tabs {
  set_time_limit(120s)
  (drilling, playing) = (open_suit(5), open_suit(7))
  start_drill(drilling, "back")
  miss(drilling, 4)
  next_suit(drilling)
  for tab in [drilling, playing] { tab.click("Pull the thread") }

  wait(500ms)
  for tab in each([drilling, playing], [playing, drilling]) { tab.press("1") }

  expect text(drilling, "#stake").ends_with("not counted")
  drilling.click("Leave the drill")
  for tab in [drilling, playing] {
    expect text(tab, "#score") == "This evening 893"
    expect marked_rows(tab) == ["Back 0 – 0 of 5 sure Drill"]
  }
}
