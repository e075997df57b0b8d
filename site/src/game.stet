// What the player's buttons do, and the clock that pulls the thread.
import browser
import router
import storage
import widgets/dialog
import widgets/toasts

import ./anatomy { Part }
import ./clues
import ./current
import ./dare { linked_number }
import ./drill { Drill }
import ./journal { Clue, Entry, Journal }
import ./puzzle { Number, Puzzle, rounds_per_evening }
import ./receipts
import ./shelf

const journal_key = "journal"
live saved = storage.slot(journal_key, Journal())

// The slot keeps text that it couldn't read here, once it has saved over it.
live damaged_copy = storage.slot("{journal_key}.unread", Text(), from_text: any_text)

fn any_text(text: Str) -> Text? { Text(text) }

// The clues of answers that were saved without one. They're saved along with the next pull, since a
// save of their own might land on top of an answer from another tab.
var found_clues = Map<Entry, Clue>()

pub live history = restored(@saved.value, receipts.all).with_clues(@found_clues)
pub live evening = @history.evening(current.round.puzzle.number)

fn restored(take saved: Journal, copies: [Entry]) -> Journal {
  var whole = saved
  whole.restore(copies)
  whole
}

// Changes the journal, once any answers that another window has saved over are back in it.
fn save<R: Owned>(change: pure fn(edit Journal) -> R) -> R {
  copies = receipts.read()
  outcome = @saved.change(it => {
    it.restore(copies)
    change(edit it)
  })

  receipts.keep_latest(@saved.value.entries)
  outcome
}

// How many stitches' worth of thread has been wound, including part of the next.
pub live wound = max(@wound_here, F64(current.round.off))

// This falls behind when a round comes back, or when another tab pulls its thread.
var wound_here = 0.0

// After an answer, the pen shows where this innocent suspect differs from the culprit.
pub var compared: Int? = none

// Whether the latest answer went in the journal.
pub var has_counted = false

// The drill whose suit is in the pen. A finished one lasts until another suit is dealt.
pub var drill: Drill? = none

tested claim if @drill is some(drill) { drill.suits.last() == current.round.puzzle.number }

pub fn first_puzzle() -> Puzzle {
  puzzle.deal(linked_number() else fresh_number(@history.entries.size))
}

fn fresh_number(rounds_played: Int) -> Number {
  draw = Random.below(puzzle.number_limit / rounds_per_evening)
  draw * rounds_per_evening + rounds_played % rounds_per_evening
}

// Whether the suit in the pen is a link's, and has a round waiting that could still count.
pub live has_waiting_round = current.round.phase == :ready
  and shelf.waiting == current.round.puzzle.number
  and @history.can_count(current.round.puzzle.number)

// A round can only come back as the page opens.
pub fn go_back_to_round() { window.location.assign("/") }

// The page's main button.
pub action advance() {
  skip if running

  match current.round.phase {
    :ready => start()
    :unraveling | :stopped => stop()
    :named(_) => deal_next()
  }

  // A stop can't be undone, so a double click counts as one.
  await sleep(400ms)
}

fn start() {
  number = current.round.puzzle.number
  found = @found_clues
  save(it => {
    it = it.with_clues(found)
    it.note_pull(number)
  })

  current.play(:start)
  shelf.begin(current.round, @drill)

  // Otherwise a reload would deal a linked suit again, and not bring this round back. One that a
  // drill has put aside should be dealt again.
  if @drill is none and linked_number() is not none { router.replace("/") }
}

fn stop() {
  catch_up()
  current.play(:stop)
  shelf.update(current.round)
}

// A round can come back while its first tab is still open. The two then share one thread, or else
// one could be used to look under the other's wool.
live other_tabs = storage.watch(shelf.round_key, on.outside_change: catch_up())

fn catch_up() {
  furthest = shelf.own() else return
  current.play(:pull(max(furthest.off - current.round.off, 0)))
  if furthest.is_stopped { current.play(:stop) }

  // This mends a stop that another tab saved over before it had heard of it.
  shelf.update(current.round)
}

fn deal_next() {
  if edit @drill is some(drill) and drill.outcome() is none {
    put_in_pen(drill.deal(@history, Random.below(puzzle.number_limit)))
  } else {
    carry_on_evening()
  }
}

fn carry_on_evening() {
  number = @drill?.put_aside else fresh_number(@history.entries.size)
  @drill = none
  put_in_pen(puzzle.deal(number))
}

fn put_in_pen(take next: Puzzle) {
  current.play(:deal(next))
  @wound_here = 0.0
  @compared = none
  @has_returned_to_damage = false
}

pub fn start_drill(part: Part) {
  if not current.round.can_deal() { return }
  @drill = Drill(part, current.round, @drill)
  deal_next()

  // If the drill's button kept the focus, the space bar would start another.
  Window.focus("advance")

  // The scoreboard comes into view too, if there's room.
  for id in ["masthead", "stage"] { Window.scroll_into_view(id) }
}

pub fn leave_drill() {
  if current.round.can_deal() { carry_on_evening() }
}

// The first suspect to be chosen is the answer, and any later one is only compared.
pub fn choose(suspect: Int) {
  catch_up()
  is_culprit = suspect == current.round.puzzle.lineup.culprit
  was_open = current.round.can_name()
  current.play(:name(suspect))
  if was_open and Entry.of(current.round) is some(entry) {
    has_double = shelf.has_double(current.round)
    shelf.finish()
    if edit @drill is some(drill) { drill.note_answer(entry.verdict) }
    under_way = @drill
    @has_counted = save(it => {
      if has_double { it.note_two_pulls(entry.number) }
      it.record(entry, under_way)
    })

    if @has_counted { receipts.write(entry) }
    @compared = if is_culprit { clues.closest_rival(current.round.puzzle) } else { suspect }
  } else if current.round.verdict() is not none {
    @compared = if is_culprit { none } else { suspect }
  }
}

// The thread starts gently, and gathers speed.
fn stitches_per_second(off: Int) -> F64 { 14.0 + F64(off) / 20.0 }

task unravel {
  run while current.round.phase == :unraveling

  var last_frame = await Window.next_frame()
  loop {
    now = await Window.next_frame()

    // A hidden tab gets no frames, and coming back to it shouldn't cost any wool.
    seconds = min(now - last_frame, 100.0) / 1000.0
    last_frame = now
    catch_up()
    off = current.round.off
    @wound_here = max(@wound_here + seconds * stitches_per_second(off), F64(off))
    due = @wound_here.to_int_clamped(off, current.round.puzzle.order.size)
    current.play(:pull(due - off))
    shelf.update(current.round)
  }
}

const clues_per_frame = 5
live lacking_clues = @history.entries.filter(entry => entry.lacks_clue())

// A long journal takes seconds, so this goes a little at a time, and the game can be played
// meanwhile.
task find_old_clues {
  restart on @lacking_clues

  var found = @found_clues
  for i, entry in copy @lacking_clues {
    if i > 0 and i % clues_per_frame == 0 { _ = await Window.next_frame() }
    found[entry] = entry.find_clue()
  }

  @found_clues = found
}

// A round that comes back is past its pull, so its notice waits for the thread to stop.
var has_returned_to_damage = shelf.returned is not none and @saved.is_unreadable

// Stopping this takes the toast away, so it never covers a suit that's unraveling.
task report_damage {
  run while (@saved.is_unreadable and current.round.phase == :ready)
    or (@has_returned_to_damage and current.round.phase != :unraveling)

  message = "Your saved answers couldn’t be read, so the notebook starts again."
  _ = await toasts.show_with_button(message, "OK", kind: :warning, duration: 0s)
}

pub live can_forget = not @history.entries.is_empty()
  or not @history.last_drills.is_empty()
  or @saved.is_unreadable
  or @damaged_copy.found is not none

pub action ask_to_forget() {
  skip if running

  detail = "Your scores, your map and your drills’ results will be erased."
  if await dialog.confirm(
    "Forget your answers?",
    detail: detail,
    accept: "Forget",
    is_destructive: true,
  ) {
    forget()
  }
}

fn forget() {
  shelf.forget_dropped()
  receipts.keep_latest([])
  @saved.set(Journal())
  @has_returned_to_damage = false

  // Text that can't be read is still there if that save changed nothing, or if it failed.
  if @saved.is_unreadable { _ = Storage.set(:local, journal_key, none) }

  // A slot copies text that it couldn't read, or that lost fields. These go last, since that save
  // may have made one.
  for suffix in ["unread", "replaced"] { _ = Storage.set(:local, "{journal_key}.{suffix}", none) }
}
