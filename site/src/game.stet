// What the player's buttons do, and the clock that pulls the thread.
import browser
import router
import storage

import ./anatomy { Part }
import ./answers
import ./clues
import ./current
import ./damage
import ./dare { linked_number }
import ./drill { Drill }
import ./journal { Entry }
import ./puzzle { Number, Puzzle, rounds_per_evening }
import ./round_store
import ./shelf

// How many stitches' worth of thread has been wound, including part of the next.
pub live wound = max(@wound_here, F64(current.round.off))

// This falls behind when a round comes back, or when another tab pulls its thread.
var wound_here = 0.0

// After an answer, the pen shows where this innocent suspect differs from the culprit.
pub var compared: Int? = none

// Whether the latest answer went in the journal.
pub var has_counted = false

// The drill whose suit is in the pen. A finished one lasts until another suit is dealt.
pub var drill: Drill? = none

tested claim if @drill is some(drill) { drill.suits.last() == current.round.puzzle.number }

pub fn first_puzzle() -> Puzzle {
  puzzle.deal(linked_number() else fresh_number(answers.history.entries.size))
}

fn fresh_number(rounds_played: Int) -> Number {
  draw = Random.below(puzzle.number_limit / rounds_per_evening)
  draw * rounds_per_evening + rounds_played % rounds_per_evening
}

// Whether the suit in the pen is a link's, and has a round waiting that could still count.
pub live has_waiting_round = current.round.phase == :ready
  and shelf.linked_suit_with_round == current.round.puzzle.number
  and answers.history.can_count(current.round.puzzle.number)

// A round can only come back as the page opens.
pub fn go_back_to_round() { window.location.assign("/") }

// The page's main button.
pub action advance() {
  skip if running

  match current.round.phase {
    :ready => start()
    :unraveling | :stopped => stop()
    :named(_) => deal_next()
  }

  // A stop can't be undone, so a double click counts as one.
  await sleep(400ms)
}

fn start() {
  answers.note_pull(current.round.puzzle.number)
  current.play(:start)
  shelf.begin(current.round, @drill)

  // Otherwise a reload would deal a linked suit again, and not bring this round back. One that a
  // drill has put aside should be dealt again.
  if @drill is none and linked_number() is not none { router.replace("/") }
}

fn stop() {
  catch_up()
  current.play(:stop)
  shelf.update(current.round)
}

// A round can come back while its first tab is still open. The two then share one thread, or else
// one could be used to look under the other's wool.
live other_tabs = storage.watch(round_store.prefix, on.outside_change: catch_up())

fn catch_up() {
  furthest = shelf.round_in_this_tab() else return
  current.play(:pull(max(furthest.off - current.round.off, 0)))
  if furthest.is_stopped { current.play(:stop) }

  // This mends a stop that another tab saved over before it had heard of it.
  shelf.update(current.round)
}

fn deal_next() {
  if edit @drill is some(drill) and drill.outcome() is none {
    put_in_pen(drill.deal(answers.history, Random.below(puzzle.number_limit)))
  } else {
    carry_on_evening()
  }
}

fn carry_on_evening() {
  number = @drill?.put_aside else fresh_number(answers.history.entries.size)
  @drill = none
  put_in_pen(puzzle.deal(number))
}

fn put_in_pen(take next: Puzzle) {
  current.play(:deal(next))
  @wound_here = 0.0
  @compared = none
  damage.end_notice_for_returned_round()
}

pub fn start_drill(part: Part) {
  if not current.round.can_deal() { return }
  @drill = Drill(part, current.round, @drill)
  deal_next()

  // If the drill's button kept the focus, the space bar would start another.
  Window.focus("advance")

  // The scoreboard comes into view too, if there's room.
  for id in ["masthead", "stage"] { Window.scroll_into_view(id) }
}

pub fn leave_drill() {
  if current.round.can_deal() { carry_on_evening() }
}

// The first suspect to be chosen is the answer, and any later one is only compared.
pub fn choose(suspect: Int) {
  // This goes first, so that the answer can't score for wool that's off in another tab.
  catch_up()
  is_culprit = suspect == current.round.puzzle.lineup.culprit
  if current.round.can_name() {
    current.play(:name(suspect))
    keep_answer(Entry.of(current.round) else return)
    @compared = if is_culprit { clues.closest_rival(current.round.puzzle) } else { suspect }
  } else if current.round.verdict() is not none {
    @compared = if is_culprit { none } else { suspect }
  }
}

// The journal comes last, since it needs something from each of the others. The shelf knows of a
// second pull that the journal may have missed, and a drill has no result until its fifth verdict.
fn keep_answer(entry: Entry) {
  is_pulled_twice = shelf.has_second_round(current.round)
  shelf.finish()
  if edit @drill is some(drill) { drill.note_answer(entry.verdict) }
  @has_counted = answers.record(entry, @drill, is_pulled_twice)
}

// The thread starts gently, and gathers speed.
fn stitches_per_second(off: Int) -> F64 { 14.0 + F64(off) / 20.0 }

task unravel {
  run while current.round.phase == :unraveling

  var last_frame = await Window.next_frame()
  loop {
    now = await Window.next_frame()

    // A hidden tab gets no frames, and coming back to it shouldn't cost any wool.
    seconds = min(now - last_frame, 100.0) / 1000.0
    last_frame = now
    catch_up()
    off = current.round.off
    @wound_here = max(@wound_here + seconds * stitches_per_second(off), F64(off))
    due = @wound_here.to_int_clamped(off, current.round.puzzle.order.size)
    current.play(:pull(due - off))
    shelf.update(current.round)
  }
}
