// One round: the thread is pulled, it's stopped, and a suspect is named.
import json { Json }

import ./grid { Cell }
import ./puzzle { Puzzle }

pub type Phase = ready | unraveling | stopped | named(Int)

// A right answer is sure if no other suspect still matched, and otherwise lucky.
pub type Verdict = sure | lucky | wrong
pub Verdict is Json

// What a suspect's portrait can be stamped with once the round has been answered.
pub type Stamp = culprit | mistaken | rival

pub type Move = start | pull(Size) | stop | name(Int) | deal(Puzzle)

// The stitches that have come off are the first `off` of the puzzle's order.
pub type Round { pub readonly puzzle: Puzzle, pub readonly off: Int, pub readonly phase: Phase }
  claim 0 <= @off <= @puzzle.order.size
  claim if @phase == :ready { @off == 0 }
  claim if @phase == :unraveling { @off < @puzzle.order.size }
  claim every method { may_follow(old self, self) }

// Stitches never return, a stop is final, and so is an answer. Once its thread has been pulled, the
// only way out of a round is to answer it. The next one starts from its beginning.
pub spec fn may_follow(earlier: Round, later: Round) -> Bool {
  is_same_suit = identical(later.puzzle, earlier.puzzle)
  match earlier.phase {
    :ready => later.off == earlier.off
      and (later.phase == :ready or (is_same_suit and later.phase == :unraveling))
    :unraveling => is_same_suit and later.off >= earlier.off and later.phase != :ready
    :stopped => is_same_suit and later.off == earlier.off and later.phase is :stopped | :named(_)
    :named(_) => identical(later, earlier) or (later.off == 0 and later.phase == :ready)
  }
}

pub fn Round.new(take puzzle: Puzzle) -> Round {
  claim identical(result.puzzle, puzzle) and result.off == 0 and result.phase == :ready

  Round { puzzle, off: 0, phase: :ready }
}

pub fn Round.intact(self) -> Int { @puzzle.order.size - @off }

// Whether a cell is in the hidden silhouette, and has been uncovered.
pub spec fn Round.shows(self, cell: Cell) -> Bool {
  @puzzle.uncovers(@off, cell) and @puzzle.suspects[@puzzle.lineup.culprit].chart.fills(cell)
}

pub fn Round.start(edit self) {
  claim identical(self, Round { ..old self, phase: @phase })
  claim @phase == if old @phase == :ready { :unraveling } else { old @phase }

  if @phase == :ready { @phase = :unraveling }
}

// Takes off the next stitches. The thread stops by itself when there are none left.
pub fn Round.pull(edit self, stitches: Size) {
  claim identical(@puzzle, old @puzzle) and @off >= old @off
  claim if old @phase == :unraveling {
    @off == min(old @off + stitches, @puzzle.order.size)
      and @phase == if @off == @puzzle.order.size { :stopped } else { :unraveling }
  } else {
    identical(self, old self)
  }

  if @phase != :unraveling { return }
  @off += min(stitches, @intact())
  if @off == @puzzle.order.size { @phase = :stopped }
}

// A thread that has been stopped can't be pulled again.
pub fn Round.stop(edit self) {
  claim identical(self, Round { ..old self, phase: @phase })
  claim @phase == if old @phase == :unraveling { :stopped } else { old @phase }

  if @phase == :unraveling { @phase = :stopped }
}

pub fn Round.can_name(self) -> Bool { @phase is :unraveling | :stopped }

// Stops the thread, if it's still running, and gives the round's one answer.
pub fn Round.name(edit self, suspect: Int) -> Bool {
  claim identical(self, Round { ..old self, phase: @phase })
  claim result == ((old @phase is :unraveling | :stopped) and 0 <= suspect < @puzzle.suspects.size)
  claim @phase == if result { :named(suspect) } else { old @phase }

  if not @can_name() or not @puzzle.lineup.has(suspect) { return false }
  @phase = :named(suspect)
  true
}

// Whether another suit may take this one's place.
pub fn Round.can_deal(self) -> Bool { @phase is :ready | :named(_) }

// A move that's out of turn does nothing.
pub fn Round.play(edit self, take move: Move) {
  claim if move is :deal(puzzle) and old @phase is :ready | :named(_) {
    identical(@puzzle, puzzle) and @phase == :ready
  }

  // The page can only come through here, so this says again what a player relies on. Wool comes
  // off only as it's pulled, a stop takes hold at once, and the answer is the one that was given.
  claim match (old @phase, move) {
    (:ready, :start) => @phase == :unraveling
    (:unraveling, :pull(stitches)) => @off == min(old @off + stitches, @puzzle.order.size)
      and @phase == if @off == @puzzle.order.size { :stopped } else { :unraveling }
    (:unraveling, :stop) => @phase == :stopped and @off == old @off
    (:unraveling | :stopped, :name(suspect)) => @off == old @off
      and @phase == if 0 <= suspect < @puzzle.suspects.size { :named(suspect) } else { old @phase }
    (:ready | :named(_), :deal(_)) => @off == 0
    else => identical(self, old self)
  }

  match take move {
    :start => @start()
    :pull(stitches) => @pull(stitches)
    :stop => @stop()
    :name(suspect) => _ = @name(suspect)
    :deal(puzzle) => if @can_deal() { self = Round(puzzle) }
  }
}

pub fn Round.verdict(self) -> Verdict? {
  spec is_right = @phase == :named(@puzzle.lineup.culprit)
  claim (result is none) == (@phase is not :named(_))
  claim (result == some(:lucky)) == (is_right and @puzzle.lineup.is_in_doubt(@off))
  claim (result == some(:sure)) == (is_right and not @puzzle.lineup.is_in_doubt(@off))

  :named(suspect) = @phase else return none
  if suspect != @puzzle.lineup.culprit { return :wrong }
  if @off < @puzzle.lineup.decisive_at() { :lucky } else { :sure }
}

// A right answer earns a point for each stitch that's still on.
pub fn Round.points(self) -> Int {
  claim result
    == if @phase == :named(@puzzle.lineup.culprit) { @puzzle.order.size - @off } else { 0 }

  if @verdict() is some(:sure | :lucky) { @intact() } else { 0 }
}

// Whether an innocent suspect matches everything that has been uncovered.
pub fn Round.is_rival(self, suspect: Int) -> Bool {
  claim result == (suspect != @puzzle.lineup.culprit and @puzzle.lineup.matches(suspect, @off))

  @puzzle.lineup.is_rival(suspect, @off)
}

pub fn Round.stamp(self, suspect: Int) -> Stamp? {
  spec is_over = @phase is :named(_)
  spec is_innocent = suspect != @puzzle.lineup.culprit
  claim (result == some(:culprit)) == (is_over and not is_innocent)
  claim (result == some(:mistaken)) == (is_innocent and @phase == :named(suspect))
  claim (result == some(:rival))
    == (is_over
      and is_innocent
      and @phase != :named(suspect)
      and @puzzle.lineup.matches(suspect, @off))

  // No stamp contradicts an answer that was called sure.
  claim if @verdict() == some(:sure) and is_innocent { result is none }

  :named(named) = @phase else return none
  if suspect == @puzzle.lineup.culprit { return :culprit }
  if suspect == named { return :mistaken }
  if @is_rival(suspect) { :rival } else { none }
}

// These are the ways in which a player could be cheated.
pub proof fn is_fair(round: Round, suspect: Int) {
  require round.phase == :named(suspect)

  spec lineup = round.puzzle.lineup

  // Someone who names the only suspect that fits what they've seen isn't called wrong, or lucky.
  claim if every other in 0..lineup.silhouettes.size {
    lineup.matches(other, round.off) == (other == suspect)
  } {
    round.verdict() == some(:sure)
  }

  // Waiting for the last stitch always takes luck out of it.
  claim if round.intact() == 0 { round.verdict() != some(:lucky) }

  // No answer costs points.
  claim round.points() >= 0
}

pub proof fn earlier_earns_more(early: Round, late: Round) {
  require identical(early.puzzle, late.puzzle) and early.off < late.off
  require early.verdict() is some(:sure | :lucky)
  claim early.points() > late.points()
}
