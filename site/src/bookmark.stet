// Where an unanswered round has got to, which is all that it takes to bring it back.
import json { Json }

import ./puzzle { Number }
import ./round { Round }

// A suit has 900 stitches.
type Off = Int where 0 <= it <= 900

pub data Bookmark {
  // Two tabs can each have a round of the same suit, and this tells them apart.
  id: Text,
  number: Number,
  off: Off,
  is_stopped: Bool,
}

pub Bookmark is Json { is_saved = true }

// Gives none before the pull, and after the answer.
pub fn Bookmark.of(round: Round, id: Str) -> Bookmark? {
  claim (result is none) == (round.phase is :ready | :named(_))

  if not round.can_name() { return none }
  Bookmark { id, number: round.puzzle.number, off: round.off, is_stopped: round.phase == :stopped }
}

// Moves on to where the round is, unless another tab has taken it further. Gives none once the
// round has been answered.
pub fn Bookmark.after(self, round: Round) -> Bookmark? {
  claim (result is none) == (round.phase is :ready | :named(_))

  // Saving never puts wool back, restarts a thread or changes the suit.
  claim if result is some(later) {
    (later.id, later.number) == (@id, @number)
      and later.off == max(@off, round.off)
      and later.is_stopped == (@is_stopped or round.phase == :stopped)
  }

  here = try Bookmark.of(round, @id)
  Bookmark { ..self, off: max(@off, here.off), is_stopped: @is_stopped or here.is_stopped }
}

// Deals the suit again, and makes the moves that led here.
pub fn Bookmark.resume(self) -> Round {
  claim identical(result.puzzle, puzzle.deal(@number)) and result.off == @off
  claim result.phase == if @is_stopped or result.intact() == 0 { :stopped } else { :unraveling }

  var round = Round(puzzle.deal(@number))
  round.start()
  round.pull(@off)
  if @is_stopped { round.stop() }
  round
}

// A round that comes back is the same suit, with the same suspects in the same places, the same
// wool and the same thread.
pub proof fn comes_back_the_same(round: Round, id: Str) {
  require round.can_name() and identical(round.puzzle, puzzle.deal(round.puzzle.number))
  claim Bookmark.of(round, id) is some(bookmark) and identical(bookmark.resume(), round)
}

// That holds however many times the bookmark was moved on in between.
pub proof fn keeps_up(earlier: Round, later: Round, id: Str) {
  require earlier.can_name() and later.can_name() and round.may_follow(earlier, later)
  claim Bookmark.of(earlier, id)?.after(later) == Bookmark.of(later, id)
}

pub proof fn reads_back(bookmark: Bookmark) {
  claim json.try_decode<Bookmark>(json.encode(bookmark)) == bookmark
}
