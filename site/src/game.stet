// The round that's being played, and the clock that pulls its thread.
import ./puzzle
import ./round { Round }

pub var round = Round(puzzle.deal(0))

// How many stitches' worth of thread has been wound, including part of the next.
pub var wound = 0.0

pub fn start() { @round.start() }
pub fn stop() { @round.stop() }

// The thread starts gently, and gathers speed.
fn stitches_per_second(off: Int) -> F64 { 14.0 + F64(off) / 20.0 }

task unravel {
  run while @round.phase == :unraveling

  var last_frame = await Window.next_frame()
  loop {
    now = await Window.next_frame()

    // A hidden tab gets no frames, and coming back to it shouldn't cost any wool.
    seconds = min(now - last_frame, 100.0) / 1000.0
    last_frame = now
    @wound += seconds * stitches_per_second(@round.off)
    @round.pull(@wound.to_int_clamped(@round.off, @round.puzzle.order.size) - @round.off)
  }
}
