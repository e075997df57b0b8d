// The round that's being played. Only a var's own file can change it, so every handler and task has
// to go through `play`. Keep anything else out of this file, where it could replace the round.
import ./game
import ./round { Move, Round }
import ./shelf

pub var round = first_round()

fn first_round() -> Round {
  claim never uses Storage.set

  shelf.round_at_opening?.resume() else Round(game.first_puzzle())
}

pub fn play(take move: Move) { @round.play(move) }
