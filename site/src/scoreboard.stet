// The evening so far: a ball of yarn for each suit, and the points.
import icons { Icon }

import ./current
import ./game
import ./journal
import ./puzzle { rounds_per_evening }

pub view Scoreboard() {
  <div class="scoreboard">
    <ol aria-label="This evening’s suits">
      for place in 0..rounds_per_evening {
        verdict = game.evening.get(place)?.verdict
        <li class={verdict?.name else "open"} aria-label={verdict?.name else "unanswered"}>
          match verdict {
            some(:sure) => <Icon name={icons.check}/>
            some(:lucky) => <Icon name={icons.clover}/>
            some(:wrong) => <Icon name={icons.x}/>
            none => "{place + 1}"
          }
        </li>
      }
    </ol>
    <p id="score">"This evening " <strong>{journal.score(game.evening).with_commas()}</strong></p>
    if game.history.best_evening() is some(best) {
      <p id="best">"Best " <strong>{best.with_commas()}</strong></p>
    }
  </div>
}

// This hangs in the pen's sky after an evening's last answer.
pub view Nightfall() {
  live score = journal.score(game.evening)

  if game.evening.size == rounds_per_evening and current.round.verdict() is not none {
    <p id="nightfall" role="status">
      if game.history.best_evening() == @score { "Your best evening " } else { "Evening over " }
      <strong>{@score.with_commas()}</strong>
    </p>
  }
}
