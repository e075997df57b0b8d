// The evening so far, or the drill: a ball of yarn for each suit, and the points.
import icons { Icon }

import ./answers
import ./current
import ./drill { suits_per_drill }
import ./game
import ./journal
import ./puzzle { rounds_per_evening }
import ./round { Verdict }

live evening = answers.history.evening(current.round.puzzle.number)

pub view Scoreboard() {
  <div class="scoreboard">
    if game.drill is some(under_way) {
      <Balls label="This drill’s suits" count={suits_per_drill} verdicts={under_way.verdicts}/>
      <p id="drill">"{under_way.part.label} drill"</p>
      <button disabled={not current.round.can_deal()} on.click={game.leave_drill()}>
        "Leave the drill"
      </button>
    } else {
      verdicts = @evening.map(entry => entry.verdict)
      <Balls label="This evening’s suits" count={rounds_per_evening} verdicts={verdicts}/>
      <p id="score">"This evening " <strong>{journal.score(@evening).with_commas()}</strong></p>
      if answers.history.best_evening() is some(best) {
        <p id="best">"Best " <strong>{best.with_commas()}</strong></p>
      }
    }
  </div>
}

view Balls(label: Str, count: Int, verdicts: [Verdict]) {
  <ol aria-label={label}>
    for place in 0..count {
      verdict = verdicts.get(place)
      <li class={verdict?.name else "open"} aria-label={verdict?.name else "unanswered"}>
        match verdict {
          some(:sure) => <Icon name={icons.check}/>
          some(:lucky) => <Icon name={icons.clover}/>
          some(:wrong) => <Icon name={icons.x}/>
          none => "{place + 1}"
        }
      </li>
    }
  </ol>
}

// This hangs in the pen's sky after the last answer of an evening, or of a drill.
pub view Nightfall() {
  live score = journal.score(@evening)

  if game.drill is some(under_way) {
    if under_way.outcome() is some(outcome) {
      <p id="nightfall" class="drill" role="status">
        "{under_way.part.label} drill over: " <strong>{drill.outcome_text(outcome)}</strong>
      </p>
    }
  } else if @evening.size == rounds_per_evening and current.round.verdict() is not none {
    <p id="nightfall" role="status">
      if answers.history.best_evening() == @score { "Your best evening " } else { "Evening over " }
      <strong>{@score.with_commas()}</strong>
    </p>
  }
}
