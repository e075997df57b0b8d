// What all the answers so far say about the player.
import fields
import extra/data_table
import widgets/tabs

import ./anatomy { Part }
import ./answers
import ./blind_spots
import ./body_map { BodyMap, Reading }
import ./current
import ./drill { Outcome }
import ./forgetting
import ./game
import ./habits { Lens, Tally }
import ./journal { Entry }

type Tab = habits(Lens) | blind_spots

pub view Notebook(entries: [Entry]) {
  var tab = Tab.habits(:showing)
  live reading = match @tab {
    :habits(lens) => Reading.of_right_answers(entries, lens)
    :blind_spots => Reading.of_overlooking(entries)
  }

  <section class="panel padded" aria-labelledby="notebook-title">
    <h2 id="notebook-title">"The scraps you rely on"</h2>
    <p id="reliance" class="muted">{habits.reliance(entries)}</p>
    <div class="spread">
      <BodyMap reading={@reading}/>
      <div>
        <tabs.Tabs
          id="lens"
          aria-label="Rounds to count"
          items={Lens.all.map(lens => Tab.habits(lens)) + [Tab.blind_spots]}
          selected={@tab}
          on.select={@tab = value}
        >
          view label(choice) {
            if choice is :habits(lens) { {lens.label} } else { "Blind spots" }
          }
        </tabs.Tabs>
        <tabs.Panel id="lens">
          if @tab is :habits(lens) {
            <p class="note">
              "Your answers {lens.meaning}. A right one is lucky if another suspect still matched."
            </p>
            <PartTable entries={entries} lens={lens}/>
          } else {
            <p id="blind-spot">{blind_spots.summary(entries)}</p>
            <BlindSpotTable entries={entries}/>
            <p class="note">
              "You overlook a part by naming a suspect that it had cleared. Its delay is how many "
              "stitches you typically wait once it has settled a suit."
            </p>
          }
        </tabs.Panel>
      </div>
    </div>
    if answers.has_anything_to_erase {
      <footer>
        if habits.usual_lag(entries) is some(lag) { <Totals tally={Tally.of(entries)} lag={lag}/> }
        <button class="ghost small" on.click={forgetting.ask()}>"Forget my answers"</button>
      </footer>
    }
  </section>
}

data Row { part: Text, sure: Int, lucky: Int, wrong: Int, right: Int? }
Row is fields.Fields

fn Row.of(part: Part, tally: Tally) -> Row {
  Tally { sure, lucky, wrong } = tally
  Row { part: part.label, sure, lucky, wrong, right: tally.percent_right() }
}

view PartTable(entries: [Entry], lens: Lens) {
  live rows = Part.all.map(part => Row.of(part, Tally.of_part(entries, part, lens)))
  live columns = [
    data_table.column("part", "Part"),
    data_table.column("sure", "Sure", numeric: true),
    data_table.column("lucky", "Lucky", numeric: true),
    data_table.column("wrong", "Wrong", numeric: true),
    data_table.column("right", "Right", numeric: true),
  ]
  live table = data_table.table(@rows, row => row.part, @columns)

  <data_table.Table table={@table} label="Answers by part of the body" cards={false}>
    view cell(row, field) {
      if field != "right" {
        "{@table.cell_text(row, field)}"
      } else if row.right is some(percent) {
        "{percent}%"
      } else {
        "–"
      }
    }
  </data_table.Table>
}

data BlindSpotRow { part: Part, label: Text, overlooked: Int, delay: Int?, last_drill: Outcome? }
BlindSpotRow is fields.Fields

view BlindSpotTable(entries: [Entry]) {
  live rows = Part.all.map(part => BlindSpotRow {
    part,
    label: part.label,
    overlooked: blind_spots.times_overlooked(entries, part),
    delay: blind_spots.delay(entries, part),
    last_drill: answers.history.last_drills.get(part),
  })

  // The rows keep their order, which breaks ties, and a phone has no room for the sorting arrows.
  live columns = [
    data_table.column("label", "Part", sortable: false),
    data_table.column("overlooked", "Overlooked", sortable: false, numeric: true),
    data_table.column("delay", "Delay", sortable: false, numeric: true),
    data_table.column("last_drill", "Last drill", sortable: false, numeric: true),
    data_table.actions_column("Drill", width: 48),
  ]
  live table = data_table.table(@rows, row => row.label, @columns)

  <data_table.Table table={@table} label="Blind spots by part of the body" cards={false}>
    view cell(row, field) {
      match field {
        "actions" => <DrillButton part={row.part}/>
        "delay" if row.delay is none => "–"
        "last_drill" => if row.last_drill is some(outcome) {
          {drill.outcome_text(outcome)}
        } else {
          "–"
        }
        else => "{@table.cell_text(row, field)}"
      }
    }
  </data_table.Table>
}

view DrillButton(part: Part) {
  <button
    class="small"
    aria-label="Drill the {part.name}"
    disabled={not current.round.can_deal()}
    on.click={game.start_drill(part)}
  >
    "Drill"
  </button>
}

view Totals(tally: Tally, lag: Int) {
  gap = lag.abs().with_noun("stitch", "stitches")

  <p id="totals">
    "In all: {tally.sure} sure, {tally.lucky} lucky and {tally.wrong} wrong. You typically stop "
    if lag < 0 { "{gap} before" } else if lag > 0 { "{gap} after" } else { "just as" }
    " the evidence becomes decisive."
  </p>
}
