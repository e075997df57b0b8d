// The one unanswered round that the browser keeps. It's apart from the journal, so that saving each
// stitch is quick, and damage to it can't harm an answer.
import json
import page

import ./bookmark { Bookmark }
import ./dare
import ./drill { Drill }
import ./round { Round }

pub const round_key = "round"

// The round that came back as the page opened, if any.
pub var returned: Bookmark? = if dare.linked_number() is none { kept() } else { none }

// The id of the last round that this tab pulled, or was given back.
var id = @returned?.id else Text()

// Whether this tab was the last to move its round on. Another may have the same round.
pub var has_lead = false

pub fn take_lead() { @has_lead = true }

pub fn give_up_lead() { @has_lead = false }

pub live came_back_stopped = @returned?.id == @id and @returned?.is_stopped == true

fn kept() -> Bookmark? {
  json.try_decode<Bookmark>(try Storage.get(:local, round_key))
}

// Where this tab's round has got to, in any tab that has it. Gives none once it has been dropped.
pub fn own() -> Bookmark? {
  bookmark = try kept()
  if bookmark.id == @id { bookmark } else { none }
}

// Keeps the round that has just been pulled, in place of any other.
pub fn begin(round: Round, drill: Drill?) {
  @id = page.uuid()

  // A drill's round drops the other too, but doesn't outlast its drill.
  save(if drill is none { Bookmark.of(round, @id) } else { none })
}

// Notes where the round has got to, or drops it once it's answered. One that has been dropped for
// another tab's stays dropped.
pub fn update(round: Round) {
  was = own() else return
  now = was.after(round)
  if now != was { save(now) }
}

fn save(bookmark: Bookmark?) {
  // Keeping a round never touches the answers.
  claim before Storage.set(_, key, _) { key == "round" }

  take_lead()
  if bookmark is some(latest) and Storage.set(:local, round_key, json.encode(latest)) { return }

  // If a save fails, what's there is out of date, and would give wool back.
  _ = Storage.set(:local, round_key, none)
}
