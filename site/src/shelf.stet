// The unanswered rounds, of which the last to be pulled comes back. They're apart from the journal,
// so that saving each stitch is quick, and damage to one can't harm an answer.
//
// A window hears of another's saves a little late. So each round has a key of its own, and saving a
// stitch never decides which round comes back.
import json
import page
import storage

import ./bookmark { Bookmark }
import ./dare
import ./drill { Drill }
import ./puzzle { Number }
import ./round { Round }

// Every key here begins with this. An older page kept its one round under just this word.
pub const round_key = "round"

// These hold the id of the last round to be pulled, and the same id once that round is answered.
const pulled_key = "round.pulled"
const answered_key = "round.answered"

// The round that came back as the page opened, if any.
pub var returned: Bookmark? = if dare.linked_number() is none { kept() } else { none }

// The id of the last round that this tab pulled, or was given back. A drill's round has none.
var id: Text? = @returned?.id

pub live came_back_stopped = @returned?.id == @id and @returned?.is_stopped == true

// The link's suit, while the round that would come back is that suit's only one.
pub var waiting: Number? = find_waiting()

live other_tabs = storage.watch(round_key, on.outside_change: @waiting = find_waiting())

fn read(key: Str) -> Bookmark? { json.try_decode<Bookmark>(try Storage.get(:local, key)) }

// Returns false if it couldn't be saved.
fn write(key: Str, value: Str?) -> ignorable Bool {
  // Keeping a round never touches the answers.
  proved require key.starts_with("round")
  claim before Storage.set(_, written, _) { written.starts_with("round") }

  if Storage.set(:local, key, value) { return true }

  // What's there is out of date, and would give wool back, or the wrong round.
  _ = Storage.set(:local, key, none)
  false
}

fn key_of(round_id: Str) -> Text {
  if read(round_key)?.id == round_id { round_key } else { "round/{round_id}" }
}

fn last_pulled() -> Text? { Storage.get(:local, pulled_key) else read(round_key)?.id }

fn kept() -> Bookmark? {
  last = try last_pulled()
  if Storage.get(:local, answered_key) == last { none } else { read(key_of(last)) }
}

fn round_keys() -> List<Text> {
  Storage.keys(:local).filter(key => key == round_key or key.starts_with("round/"))
}

// Whether there's an unanswered round of this suit, besides the one with this id.
fn has_another(number: Number, round_id: Str) -> Bool {
  round_keys()
    .any(key => read(key) is some(other) and other.number == number and other.id != round_id)
}

fn find_waiting() -> Number? {
  linked = try dare.linked_number()
  last = try kept()
  if last.number == linked and not has_another(linked, last.id) { linked } else { none }
}

// Whether another unanswered round has the same suit as this tab's.
pub fn has_double(round: Round) -> Bool { has_another(round.puzzle.number, @id else return false) }

// Where this tab's round has got to, in any tab that has it, even once it has been dropped.
pub fn own() -> Bookmark? { read(key_of(try @id)) }

// Keeps the round that has just been pulled, which drops any other.
pub fn begin(round: Round, drill: Drill?) {
  fresh = page.uuid()
  if not write(pulled_key, fresh) { write(round_key, none) }

  // A drill's round drops the other too, but doesn't outlast its drill.
  @id = if drill is none { fresh } else { none }
  update(round)
  @waiting = none
}

// Notes where an unanswered round has got to.
pub fn update(round: Round) {
  claim before Storage.set(_, key, _) { key != pulled_key and key != answered_key }

  round_id = @id else return
  was = own()
  now = was?.after(round) else Bookmark.of(round, round_id)
  if now != was and now is some(latest) { write(key_of(round_id), json.encode(latest)) }
}

// Lets go of the round that has just been answered.
pub fn finish() {
  claim before Storage.set(_, key, _) { key != pulled_key }

  round_id = @id else return
  is_last = last_pulled() == round_id
  write(key_of(round_id), none)

  // Another tab that has the round may save it again.
  if is_last { write(answered_key, round_id) }
}

// Erases the rounds that were dropped, which say what suits have been seen. One that's still being
// played is saved again as its thread moves.
pub fn forget_dropped() {
  claim before Storage.set(_, key, _) { key != pulled_key }

  spared = kept().map(bookmark => key_of(bookmark.id))
  for key in round_keys() {
    if spared != key { write(key, none) }
  }

  @waiting = find_waiting()
}
