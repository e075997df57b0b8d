// Where the shelf's rounds are in the browser's storage. Other files know a round only by its id.
//
// A window hears of another's saves a little late. So each round has a key of its own, and saving a
// stitch never decides which round comes back.
import json

import ./bookmark { Bookmark }

// Every key here begins with this.
pub const prefix = "round"

// These hold the id of the last round to be pulled, and the same id once that round is answered.
pub const pulled_key = "round.pulled"
pub const answered_key = "round.answered"

pub fn read(id: Str) -> Bookmark? { read_key(key_of(id)) }

pub fn save(id: Str, bookmark: Bookmark) { write_key(key_of(id), json.encode(bookmark)) }

pub fn erase(id: Str) { write_key(key_of(id), none) }

pub fn erase_all_but(id: Str?) {
  spared = id.map(key_of)
  for key in round_keys() {
    if spared != key { write_key(key, none) }
  }
}

pub fn has_any(is_wanted: fn(Bookmark) -> Bool) -> Bool {
  round_keys().any(key => read_key(key) is some(bookmark) and is_wanted(bookmark))
}

pub fn last_answered() -> Text? { Storage.get(:local, answered_key) }

pub fn set_last_answered(id: Str) { write_key(answered_key, id) }

fn read_key(key: Str) -> Bookmark? { json.try_decode<Bookmark>(try Storage.get(:local, key)) }

// Returns false if it couldn't be saved.
fn write_key(key: Str, value: Str?) -> ignorable Bool {
  // Keeping a round never touches the answers.
  proved require key.starts_with("round")
  claim before Storage.set(_, written, _) { written.starts_with("round") }

  if Storage.set(:local, key, value) { return true }

  // What's there is out of date, and would give wool back, or the wrong round.
  _ = Storage.set(:local, key, none)
  false
}

// An older page kept its one round under this key, and noted no last pull. That round stays where
// it is, since a tab with that page may still be playing it. Only the functions below know of it.
const older_page_key = "round"

fn older_page_id() -> Text? { read_key(older_page_key)?.id }

fn key_of(id: Str) -> Text {
  if older_page_id() == id { older_page_key } else { "round/{id}" }
}

fn round_keys() -> List<Text> {
  Storage.keys(:local).filter(key => key == older_page_key or key.starts_with("round/"))
}

pub fn last_pulled() -> Text? { Storage.get(:local, pulled_key) else older_page_id() }

pub fn set_last_pulled(id: Str) {
  // If this fails, no pull is noted, and the older page's round would pass for the last one.
  if not write_key(pulled_key, id) { write_key(older_page_key, none) }
}
