// A copy of each of the latest answers, under a key of its own. A browser has no lock on its
// storage, so a window that hasn't yet heard of an answer can save a journal without it. It can't
// save over a receipt that it knows nothing of.
import json
import storage

import ./journal { Entry }

const prefix = "journal.answer/"

// No window can be this many answers behind, since it hears of a save within moments.
const answers_covered = 5

pub var all = read()

live other_tabs = storage.watch(prefix, on.outside_change: @all = read())

fn stored_keys() -> List<Text> { Storage.keys(:local).filter(key => key.starts_with(prefix)) }

fn key_of(entry: Entry) -> Text { "{prefix}{entry.number}" }

pub fn read() -> List<Entry> {
  stored_keys().filter_map(key => json.try_decode<Entry>(try Storage.get(:local, key)))
}

pub fn write(entry: Entry) {
  _ = Storage.set(:local, key_of(entry), json.encode(entry))
  @all = read()
}

// Erases every receipt but those for the last few of these answers.
pub fn keep_latest(entries: [Entry]) {
  wanted = entries[max(entries.size - answers_covered, 0)..].map(key_of)
  for key in stored_keys() {
    if not wanted.has(key) { _ = Storage.set(:local, key, none) }
  }

  @all = read()
}
