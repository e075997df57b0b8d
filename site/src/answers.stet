// How an answer is kept. The journal is saved under one key, and each of its latest answers also
// has a copy, called a receipt, under a key of its own.
//
// A browser has no lock on its storage, so a window that hasn't yet heard of an answer can save a
// journal without it. It can't save over a receipt that it knows nothing of, so the answer is put
// back from there whenever the journal is shown or changed.
import json
import storage

import ./drill { Drill }
import ./journal { Entry, Journal }
import ./old_clues
import ./puzzle { Number }

const journal_key = "journal"
const receipt_prefix = "{journal_key}.answer/"

// Before the slot saves over text that it couldn't read, or that has fields that it doesn't know,
// it copies that text to one of these.
const unread_key = "{journal_key}.unread"
const replaced_key = "{journal_key}.replaced"

// No window can be this many answers behind, since it hears of a save within moments.
const receipts_kept = 5

live saved = storage.slot(journal_key, Journal())
live unread_copy = storage.slot(unread_key, Text(), from_text: any_text)

fn any_text(text: Str) -> Text? { Text(text) }

var receipts = read_receipts()

live other_tabs = storage.watch(receipt_prefix, on.outside_change: @receipts = read_receipts())

// The journal as the page shows it, which may be more complete than the one that's saved.
pub live history = restored(@saved.value, @receipts).with_clues(old_clues.found)

pub live is_unreadable = @saved.is_unreadable

pub live has_anything_to_erase = not @history.entries.is_empty()
  or not @history.last_drills.is_empty()
  or @saved.is_unreadable
  or @unread_copy.found is not none

fn restored(take saved: Journal, receipts: [Entry]) -> Journal {
  var whole = saved
  whole.restore(receipts)
  whole
}

// Older answers' clues are saved along with a pull, since a save of their own might land on top of
// an answer from another tab.
pub fn note_pull(number: Number) {
  found = old_clues.found
  save(it => {
    it = it.with_clues(found)
    it.note_pull(number)
  })
}

// Keeps an answer, which was given in this drill if there is one. Returns whether it counted.
pub fn record(entry: Entry, drill: Drill?, is_pulled_twice: Bool) -> Bool {
  has_counted = save(it => {
    if is_pulled_twice { it.note_two_pulls(entry.number) }
    it.record(entry, drill)
  })

  // A receipt puts its answer in the journal, so it has to wait for the journal to accept it.
  if has_counted { write_receipt(entry) }
  has_counted
}

// Changes the journal, once any answers that another window has saved over are back in it.
fn save<R: Owned>(change: pure fn(edit Journal) -> R) -> R {
  // These are read afresh, in case this tab hasn't been told of the latest.
  latest = read_receipts()
  outcome = @saved.change(it => {
    it.restore(latest)
    change(edit it)
  })

  trim_receipts(@saved.value.entries)
  outcome
}

// Erases every copy of the journal.
pub fn erase() {
  trim_receipts([])
  @saved.set(Journal())

  // Text that can't be read is still there if that save changed nothing, or if it failed.
  if @saved.is_unreadable { _ = Storage.set(:local, journal_key, none) }

  // The slot's copies go last, since that save may have made one.
  for key in [unread_key, replaced_key] { _ = Storage.set(:local, key, none) }
}

fn receipt_key(entry: Entry) -> Text { "{receipt_prefix}{entry.number}" }

fn receipt_keys() -> List<Text> {
  Storage.keys(:local).filter(key => key.starts_with(receipt_prefix))
}

fn read_receipts() -> List<Entry> {
  receipt_keys().filter_map(key => json.try_decode<Entry>(try Storage.get(:local, key)))
}

fn write_receipt(entry: Entry) {
  _ = Storage.set(:local, receipt_key(entry), json.encode(entry))
  @receipts = read_receipts()
}

// Erases every receipt but those for the last few of these answers.
fn trim_receipts(entries: [Entry]) {
  wanted = entries[max(entries.size - receipts_kept, 0)..].map(receipt_key)
  for key in receipt_keys() {
    if not wanted.has(key) { _ = Storage.set(:local, key, none) }
  }

  @receipts = read_receipts()
}
