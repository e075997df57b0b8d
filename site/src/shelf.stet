// The unanswered rounds, of which the last to be pulled comes back. They're apart from the journal,
// so that saving each stitch is quick, and damage to one can't harm an answer.
import page
import storage

import ./bookmark { Bookmark }
import ./dare
import ./drill { Drill }
import ./puzzle { Number }
import ./round { Round }
import ./round_store { answered_key, pulled_key }

// The round that came back as the page opened, if any.
pub var round_at_opening: Bookmark? = if dare.linked_number() is none {
  round_to_come_back()
} else {
  none
}

// The id of the last round that this tab pulled, or was given back. A drill's round has none.
var id_in_this_tab: Text? = @round_at_opening?.id

pub live came_back_stopped =
  @round_at_opening?.id == @id_in_this_tab and @round_at_opening?.is_stopped == true

// The link's suit, while the round that would come back is that suit's only one.
pub var linked_suit_with_round: Number? = find_linked_suit_with_round()

live other_tabs = storage.watch(round_store.prefix, on.outside_change: check_link())

fn check_link() { @linked_suit_with_round = find_linked_suit_with_round() }

fn find_linked_suit_with_round() -> Number? {
  linked = try dare.linked_number()
  last = try round_to_come_back()
  if last.number == linked and not has_round_besides(last.id, linked) { linked } else { none }
}

// The last round to be pulled in any tab, unless it has been answered.
fn round_to_come_back() -> Bookmark? {
  last = try round_store.last_pulled()
  if round_store.last_answered() == last { none } else { round_store.read(last) }
}

// Where this tab's round has got to, in any tab that has it, even once it has been dropped.
pub fn round_in_this_tab() -> Bookmark? { round_store.read(try @id_in_this_tab) }

// Whether another unanswered round has the same suit as this tab's.
pub fn has_second_round(round: Round) -> Bool {
  has_round_besides(@id_in_this_tab else return false, round.puzzle.number)
}

fn has_round_besides(id: Str, number: Number) -> Bool {
  round_store.has_any(other => other.number == number and other.id != id)
}

// Keeps the round that has just been pulled, which drops any other.
pub fn begin(round: Round, drill: Drill?) {
  id = page.uuid()
  round_store.set_last_pulled(id)

  // A drill's round drops the other too, but doesn't outlast its drill.
  @id_in_this_tab = if drill is none { id } else { none }
  update(round)
  @linked_suit_with_round = none
}

// Notes where an unanswered round has got to.
pub fn update(round: Round) {
  claim before Storage.set(_, key, _) { key != pulled_key and key != answered_key }

  id = @id_in_this_tab else return
  was = round_store.read(id)
  now = was?.after(round) else Bookmark.of(round, id)
  if now != was and now is some(latest) { round_store.save(id, latest) }
}

// Lets go of the round that has just been answered.
pub fn finish() {
  claim before Storage.set(_, key, _) { key != pulled_key }

  id = @id_in_this_tab else return
  is_last = round_store.last_pulled() == id
  round_store.erase(id)

  // Another tab that has the round may save it again.
  if is_last { round_store.set_last_answered(id) }
}

// Erases the rounds that were dropped, which say what suits have been seen. One that's still being
// played is saved again as its thread moves.
pub fn forget_dropped() {
  claim before Storage.set(_, key, _) { key != pulled_key }

  round_store.erase_all_but(round_to_come_back()?.id)
  check_link()
}
