// What "Forget my answers" asks, and what it erases.
import widgets/dialog

import ./answers
import ./damage
import ./shelf

pub action ask() {
  skip if running

  detail = "Your scores, your map and your drills’ results will be erased."
  if await dialog.confirm(
    "Forget your answers?",
    detail: detail,
    accept: "Forget",
    is_destructive: true,
  ) {
    shelf.forget_dropped()
    answers.erase()
    damage.end_notice_for_returned_round()
  }
}
