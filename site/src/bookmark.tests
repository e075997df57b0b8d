fn read(text: Str) -> Bookmark? { json.try_decode<Bookmark>(text) }

test "a round comes back from its saved text just as it was" (number: Number, pick: u16) {
  set_time_limit(120s)
  var round = Round(puzzle.deal(number))
  round.start()
  for stitches in [0, Int(pick) % 900, 900] {
    round.pull(stitches)
    var stopped = round
    stopped.stop()
    for left in [round, stopped] {
      bookmark = Bookmark.of(left, "a") else panic("it has been pulled")
      expect read(json.encode(bookmark))?.resume() == left
    }
  }
}

test "there's nothing to keep before the pull, or after the answer" {
  var round = Round(puzzle.deal(7))
  expect Bookmark.of(round, "a") is none
  round.start()
  _ = round.name(0)
  expect Bookmark.of(round, "a") is none
}

test "a saved round whose suit or stitch doesn't exist can't be read" {
  saved = `{"id":"a","number":10,"off":215,"is_stopped":true}`
  expect read(saved) == Bookmark { id: "a", number: 10, off: 215, is_stopped: true }
  (was, now) = each(("215", "-1"), ("215", "901"), ("10", "-1"), ("10", "1000000000"))
  expect read(saved.replace(was, now)) is none
}
