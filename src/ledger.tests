import ./helpers { changes, nine_o_clock, weather_of }

// A routine draft that's due at 09:02, and a special that's due at 09:03.
fn with_two_drafts() -> Ledger {
  var book = Ledger.new()
  _ = book.draft("EGXX", :routine, weather_of("9999"), nine_o_clock, nine_o_clock + 2m)
  _ = book.draft("EGXX", :special, weather_of("0400"), nine_o_clock + 1m, nine_o_clock + 3m)
  book
}

fn numbers(bulletins: [Bulletin]) -> List<Int> { bulletins.map(each => each.number) }

test "each draft goes out at its own time" {
  var book = with_two_drafts()
  expect book.issue_due(nine_o_clock + 119s).is_empty()
  expect numbers(book.issue_due(nine_o_clock + 2m)) == [1]
  expect numbers(book.issue_due(nine_o_clock + 3m)) == [2]
  expect book.baseline() == weather_of("0400")

  book.settle(book.issued[0])
  expect numbers(book.outbox) == [2]
}

test "a clock that's set back strands no draft" {
  var book = with_two_drafts()
  expect numbers(book.issue_due(nine_o_clock - 1h)) == [1, 2]
}

test "a bulletin is forgotten after a day, but still delivered" {
  var book = with_two_drafts()
  _ = book.issue_due(nine_o_clock + 3m)

  next_day = nine_o_clock + 24h + 1m
  _ = book.draft("EGXX", :routine, Weather {}, next_day, next_day)
  _ = book.issue_due(next_day)
  expect numbers(book.issued) == [2, 3] and numbers(book.outbox) == [1, 2, 3]
}

test "an amended draft goes out as amended, at the same time" {
  var book = with_two_drafts()
  _ = book.amend(1, changes("BKN010"))
  expect book.issue_due(nine_o_clock + 2m)[0].text() == "METAR EGXX 010900Z /////KT 9999 BKN010="
}

test "a draft that's sent early takes the earlier ones with it" {
  var book = with_two_drafts()
  sent = book.send(2)
  expect sent.map(each => (each.number, each.is_reviewed)) == [(1, false), (2, true)]
}

test "each bulletin's corrections count from one" {
  var book = with_two_drafts()
  _ = book.send(2)
  _ = book.correct(1, changes("8000"))
  _ = book.correct(2, changes("0300"))
  _ = book.correct(1, changes("7000"))
  expect book.outbox.map(each => (each.number, each.correction))
    == [(1, 0), (2, 0), (1, 1), (2, 1), (1, 2)]

  // A correction to an older bulletin doesn't make it the last one.
  expect book.baseline() == weather_of("0300")
}

test "everything in a ledger survives being saved" {
  var book = with_two_drafts()
  book.settle(book.send(1)[0])
  _ = book.correct(1, changes("VRB15G28KT NCD"))
  _ = book.amend(2, changes("27015KT //// FEW003 BKN005"))
  fog = Limit { measure: :visibility_metres, value: 800 }
  for value in changes("00000KT 9999 NCD") {
    _ = book.holds.place(value, 5m, [fog], weather_of("0400"), nine_o_clock + 1us)
  }

  _ = book.draft("EGXX", :special, weather_of("9999"), nine_o_clock + 2m, nine_o_clock + 4m)
  expect json.decode_saved<Ledger>(json.encode(book)) == book
}

test "only drafts are amended, and only issued bulletins are corrected" {
  var book = with_two_drafts()
  _ = book.send(1)
  expect book.amend(1, changes("0800")) fails :already_issued
  expect book.send(1) fails :already_issued
  expect book.amend(3, changes("0800")) fails :unknown_bulletin
  expect book.correct(2, changes("0800")) fails :still_a_draft
  expect book.correct(3, changes("0800")) fails :unknown_bulletin
  expect book.correct(1, changes("9999")) fails :no_change
}
