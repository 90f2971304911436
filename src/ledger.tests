import ./helpers { nine_o_clock, weather_of }

// A routine draft that's due at 09:02, and a special that's due at 09:03.
fn with_two_drafts() -> Ledger {
  var book = Ledger.new()
  _ = book.draft("EGXX", :routine, weather_of("9999"), nine_o_clock, nine_o_clock + 2m)
  _ = book.draft("EGXX", :special, weather_of("0400"), nine_o_clock + 1m, nine_o_clock + 3m)
  book
}

fn numbers(bulletins: [Bulletin]) -> List<Int> { bulletins.map(each => each.number) }

test "each draft goes out at its own time" {
  var book = with_two_drafts()
  expect book.issue_due(nine_o_clock + 119s).is_empty()
  expect numbers(book.issue_due(nine_o_clock + 2m)) == [1]
  expect numbers(book.issue_due(nine_o_clock + 3m)) == [2]
  expect book.baseline() == weather_of("0400")

  book.settle(book.issued[0])
  expect numbers(book.outbox) == [2]
}

test "a clock that's set back strands no draft" {
  var book = with_two_drafts()
  expect numbers(book.issue_due(nine_o_clock - 1h)) == [1, 2]
}

test "a bulletin is forgotten after a day, but still delivered" {
  var book = with_two_drafts()
  _ = book.issue_due(nine_o_clock + 3m)

  next_day = nine_o_clock + 24h + 1m
  _ = book.draft("EGXX", :routine, Weather {}, next_day, next_day)
  _ = book.issue_due(next_day)
  expect numbers(book.issued) == [2, 3] and numbers(book.outbox) == [1, 2, 3]
}
