import ./helpers { changes, nine_o_clock, weather_of }
import ./limits { Limit }

// An office whose only limits are on visibility. `drafted` has a line for each draft but the first.
type Office { duty: Desk, book: Ledger, now: Moment, drafted: List<Text> = [] }

// Returns the office at 09:05, after a routine bulletin with this visibility.
fn Office.new(visibility: Str) -> Office {
  thresholds = [1500, 800].map(value => Limit { measure: :visibility_metres, value })
  duty = Desk {
    station: "EGXX",
    routine: Schedule { period: 30m, offset: 0s },
    amend_time: 2m,
    lookout: Lookout.new(thresholds, 10m),
  }

  var office = Office { duty, book: Ledger.new(), now: nine_o_clock }
  office.see(visibility, 5m)
  office.drafted.clear()
  office
}

fn Office.see(edit self, visibility: Str, span: Duration) {
  for _ in 0..span / 10s {
    if @duty.advance(edit @book, weather_of(visibility), @now).drafted is some(draft) {
      @drafted.push("{(@now - nine_o_clock) / 1m} {draft.bulletin.kind.code} {visibility}")
    }

    @now += 10s
  }
}

test "each worsening is drafted at once, even while a draft waits, and only once" {
  var office = Office("9999")
  office.see("1000", 1m)
  office.see("0400", 1m)
  office.see("0200", 10m)
  expect office.drafted == ["5 SPECI 1000", "6 SPECI 0400"]
}

test "a relapse or a missing value starts an improvement's time again" {
  var office = Office("0400")
  office.see("9999", 9m)
  office.see(each("0400", "////"), 1m)
  office.see("9999", 14m)
  expect office.drafted == ["25 SPECI 9999"]
}

test "weather that hovers at a limit gets one special" {
  var office = Office("1000")
  for _ in 0..10 {
    office.see("0750", 1m)
    office.see("0800", 1m)
  }

  expect office.drafted == ["5 SPECI 0750"]
}

test "fog that returns while good news waits is drafted at once" {
  var office = Office("0400")
  office.see("9999", 11m)
  office.see("0400", 5m)
  expect office.drafted == ["15 SPECI 9999", "16 SPECI 0400"]
}

test "an improvement that a routine bulletin has told needs no special" {
  var office = Office("0400")
  office.see("0400", 20m)
  office.see("9999", 20m)
  expect office.drafted == ["30 METAR 9999"]
}

test "changes are judged against the bulletin as the observer amended it" {
  var office = Office("9999")
  office.see("1000", 1m)
  _ = office.book.amend(2, changes("2000"))
  office.see("1000", 5m)
  expect office.drafted == ["5 SPECI 1000", "7 SPECI 1000"]
}

test "a sensor that lags behind the observer doesn't announce that the fog has thinned" {
  var office = Office("9999")
  office.see("9999", 25m + 10s)
  _ = office.book.amend(2, changes("0200"))
  office.see("1400", 1m)
  office.see("0200", 5m)
  expect office.drafted == ["30 METAR 9999"]
}

test "a worsening past what the observer put in a draft is drafted at once" {
  var office = Office("9999")
  office.see("9999", 25m + 10s)
  _ = office.book.amend(2, changes("1000"))
  office.see("0400", 5m)
  expect office.drafted == ["30 METAR 9999", "30 SPECI 0400"]
}

test "after a correction for the worse, the sensors' better value has to last the whole time" {
  var office = Office("9999")
  office.see("9999", 10m)
  _ = office.book.correct(1, changes("0400"))
  office.see("9999", 12m)
  expect office.drafted == ["25 SPECI 9999"]
}
