import json
import ./groups
import ./helpers { changes, nine_o_clock, weather_of }
import ./limits { Limit }

// An office whose only limits are on visibility. `drafted` has a line for each draft but the first.
type Office {
  duty: Desk,
  book: Ledger,
  now: Moment,
  drafted: List<Text> = [],
  withdrawn: List<Int> = [],
}

// Returns the office at 09:05, after a routine bulletin with this visibility.
fn Office.new(visibility: Str) -> Office {
  thresholds = [1500, 800].map(value => Limit { measure: :visibility_metres, value })
  duty = Desk {
    station: "EGXX",
    routine: Schedule { period: 30m, offset: 0s },
    amend_time: 2m,
    longest_hold: 2h,
    most_cloud_layers: 3,
    lookout: Lookout.new(thresholds, 10m),
  }

  var office = Office { duty, book: Ledger.new(), now: nine_o_clock }
  office.see(visibility, 5m)
  office.drafted.clear()
  office
}

fn Office.see(edit self, visibility: Str, span: Duration) {
  for _ in 0..span / 10s {
    progress = @duty.observe(edit @book, weather_of(visibility), @now).1
    @withdrawn.extend(progress.withdrawn.map(draft => draft.bulletin.number))
    if progress.drafted is some(draft) {
      @drafted.push("{(@now - nine_o_clock) / 1m} {draft.bulletin.kind.code} {visibility}")
    }

    @now += 10s
  }
}

test "each worsening is drafted at once, even while a draft waits, and only once" {
  var office = Office("9999")
  office.see("1000", 1m)
  office.see("0400", 1m)
  office.see("0200", 10m)
  expect office.drafted == ["5 SPECI 1000", "6 SPECI 0400"]
}

test "a relapse or a missing value starts an improvement's time again" {
  var office = Office("0400")
  office.see("9999", 9m)
  office.see(each("0400", "////"), 1m)
  office.see("9999", 14m)
  expect office.drafted == ["25 SPECI 9999"]
}

test "weather that hovers at a limit gets one special" {
  var office = Office("1000")
  for _ in 0..10 {
    office.see("0750", 1m)
    office.see("0800", 1m)
  }

  expect office.drafted == ["5 SPECI 0750"]
}

test "fog that returns while good news waits withdraws it" {
  var office = Office("0400")
  office.see("9999", 11m)
  office.see("0400", 5m)
  expect office.drafted == ["15 SPECI 9999"] and office.withdrawn == [2]
  expect office.book.outbox.map(sent => sent.number) == [1]
}

test "a relapse past one limit withdraws the news of both, even as its time runs out" {
  var office = Office("0400")
  office.see("9999", 12m)
  office.see("1000", 12m)
  expect office.drafted == ["15 SPECI 9999", "27 SPECI 1000"] and office.withdrawn == [2]
}

test "a relapse to worse than the last bulletin is drafted in place of the good news" {
  var office = Office("1000")
  office.see("9999", 11m)
  office.see("0400", 10s)
  expect office.drafted == ["15 SPECI 9999", "16 SPECI 0400"] and office.withdrawn == [2]
}

test "a missing value withdraws nothing" {
  var office = Office("0400")
  office.see("9999", 11m)
  office.see("////", 5m)
  expect office.book.outbox.map(sent => sent.number) == [1, 2]
}

test "a routine draft is never withdrawn, even if it took the place of good news" {
  var office = Office("0400")
  office.see("0400", 15m)
  office.see("9999", 11m)
  office.see("0400", 5m)
  expect office.drafted == ["30 METAR 9999", "31 SPECI 0400"] and office.withdrawn.is_empty()
}

test "an improvement that a routine bulletin has told needs no special" {
  var office = Office("0400")
  office.see("0400", 20m)
  office.see("9999", 20m)
  expect office.drafted == ["30 METAR 9999"]
}

test "changes are judged against the bulletin as the observer amended it" {
  var office = Office("9999")
  office.see("1000", 1m)
  _ = office.book.amend(2, changes("2000"))
  office.see("1000", 5m)
  expect office.drafted == ["5 SPECI 1000", "7 SPECI 1000"]
}

test "a sensor that lags behind the observer doesn't announce that the fog has thinned" {
  var office = Office("9999")
  office.see("9999", 25m + 10s)
  _ = office.book.amend(2, changes("0200"))
  office.see("1400", 1m)
  office.see("0200", 5m)
  expect office.drafted == ["30 METAR 9999"]
}

test "a worsening past what the observer put in a draft is drafted at once" {
  var office = Office("9999")
  office.see("9999", 25m + 10s)
  _ = office.book.amend(2, changes("1000"))
  office.see("0400", 5m)
  expect office.drafted == ["30 METAR 9999", "30 SPECI 0400"]
}

test "after a correction for the worse, the sensors' better value has to last the whole time" {
  var office = Office("9999")
  office.see("9999", 10m)
  _ = office.book.correct(1, changes("0400"))
  office.see("9999", 12m)
  expect office.drafted == ["25 SPECI 9999"]
}

fn Office.hold(edit self, span: Duration, held: Str, measured: Str) {
  _ = @duty.hold(edit @book, changes(held), span, weather_of(measured), @now)
}

fn Office.texts(self) -> List<Text> { @book.outbox[1..].map(sent => sent.text()) }

test "held fog is drafted at once, and the sensors' clear air is timed from the hold's end" {
  var office = Office("9999")
  office.hold(5m, "0300", "9999")
  office.see("9999", 20m)
  expect office.texts()
    == ["SPECI EGXX 010905Z /////KT 0300 //////=", "SPECI EGXX 010920Z AUTO /////KT 9999 //////="]
}

test "held good news has to last, and is withdrawn if the hold ends while it waits" {
  var office = Office("0400")
  office.hold(11m, "9999", "0400")
  office.see("0400", 20m)
  expect office.drafted == ["15 SPECI 0400"] and office.withdrawn == [2]
  expect office.texts().is_empty()
}

test "held fog withdraws the sensors' good news, and changes no other draft" {
  var office = Office("1000")
  office.see("9999", 11m)
  office.hold(1h, "0300", "9999")
  office.see("9999", 1m)
  office.hold(1h, "0200", "9999")
  office.see("9999", 5m)
  expect office.withdrawn == [2] and office.texts() == ["SPECI EGXX 010916Z /////KT 0300 //////="]
}

test "a hold that's refused holds nothing" {
  var office = Office("9999")
  expect office.hold(each(0s, 2h + 1s), "0300", "9999") fails :bad_span
  expect office.hold(1m, each("0300 //////", "/////KT 0300", "////"), "9999") fails :missing_value
  expect office.book.holds.all.is_empty()
}

const fog_and_cloud = [
  Limit { measure: :visibility_metres, value: 800 },
  Limit { measure: :ceiling_feet, value: 500 },
]

// With looks 10 s apart, an improvement has lasted at its second, and a draft waits for four.
fn quick_desk() -> Desk {
  Desk {
    station: "EGXX",
    routine: Schedule { period: 2m, offset: 0s },
    amend_time: 40s,
    longest_hold: 2h,
    most_cloud_layers: 3,
    lookout: Lookout.new(fog_and_cloud, 10s),
  }
}

table Turn      | groups: Str {
  fog           | "0400"
  clear_air     | "9999"
  no_visibility | "////"
  low_cloud     | "BKN002"
  clear_sky     | "NCD"
  all_clear     | "9999 NCD"
}

type Step = see(Turn) | see_twice(Turn) | amend_newest(Turn) | correct_last(Turn) | restart

// `good_news` has the limits that each unamended special was drafted for, if it had no other
// reason. `timed` has those whose improvement began before this look.
type Shift {
  duty: Desk,
  book: Ledger,
  seen: Weather,
  now: Moment = nine_o_clock,
  good_news: Map<Int, List<Limit>> = Map(),
  timed: List<Limit> = [],
}

fn Shift.drafted_for(self, draft: Draft) -> List<Limit> {
  @good_news.get(draft.bulletin.number) else []
}

fn Shift.expected_withdrawals(self) -> List<Draft> {
  relapsed = @book.drafts.filter(draft => @drafted_for(draft).any(limit => limit.is_crossed(@seen)))
  var told: List<Weather> = [@seen, @book.issued.last()?.weather else Weather {}]
  for draft in @book.drafts {
    if not relapsed.has(draft) { told.extend([draft.as_drafted, draft.bulletin.weather]) }
  }

  untold = fog_and_cloud.filter(limit => not told.any(weather => limit.is_crossed(weather)))
  relapsed.filter(draft => not untold.any(limit => limit.is_crossed(draft.as_drafted)))
}

fn Shift.check_a_look(edit self) {
  waiting = copy @book.drafts
  expected = @expected_withdrawals()
  progress = @duty.advance(edit @book, @seen, @now)
  @now += 10s
  expect waiting.filter(
    draft => not @book.drafts.has(draft) and not @book.outbox.has(draft.bulletin)
  ) == expected

  newest = @book.drafts.last_where(draft => draft != progress.drafted)
  reported = newest?.bulletin.weather else @book.issued.last()?.weather else Weather {}
  is_worse = fog_and_cloud.any(limit => {
    limit.is_crossed(@seen)
      and not limit.is_crossed(reported)
      and not limit.is_crossed(newest?.as_drafted else Weather {})
  })

  better = fog_and_cloud.filter(limit => limit.is_crossed(reported) and limit.is_clear(@seen))
  afresh = expected.flat_map(draft => @drafted_for(draft))
  lasted = better.filter(limit => @timed.has(limit) and not afresh.has(limit))
  @timed = better
  if progress.drafted?.bulletin.kind == :routine { return }

  expect (progress.drafted is not none) == (is_worse or not lasted.is_empty())
  if progress.drafted is some(draft) and not is_worse { @good_news[draft.bulletin.number] = lasted }
}

test "whatever the weather and the observer do, just the good news that has relapsed is withdrawn" (
  steps: List<Step>,
) {
  var shift = Shift { duty: quick_desk(), book: Ledger.new(), seen: weather_of("0400 BKN002") }
  shift.check_a_look()
  for step in steps {
    match step {
      :see(turn) | :see_twice(turn) => shift.seen = groups.apply(changes(turn.groups), shift.seen)
      :amend_newest(turn) => {
        number = shift.book.drafts.last()?.bulletin.number else continue
        _ = shift.book.amend(number, changes(turn.groups))
        _ = shift.good_news.swap_remove(number)
      }
      :correct_last(turn) => {
        number = shift.book.issued.last()?.number else continue
        _ = shift.book.correct(number, changes(turn.groups)) catch :no_change {}
      }
      :restart => {
        shift.book = json.decode_saved<Ledger>(json.encode(shift.book))
        shift.duty = quick_desk()
        shift.timed.clear()
      }
    }

    shift.check_a_look()
    if step is :see_twice(_) { shift.check_a_look() }
  }
}

fn Shift.see(edit self, looks: [Str]) {
  for line in looks {
    @seen = weather_of(line)
    @check_a_look()
  }
}

fn Shift.issued(self) -> List<Text> {
  @book.outbox.map(sent => "{sent.number}{groups.encode(sent.weather).trim_prefix("/////KT")}")
}

test "good news that was drafted along with a worsening goes out" {
  var shift = Shift { duty: quick_desk(), book: Ledger.new(), seen: Weather {} }
  shift.see(["0400 NCD", "9999 NCD", "9999 BKN002"])
  shift.see(["0400 BKN002"; 5])
  expect shift.issued() == ["1 0400 NCD", "2 9999 BKN002", "3 0400 BKN002"]
}

test "an overruled worsening isn't lost with the good news that carried it" {
  (relapse, issued): (Str, List<Text>) = each(
    ("0400 BKN002", ["1 0400 NCD", "3 0400 BKN002"]),
    ("0400 NCD", ["1 0400 NCD", "2 9999 BKN002", "3 0400 NCD"]),
  )

  var shift = Shift { duty: quick_desk(), book: Ledger.new(), seen: Weather {} }
  shift.see(["0400 BKN002"])
  _ = shift.book.amend(1, changes("NCD"))
  shift.see(["9999 BKN002"; 4])
  shift.see([relapse; 5])
  expect shift.issued() == issued
}
