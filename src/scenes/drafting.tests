// When routine and special bulletins are drafted.
import server/scenarios { HostProcess, Peers, wait }
import ../limits { Measure }
import ./office { Office, gust_and_fog_limits, slow_office }
import ./running { says, start_keeper, with_office }
import ./world { World }

with scenarios, Peers = World {}

// The time at which each draft was shown to the observer.
fn draft_times(program: HostProcess) -> List<Text> {
  program.stdout().lines().filter(line => line.contains("Z draft ")).map(line => "{line[11..19]}")
}

test "bulletins follow the schedule and the fog, with no observer" {
  with_office(slow_office, () => {
    program = start_keeper()
    program.close_input()
    expect says(program, 22s, "issued 1: METAR EGXX 010900Z AUTO 27012KT 9999 BKN025=")

    Peers.metres = 420
    expect says(program, 12s, "draft 2")
    expect says(program, 22s, "issued 2: SPECI EGXX 010900Z AUTO 27012KT 0400 BKN025=")

    Peers.metres = 5000
    expect not says(program, 60s, "draft 3")
    expect says(program, 35s, "issued 3: SPECI EGXX 010902Z AUTO 27012KT 5000 BKN025=")
    expect says(program, 3m, "09:05:00Z draft 4, open until 09:05:20: METAR EGXX 010905Z")

    program.signal(:term)
    expect program.wait_for_exit(1s) == 0
  })
}

test "routine bulletins are drafted at the minutes that the offset gives, and at no others" {
  with_office(Office { ..slow_office, routine_offset: 2m }, () => {
    program = start_keeper()
    wait(8m)
    expect draft_times(program) == ["09:00:00", "09:02:00", "09:07:00"]
    expect Peers.received.values()
      == ["0900", "0902", "0907"].map(time => "METAR EGXX 01{time}Z AUTO 27012KT 9999 BKN025=")
  })
}

test "after a long stop, one routine bulletin is drafted, with the time that it was observed" {
  with_office(slow_office, () => {
    first = start_keeper()
    expect says(first, 22s, "issued 1")
    first.signal(:kill)
    wait(17m)

    second = start_keeper()
    expect says(second, 22s, "issued 2: METAR EGXX 010917Z")
    expect not says(second, 1m, "draft 3")
  })
}

test "each kind of limit in the config gets a special when it's crossed, and when it has cleared" {
  (measure, near, past, worse, better) = each(
    (Measure.wind_knots, 24, 25, "27025KT 9999 BKN025", "0902Z AUTO 27024KT 9999 BKN025"),
    (Measure.gust_knots, 34, 35, "27024G35KT 9999 BKN025", "0902Z AUTO 27012KT 9999 BKN025"),
    (
      Measure.visibility_metres,
      1500,
      1499,
      "27012KT 1400 BKN025",
      "0901Z AUTO 27012KT 1500 BKN025",
    ),
    (Measure.ceiling_feet, 500, 499, "27012KT 9999 BKN004", "0901Z AUTO 27012KT 9999 BKN005"),
  )

  // The wind's window holds two readings.
  with_office(Office { ..slow_office, wind_window: 15s }, () => {
    program = start_keeper()
    expect says(program, 2s, "draft 1")
    Peers.set(measure, near)
    expect not says(program, 35s, "draft 2")

    Peers.set(measure, past)
    expect says(program, 12s, "draft 2")
    if measure is not :gust_knots { Peers.set(measure, near) }
    expect not says(program, 65s, "draft 3")
    expect says(program, 50s, "delivered bulletin 3")
    expect Peers.received.get((2, 0)) == "SPECI EGXX 010900Z AUTO {worse}="
    expect Peers.received.get((3, 0)) == "SPECI EGXX 01{better}="
  })
}

test "a gust limit counts a peak, however near it is to the mean" {
  // The first bulletin has just the first reading.
  (before, after, reported): (List<Int>, List<Int>, Str) = each(
    ([22, 23, 23, 36], [28, 28, 29, 39], "27022KT 27026G36KT"),
    ([31, 31, 31, 31], [29, 30, 30, 35], "27031KT 27031G35KT"),
    ([31, 31, 31, 31], [30, 30, 30, 34], "27031KT"),
  )

  with_office(Office { limits: gust_and_fog_limits, wind_window: 4s }, () => {
    Peers.knots = before
    _program = start_keeper()
    wait(7.5s)
    Peers.knots = after
    wait(20s)
    expect Peers.received.values().map(text => "{text.words().list()[4]}").join(" ") == reported
  })
}

test "after a restart, a draft goes out and changes are judged against it" {
  with_office(slow_office, () => {
    Peers.metres = 400
    first = start_keeper()
    expect says(first, 2s, "draft 1")
    first.signal(:kill)

    second = start_keeper()
    expect says(second, 22s, "issued 1: METAR EGXX 010900Z AUTO 27012KT 0400 BKN025=")
    expect not says(second, 1m, "draft 2")
  })
}
