// Values that the observer holds in place of the sensors'.
import server/scenarios { HostProcess, Peers, read_file, wait }
import ./office { Office }
import ./running {
  answers, lines_since, reminders_since, says, start_and_settle, start_keeper, with_office,
}
import ./world { World, set_quiet_day, set_visibility }

with scenarios, Peers = World {}

// Returns once a hold has put 9999 in place of the dirty main sensor's 50 m, and that sensor is
// out.
fn hold_and_take_out() -> HostProcess {
  set_quiet_day(50)
  program = start_and_settle()
  expect answers(program, "hold 2h 9999\nout visibility 1", "out of service")
  expect says(program, 6s, "delivered bulletin 2")
  expect Peers.received.get((2, 0)) == "SPECI EGXX 010900Z 27008KT 9999 SCT025="
  program
}

test "held fog goes out at once, and lifts on time, even across a kill or a power cut" {
  mishap = each("none", "kill", "power cut")
  with_office(Office {}, () => {
    set_quiet_day(20_000)
    first = start_and_settle()
    expect answers(first, "hold 10s 0300", "visibility is held at 0300 until 09:00:11\n")
    expect first.stdout().contains("09:00:01Z draft 2")
    wait(4s)
    if mishap == "kill" { first.signal(:kill) }
    if mishap == "power cut" { scenarios.power_loss() }
    program = if mishap == "none" { first } else { start_keeper() }

    expect says(program, 12s, "delivered bulletin 3")
    expect reminders_since(program, 0) == ["visibility is held at 0300 until 09:00:11"]
    expect program.stdout().contains("09:00:11Z visibility is no longer held: its time is up\n")
    expect program.stdout().contains("09:00:14Z draft 3")
    expect Peers.received.values()[1..]
      == ["SPECI EGXX 010900Z 27008KT 0300 SCT025=", "SPECI EGXX 010900Z AUTO 27008KT 9999 SCT025="]
  })
}

test "sending a held special takes the waiting routine with it, and a hold is released only once" {
  with_office(Office { amend_time: 10s }, () => {
    set_quiet_day(20_000)
    program = start_keeper()
    expect says(program, 2s, "draft 1")
    expect answers(program, "hold 10m 0300 BKN002", "draft 2")
    expect answers(program, "send 2", "delivered bulletin 2")
    expect Peers.received.keys() == [(1, 0), (2, 0)]
    expect Peers.received.values()
      == ["METAR EGXX 010900Z AUTO 27008KT 9999 SCT025=", "SPECI EGXX 010900Z 27008KT 0300 BKN002="]

    expect answers(program, "release cloud", "Z cloud is no longer held: released\n")
    expect answers(program, "release cloud", "Z refused: that element isn't held\n")
  })
}

test "routine drafts have what's held, even with no sensor in service, and come with reminders" {
  out: List<Text> = [1, 2].map(number => "visibility sensor {number} is out of service")
  visibility: Text = "visibility is held at 5000 until 09:05:11"
  cloud: Text = "cloud is held at BKN008 until 09:05:11"
  turns: List<(Str, Str, List<Text>)> = [
    ("out visibility 1\nout visibility 2", "AUTO 27008KT //// SCT025", out),
    ("hold 5m 5000 BKN008", "27008KT 5000 BKN008", out + [visibility, cloud]),
    ("release cloud", "27008KT 5000 SCT025", out + [visibility]),
    ("release visibility", "AUTO 27008KT //// SCT025", out),
  ]

  with_office(Office { routine_every: 10s }, () => {
    set_quiet_day(20_000)
    program = start_and_settle()
    for index, (commands, groups, reminders) in turns {
      program.type_text("{commands}\n")
      wait(1s)
      seen = program.stdout().size
      expect says(program, 12s, "issued {index + 2}: METAR EGXX 010900Z {groups}=")
      expect reminders_since(program, seen) == reminders
    }

    expect not program.stdout().contains("SPECI")
  })
}

test "a command about a sensor or a hold that's refused changes nothing" {
  with_office(Office {}, () => {
    set_quiet_day(20_000)
    program = start_and_settle()
    saved = read_file("data/ledger.json")
    for command in [
      "hold 0s 0300",
      "hold 121m 0300",
      "hold 10 0300",
      "hold 10m",
      "hold 10m ////",
      "hold 10m 0300 fog",
      "out visibility 0",
      "out visibility 3",
      "out rain 1",
      "in visibility 1",
      "release wind",
      "hold 10m 0300 //////",
      "hold 9223372036854775807h 0300",
      "hold 99999999999999999999s 0300",
      "in wind -9223372036854775808",
    ] {
      seen = program.stdout().size
      expect answers(program, command, "Z refused: ") and lines_since(program, seen).size == 1
    }

    expect read_file("data/ledger.json") == saved
    expect answers(program, "HOLD 2H 0300", "visibility is held at 0300 until 11:00:0")
    expect answers(program, "status", "visibility is held at 0300 until 11:00:0")
  })
}

test "a hold whose time ran out while the keeper was stopped isn't drafted or repeated" {
  with_office(Office {}, () => {
    set_quiet_day(20_000)
    first = start_and_settle()
    expect answers(first, "hold 20m 5000", "is held at")
    first.signal(:kill)
    wait(40m)
    second = start_keeper()
    expect says(second, 1s, "METAR EGXX 010940Z AUTO 27008KT 9999 SCT025=")
    expect second.stdout().contains("its time is up") and reminders_since(second, 0).is_empty()
  })
}

test "a clock that's set back ends a hold, and doesn't silence a sensor that came back" {
  with_office(Office {}, () => {
    set_quiet_day(20_000)
    program = start_and_settle()
    expect answers(program, "out visibility 1\nin visibility 1\nhold 1h 5000", "is held at")
    scenarios.move_clock(-3s)
    expect says(program, 2s, "visibility is no longer held: its time is up")
    wait(5s)
    Peers.metres = 400
    expect says(program, 3s, "AUTO 27008KT 0400 SCT025=")
  })
}

test "a hold overrules what the sensors were crossing, and ends when they show worse" {
  has_cleared = each(false, true)
  with_office(Office {}, () => {
    set_quiet_day(1200)
    first = start_and_settle()
    expect answers(first, "hold 5m 9999", "09:00:01Z visibility is held at 9999")
    expect says(first, 3s, "09:00:04Z draft 2")
    expect says(first, 2s, "issued 2: SPECI EGXX 010900Z 27008KT 9999 SCT025=")
    for metres in [1000, -1, 1000] {
      set_visibility(metres)
      wait(5s)
    }

    first.signal(:kill)
    second = start_keeper()
    if has_cleared { set_visibility(20_000) }
    wait(3s)
    for program in [first, second] {
      expect not program.stdout().contains("no longer held")
        and not program.stdout().contains("draft 3")
    }

    set_visibility(if has_cleared { 1200 } else { 400 })
    expect says(second, 2s, "visibility is no longer held: the sensors show worse")
    expect second.stdout()
      .ends_with("AUTO 27008KT {if has_cleared { "1200" } else { "0400" }} SCT025=\n")
  })
}

test "a hold for the only sensor ends if that comes back in fog or still dirty, even after a restart" {
  (metres, reported): (Int, Str?) = each((100, "0100"), (50, "0050"), (20_000, none))
  is_restarted = each(false, true)
  with_office(Office { visibility_sites: ["main"] }, () => {
    first = hold_and_take_out()
    if metres != 50 { Peers.metres = 20_000 }
    wait(3s)
    Peers.metres = metres
    if is_restarted { first.signal(:kill) }
    program = if is_restarted { start_keeper() } else { first }
    wait(3s)
    expect answers(program, "in visibility 1", "back in service")
    expect says(program, 3s, "no longer held: the sensors show worse") == (reported is not none)
    wait(3s)
    expect Peers.received.get((3, 0))
      == reported.map(value => "SPECI EGXX 010900Z AUTO 27008KT {value} SCT025=")
  })
}

test "a hold goes on overruling a backup that takes over" {
  with_office(Office {}, () => {
    program = hold_and_take_out()
    expect program.stdout().contains("visibility comes from sensor 2")
    expect not says(program, 10s, "no longer held") and Peers.received.size == 2
  })
}
