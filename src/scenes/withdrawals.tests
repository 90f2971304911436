// Good news that relapses while its special waits.
import server/scenarios { HostProcess, Peers, wait, write_file }
import ./office { Office, gust_and_fog_limits }
import ./running { answers, says, start_and_settle, start_keeper, with_office }
import ./world { World, set_quiet_day }

with scenarios, Peers = World {}

const patient_office = Office { limits: gust_and_fog_limits, amend_time: 10s }

// Returns as SPECI 2 is drafted with 9999, after METAR 1 with 0400.
fn start_with_good_news() -> HostProcess {
  Peers.metres = 400
  program = start_keeper()
  expect says(program, 12s, "issued 1: METAR EGXX 010900Z AUTO 27012KT 0400 BKN025=")
  Peers.metres = 20_000
  expect says(program, 6s, "draft 2")
  expect program.stdout().ends_with("SPECI EGXX 010900Z AUTO 27012KT 9999 BKN025=\n")
  program
}

test "good news is withdrawn if the fog comes back while it waits" {
  with_office(patient_office, () => {
    program = start_with_good_news()
    Peers.withdrawn = 2
    wait(5s)
    Peers.metres = 400
    expect says(program, 3s, "Z withdrawn 2: the improvement didn't hold\n")
    for command in ["send 2", "amend 2 8000", "correct 2 8000"] {
      expect answers(program, command, "refused")
    }

    expect not says(program, 10s, "draft 3")
    Peers.metres = 20_000
    expect not says(program, 3s, "draft 3")
    expect says(program, 3s, "draft 3")
    expect says(program, 12s, "delivered bulletin 3")
    expect Peers.received.keys() == [(1, 0), (3, 0)]
    expect Peers.received.get((3, 0)) == "SPECI EGXX 010900Z AUTO 27012KT 9999 BKN025="
  })
}

test "good news that the observer has amended goes out, and then the fog that came back" {
  with_office(patient_office, () => {
    program = start_with_good_news()
    expect answers(program, "amend 2 8000", "draft 2")
    wait(5s)
    Peers.metres = 400
    expect says(program, 14s, "delivered bulletin 3")
    expect Peers.received.values() == [
      "METAR EGXX 010900Z AUTO 27012KT 0400 BKN025=",
      "SPECI EGXX 010900Z 27012KT 8000 BKN025=",
      "SPECI EGXX 010900Z AUTO 27012KT 0400 BKN025=",
    ]
  })
}

test "an amendment that races the fog either keeps the good news or is refused" {
  with_office(patient_office, () => {
    program = start_with_good_news()
    simulate(only: [], () => {
      Peers.metres = 400
      wait(each(0s, 1s, 2s))
      program.type_text("amend 2 8000\n")
    })

    wait(15s)
    is_refused = program.stdout().contains("refused")
    expect program.stdout().contains("withdrawn 2") == is_refused
    expect Peers.received.values()[1..]
      == if is_refused {
        []
      } else {
        ["SPECI EGXX 010900Z 27012KT 8000 BKN025=", "SPECI EGXX 010900Z AUTO 27012KT 0400 BKN025="]
      }
  })
}

test "good news that's kept over a restart is withdrawn, even if its time is up" {
  with_office(patient_office, () => {
    start_with_good_news().signal(:kill)
    Peers.withdrawn = 2
    Peers.metres = 400
    wait(each(1s, 20s))
    second = start_keeper()
    expect says(second, 1s, "withdrawn 2")

    // It doesn't come back, and nor does its number.
    scenarios.power_loss()
    Peers.metres = 20_000
    expect says(start_keeper(), 16s, "delivered bulletin 3")
    expect Peers.received.keys() == [(1, 0), (3, 0)]
  })
}

test "good news that was saved without its limits goes out, and then the fog that came back" {
  with_office(Office { limits: gust_and_fog_limits }, () => {
    write_file(
      "data/ledger.json",
      `{"last_number": 2, "last_routine": "2027-03-01T09:00:00Z", "drafts": [`
        + `{"bulletin": {"station": "EGXX", "number": 1, "kind": "routine", "weather": {"visibility": 400},`
        + `"observed_at": "2027-03-01T08:58:00Z"}, "measured": {"visibility": 400}, "due": "2027-03-01T09:00:00Z"},`
        + `{"bulletin": {"station": "EGXX", "number": 2, "kind": "special", "weather": {"visibility": 9999},`
        + `"observed_at": "2027-03-01T08:59:00Z"}, "measured": {"visibility": 9999}, "due": "2027-03-01T09:01:00Z"}]}`,
    )

    Peers.metres = 400
    expect says(start_keeper(), 3s, "delivered bulletin 3")
    expect Peers.received.get((2, 0)) == "SPECI EGXX 010859Z AUTO /////KT 9999 //////="
    expect Peers.received.get((3, 0)) == "SPECI EGXX 010900Z AUTO 27012KT 0400 BKN025="
  })
}

test "good news that was held is withdrawn when the hold is released" {
  with_office(Office { amend_time: 10s }, () => {
    set_quiet_day(400)
    program = start_and_settle()
    expect answers(program, "hold 5m 9999", "is held at 9999")
    expect says(program, 4s, "SPECI EGXX 010900Z 27008KT 9999 SCT025=")
    expect answers(program, "release visibility", "visibility is no longer held: released")
    expect program.stdout().contains("withdrawn 2")
    wait(20s)
    expect Peers.received.values() == ["METAR EGXX 010900Z AUTO 27008KT 0400 SCT025="]
  })
}
