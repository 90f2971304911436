// A disk that fails or hangs, and what survives a stop, a kill or a power cut.
import json
import server/scenarios {
  Peers, becomes_true, consistently, read_file, set_disk_fault, set_peer, start_command, wait,
  write_file,
}
import ./office { Office, slow_office, write_config }
import ./running {
  answers, lines_since, reminders_since, says, start_and_settle, start_keeper, with_office,
}
import ./world { World, set_quiet_day }

with scenarios, Peers = World {}

// An earlier version saved this, and it uses every field. Only its dates and URLs were changed.
const earlier_ledger: [u8] = embed "earlier_ledger.json"

// Their order means nothing.
fn absences_in(ledger: json.Doc) -> List<Text> {
  ledger.at("roster").at("absences").items().map(absence => absence.tree().json()).sorted()
}

// With no `faults` to replay, it tries them all.
fn check_that_what_was_seen_arrives(faults: Str = "") {
  with_office(slow_office, () => {
    first = simulate(replay: faults, () => {
      program = start_command("office.json data", piped_input: "send 1\ncorrect 1 8000\n")
      wait(2s)
      program
    })

    first.signal(:kill)
    second = start_keeper()

    // No sensor gives 6000, so this correction always changes something.
    second.type_text("send 1\ncorrect 1 6000\n")
    expect becomes_true(
      1m,
      () => Peers.received.values().any(text => text.contains("6000 ") and text.contains("COR")),
    )

    for line in first.stdout().lines() {
      if line.contains("NOT SAVED") { break }
      if line.cut_text("issued 1: ").1 is some(text) { expect Peers.received.values().has(text) }
    }
  })
}

test "while the disk is full the observer is warned, and delivery waits" {
  with_office(slow_office, () => {
    program = start_keeper()
    expect says(program, 2s, "draft 1")
    set_disk_fault(:full)
    expect says(program, 22s, "NOT SAVED")
    expect consistently(10s, () => Peers.received.is_empty())
    set_disk_fault(:ok)
    expect says(program, 3s, "delivered bulletin 1")
  })
}

test "while the disk hangs the observer is warned, fog is drafted, and delivery waits" {
  with_office(slow_office, () => {
    program = start_keeper()
    expect says(program, 2s, "draft 1")
    set_disk_fault(:stalled("data"))
    expect says(program, 25s, "NOT SAVED")
    Peers.metres = 400
    expect says(program, 12s, "draft 2")
    expect consistently(1m, () => Peers.received.is_empty())

    set_disk_fault(:ok)
    expect says(program, 35s, "delivered bulletin 2")
    expect Peers.received.values() == [
      "METAR EGXX 010900Z AUTO 27012KT 9999 BKN025=",
      "SPECI EGXX 010900Z AUTO 27012KT 0400 BKN025=",
    ]
  })
}

test "whatever the disk does, the observer sees each draft in time, and it arrives in the end" {
  fault: scenarios.DiskFault = each(:full, :error, :stalled("data"))
  with_office(slow_office, () => {
    program = start_keeper()
    expect says(program, 2s, "draft 1")

    // The disk goes wrong before or after the first bulletin is issued, and then a fog passes.
    before = each(1s, 25s)
    wait(before)
    set_disk_fault(fault)
    wait(35s - before)
    Peers.metres = 400
    expect says(program, 10s, "draft 2")
    expect answers(program, "amend 2 0300", "draft 2")
    Peers.metres = 5000
    expect says(program, 75s, "draft 3")
    expect program.stdout().contains("NOT SAVED")

    set_disk_fault(:ok)
    expect says(program, 5s, "saved again")
    expect says(program, 22s, "delivered bulletin 3")
    expect Peers.received.values() == [
      "METAR EGXX 010900Z AUTO 27012KT 9999 BKN025=",
      "SPECI EGXX 010900Z 27012KT 0300 BKN025=",
      "SPECI EGXX 010901Z AUTO 27012KT 5000 BKN025=",
    ]
  })
}

test "a sensor that's out and has a new answer during each save doesn't hold up the console" {
  delay = each(300ms, 450ms, 500ms, 700ms)
  with_office(Office {}, () => {
    set_quiet_day(20_000)
    program = start_and_settle()
    expect answers(program, "out visibility 1\nout visibility 2", "out of service")
    set_disk_fault(:slow(delay))
    wait(10s)
    program.type_text("status\n")
    expect says(program, 2s, "waiting for delivery")
    expect not program.stdout().contains("NOT SAVED")
  })
}

test "a stop waits a few seconds for a disk that hangs, and saves everything if it comes back" {
  is_back = each(true, false)
  with_office(slow_office, () => {
    first = start_keeper()
    expect says(first, 2s, "draft 1")
    set_disk_fault(:stalled("data"))
    expect says(first, 25s, "issued 1")
    expect answers(first, "correct 1 8000", "NOT SAVED")
    first.signal(:term)
    wait(2s)
    if is_back { set_disk_fault(:ok) }
    expect first.wait_for_exit(4s) == 0

    set_disk_fault(:ok)
    _second = start_keeper()
    wait(2s)
    expect Peers.received.has((1, 0)) and Peers.received.has((1, 1)) == is_back
  })
}

test "corrections that are waiting survive a power cut, and the next takes the next number" {
  with_office(slow_office, () => {
    set_peer("receiver", :down)
    first = start_keeper()
    expect says(first, 22s, "issued 1")
    expect answers(first, "correct 1 8000", "RMK COR1=")
    scenarios.power_loss()

    set_peer("receiver", :ok)
    second = start_keeper()
    expect answers(second, "correct 1 SCT020", "delivered correction 2 to bulletin 1")
    expect Peers.received.values() == [
      "METAR EGXX 010900Z AUTO 27012KT 9999 BKN025=",
      "METAR COR EGXX 010900Z 27012KT 8000 BKN025 RMK COR1=",
      "METAR COR EGXX 010900Z 27012KT 8000 SCT020 RMK COR2=",
    ]
  })
}

test "whatever fails, each bulletin that the observer saw issued arrives" {
  check_that_what_was_seen_arrives()
}

test "nothing is shown as issued if the warning that it isn't saved is lost" {
  check_that_what_was_seen_arrives(
    "error(Disk.sync_yielding, 3, failed(other)), error(Stdout.write_unbuffered, 1, failed(other)), error(Disk.sync_yielding, 2, failed(other))"
  )
}

test "whatever fails, a hold and a sensor out of service that the observer was shown are kept" {
  with_office(slow_office, () => {
    first = simulate(() => {
      program = start_command("office.json data", piped_input: "out cloud 1\nhold 1h 0300\n")
      wait(2s)
      program
    })

    first.signal(:kill)
    second = start_keeper()
    expect says(second, 10s, "visibility comes from")
    wait(1s)

    // A jump of the clock is among the faults, and that may rightly end the hold.
    has_ended = (first.stdout() + second.stdout()).contains("no longer held: its time is up")
    for line in lines_since(first, 0) {
      if line.contains("NOT SAVED") { break }
      if line.contains("out of service") or (line.contains("held at") and not has_ended) {
        expect reminders_since(second, 0).has(line)
      }
    }
  })
}

test "everything in a ledger that an earlier version saved is still there after a run" {
  with_office(Office {}, () => {
    write_config(Office {}, [
      ("wind", `{"sensors": ["http://sensors.invalid/wind"]}`),
      ("visibility", `{"sensors": ["http://sensors.invalid/visibility"]}`),
      ("cloud", `{"sensors": ["http://sensors.invalid/cloud", "http://sensors.invalid/cloud"]}`),
    ])

    write_file("data/ledger.json", earlier_ledger)
    set_peer("receiver", :down)
    wait(30s)
    program = start_keeper()
    expect says(program, 6s, "cloud sensor 2 is out of service")
    program.signal(:term)
    expect program.wait_for_exit(1s) == 0

    saved = read_file("data/ledger.json") else panic("the ledger is there")
    expect saved.bytes != earlier_ledger  // It has been saved again, on one line.
    before = json.parse(earlier_ledger)
    after = json.parse(saved)
    for field in ["drafts", "issued", "outbox", "last_number", "last_routine", "holds"] {
      expect after.at(field).tree() == before.at(field).tree()
    }

    expect absences_in(after) == absences_in(before)
  })
}
