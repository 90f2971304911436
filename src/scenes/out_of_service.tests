// Taking sensors out of service, and bringing them back.
import server/scenarios { Peers, peer_address, set_peer, wait, write_file }
import ./office { Office, write_config }
import ./running {
  answers, lines_since, reminders_since, says, start_and_settle, start_keeper, with_office,
}
import ./world { World, set_quiet_day, set_visibility }

with scenarios, Peers = World {}

test "each element's sensors go out and come back by themselves" {
  (element, groups) = each(("wind", "/////KT 0400 SCT025"), ("cloud", "27008KT 0400 //////"))
  with_office(Office {}, () => {
    set_quiet_day(20_000)
    program = start_and_settle()
    expect answers(program, "out {element} 1", "{element} is missing")
    expect answers(program, "out {element} 1", "refused")
    set_visibility(400)
    expect says(program, 3s, "AUTO {groups}=")
    expect answers(program, "in {element} 1", "{element} sensor 1 is back in service")
    expect answers(program, "in {element} 1", "refused")
    set_visibility(20_000)
    expect says(program, 6s, "SPECI EGXX 010900Z AUTO 27008KT 9999 SCT025=")
  })
}

test "a dirty sensor that's taken out gives way to its backup, even after the list is reordered" {
  with_office(Office { amend_time: 10s }, () => {
    set_quiet_day(20_000)
    first = start_and_settle()
    Peers.metres = 400
    expect says(first, 3s, "SPECI EGXX 010900Z AUTO 27008KT 0400 SCT025=")
    expect answers(first, "out visibility 1\namend 2 9999", "visibility sensor 1 is out of service")
    expect not says(first, 20s, "draft 3")
    expect Peers.received.get((2, 0)) == "SPECI EGXX 010900Z 27008KT 9999 SCT025="
    first.signal(:kill)

    write_config(Office { visibility_sites: ["backup", "main"], amend_time: 10s })
    second = start_keeper()
    expect says(second, 1s, "visibility sensor 2 is out of service")
    Peers.backup_metres = -1
    expect says(second, 5s, "visibility is missing")
    expect not says(second, 10s, "draft")
  })
}

test "a URL that's listed twice is named under both of its numbers, in order and once each" {
  with_office(Office { visibility_sites: ["main", "backup", "main"] }, () => {
    set_quiet_day(20_000)
    program = start_and_settle()
    seen = program.stdout().size
    expect answers(program, "out visibility 3", "visibility comes from sensor 2")
    expect answers(program, "in visibility 1", "back in service")
    wait(3s)
    set_peer("main", :status(503))
    wait(10s)
    expect lines_since(program, seen).filter(line => line.starts_with("visibility")) == [
      "visibility sensor 1 is out of service",
      "visibility sensor 3 is out of service",
      "visibility comes from sensor 2",
      "visibility sensor 1 is back in service",
      "visibility sensor 3 is back in service",
      "visibility comes from sensor 1",
      "visibility sensor 1 is failing: it answered 503",
      "visibility sensor 3 is failing: it answered 503",
      "visibility comes from sensor 2",
    ]
  })
}

test "being out is forgotten once the URL is gone, and covers a URL that's listed twice" {
  with_office(Office { visibility_sites: ["main", "main", "backup"] }, () => {
    set_quiet_day(20_000)
    first = start_and_settle()
    expect answers(first, "out visibility 2", "visibility comes from sensor 3")
    expect answers(first, "out visibility 1", "refused")
    first.signal(:kill)

    for first_site in ["backup", "main"] {
      write_config(Office { visibility_sites: [first_site, "backup"] })
      program = start_keeper()
      expect says(program, 1s, "visibility comes from sensor 1")
      program.signal(:kill)
    }
  })
}

test "the sensors that are out are named at each start, with each routine draft and by status" {
  expected: List<Text> = [
    "wind sensor 1 is out of service",
    "visibility sensor 2 is out of service",
  ]
  with_office(Office {}, () => {
    set_quiet_day(20_000)
    first = start_and_settle()
    for command in ["out visibility 2", "out cloud 1", "out wind 1", "in cloud 1"] {
      expect answers(first, command, "service")
    }

    first.signal(:kill)
    second = start_keeper()
    Peers.metres = 400
    expect says(second, 5s, "delivered bulletin 2")
    expect reminders_since(second, 0) == expected
    expect answers(second, "status", "waiting for delivery")
    expect reminders_since(second, 0) == expected + expected
    expect says(second, 30m, "METAR")
    expect reminders_since(second, 0) == expected + expected + expected
  })
}

test "sensors that an earlier version saved as out, or as back, still are" {
  with_office(Office {}, () => {
    set_quiet_day(20_000)
    absences = [("main", `"2027-03-01T09:00:03Z"`), ("backup", "null")].map(((site, until)) => {
      address = "{peer_address(site)}/visibility"
      "\{\"sensor\": \{\"element\": \"visibility\", \"address\": \"{address}\"\}, \"until\": {until}\}"
    })

    write_file("data/ledger.json", `{"roster": {"absences": [` + absences.join(", ") + "]\}\}")
    program = start_keeper()
    expect says(program, 1s, "visibility sensor 2 is out of service")
    expect not says(program, 2s, "visibility comes from")
    expect says(program, 3s, "visibility comes from sensor 1")
  })
}
