// Sensors that fail, and the backups that take over.
import server/scenarios { Peers, set_peer, wait }
import ./office { Office, gust_and_fog_limits, slow_office }
import ./running { clock_time, says, start_keeper, with_office }
import ./world { World }

with scenarios, Peers = World {}

test "when a site fails, its backup is used, and what has none is missing" {
  fault: scenarios.PeerResponse? = each(none, :down, :stall, :status(500))
  with_office(slow_office, () => {
    program = start_keeper()
    wait(1m)
    if fault is some(response) {
      set_peer("main", response)
    } else {
      Peers.frozen_at = clock_time()
    }

    expect says(program, 30s, "visibility comes from sensor 2")
    expect says(program, 5m, "issued 2: METAR EGXX 010905Z AUTO /////KT 7000 //////=")

    set_peer("main", :ok)
    Peers.frozen_at = none
    expect says(program, 20s, "visibility sensor 1 works again")
  })
}

test "a backup that hangs at the start doesn't make the working sensors look stale" {
  with_office(Office { ..slow_office, poll_every: 1s, stale_after: 4s }, () => {
    set_peer("backup", :stall)
    expect says(start_keeper(), 27s, "issued 1: METAR EGXX 010900Z AUTO 27012KT 9999 BKN025=")
  })
}

test "whatever one site does, from whenever, the other's sensors are read on time and reported" {
  (broken, working, groups) =
    each(("main", "backup", "/////KT 7000 //////"), ("backup", "main", "27012KT 9999 BKN025"))
  fault: scenarios.PeerResponse = each(:down, :drop, :stall, :slow(6s), :status(500))
  is_from_start = each(true, false)
  with_office(Office { ..slow_office, poll_every: 1s, stale_after: 2s }, () => {
    if is_from_start { set_peer(broken, fault) }
    since = scenarios.checkpoint()
    program = start_keeper()
    expect says(program, 6s, "draft 1")
    if is_from_start { expect program.stdout().contains("AUTO {groups}=") }
    set_peer(broken, fault)
    wait(10s)

    polls = since.outgoing_calls("GET /visibility").filter(call => call.peer == working)
    expect polls.size >= 10
    for i in 1..polls.size { expect polls[i].at - polls[i - 1].at <= 1100 }
  })
}

test "a sensor that talks nonsense gives way to its backup, whose good news has to last" {
  with_office(slow_office, () => {
    Peers.metres = 400
    program = start_keeper()
    expect says(program, 2s, "draft 1")
    Peers.metres = -1
    expect says(program, 12s, "visibility sensor 1 is failing: its reply is invalid")
    expect says(program, 20s, "visibility comes from sensor 2")
    expect not says(program, 58s, "draft 2")
    expect says(program, 25s, "issued 2: SPECI EGXX 010901Z AUTO 27012KT 7000 BKN025=")
  })
}

test "a sensor that comes back in fog doesn't report the clear air from before it failed" {
  with_office(Office { limits: gust_and_fog_limits, visibility_window: 30s }, () => {
    Peers.backup_metres = 400
    program = start_keeper()
    wait(25s)
    Peers.metres = -1
    wait(6s)
    seen = program.stdout().size
    Peers.metres = 400
    wait(20s)
    expect program.stdout()[seen..].contains("visibility comes from sensor 1")
    expect Peers.received.values() == [
      "METAR EGXX 010900Z AUTO 27012KT 9999 BKN025=",
      "SPECI EGXX 010900Z AUTO 27012KT 0400 BKN025=",
    ]
  })
}
