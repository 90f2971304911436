// A receiver that fails, or rejects a bulletin.
import server/scenarios { Peers, set_peer, wait }
import ./office { Office, gust_and_fog_limits, slow_office }
import ./running { says, start_keeper, with_office }
import ./world { World }

with scenarios, Peers = World {}

test "bulletins are issued while the receiver fails, and arrive in order once it's back" {
  fault: scenarios.PeerResponse = each(:down, :stall, :status(503), :status(401), :late(2s))
  with_office(slow_office, () => {
    set_peer("receiver", fault)
    program = start_keeper()
    expect says(program, 22s, "issued 1")
    Peers.metres = 400
    expect says(program, 35s, "issued 2")

    set_peer("receiver", :ok)
    expect says(program, 45s, "delivered bulletin 2")
    expect Peers.received.values() == [
      "METAR EGXX 010900Z AUTO 27012KT 9999 BKN025=",
      "SPECI EGXX 010900Z AUTO 27012KT 0400 BKN025=",
    ]
  })
}

test "the pauses between tries double up to 30 s, and the tries go on" {
  with_office(slow_office, () => {
    set_peer("receiver", :status(503))
    since = scenarios.checkpoint()
    _program = start_keeper()
    wait(150s)
    tries = since.outgoing_calls("POST")
    expect tries.map(call => (call.at - tries[0].at) / 1000) == [0, 1, 3, 7, 15, 31, 61, 91, 121]
  })
}

test "a rejected bulletin is reported, and doesn't hold up the next" {
  with_office(slow_office, () => {
    set_peer("receiver", :status(422))
    since = scenarios.checkpoint()
    program = start_keeper()
    expect says(program, 22s, "REJECTED with status 422, and won't be sent again: bulletin 1")
    Peers.metres = 400
    expect says(program, 35s, "won't be sent again: bulletin 2")
    expect since.outgoing_calls("POST").size == 2
  })
}

test "a bulletin that's too large for the receiver doesn't hold up a fog's special" {
  with_office(Office { limits: gust_and_fog_limits }, () => {
    Peers.first_status = 413
    since = scenarios.checkpoint()
    program = start_keeper()
    expect says(program, 3s, "REJECTED with status 413, and won't be sent again: bulletin 1")
    Peers.metres = 400
    expect says(program, 5s, "delivered bulletin 2")
    wait(5s)
    expect since.outgoing_calls("POST").size == 2
  })
}

test "a bulletin is tried again unless the answer accepts it or blames the bulletin itself" {
  status = each(200..600)
  with_office(Office { limits: gust_and_fog_limits }, () => {
    Peers.first_status = u16(status)
    since = scenarios.checkpoint()
    program = start_keeper()
    wait(3s)
    is_rejected = status is 400 | 413 | 422
    expect program.stdout().contains("REJECTED") == is_rejected
    expect program.stdout().contains("delivered bulletin 1") == (status < 300)
    expect since.outgoing_calls("POST").size == if is_rejected or status < 300 { 1 } else { 2 }
  })
}
