// Amending, sending and correcting bulletins at the console.
import server/scenarios { Peers, becomes_true, wait }
import ./office { slow_office }
import ./running { answers, says, start_keeper, with_office }
import ./world { World }

with scenarios, Peers = World {}

test "the observer amends, sends and corrects a bulletin" {
  with_office(slow_office, () => {
    program = start_keeper()
    expect says(program, 2s, "draft 1")
    expect answers(program, "amend 1 8000 fog", "refused: FOG")
    expect answers(program, "amend 1 8000 few010 ovc020", "open until 09:00:20")
    expect answers(program, "send 1", "delivered bulletin 1")
    expect answers(program, "correct 1 7000", "delivered correction 1 to bulletin 1")
    expect answers(program, "correct 1 28014KT", "delivered correction 2 to bulletin 1")
    expect answers(program, "status", "0 waiting for delivery")
    expect Peers.received.values() == [
      "METAR EGXX 010900Z 27012KT 8000 FEW010 OVC020=",
      "METAR COR EGXX 010900Z 27012KT 7000 FEW010 OVC020 RMK COR1=",
      "METAR COR EGXX 010900Z 28014KT 7000 FEW010 OVC020 RMK COR2=",
    ]
  })
}

test "a bulletin doesn't wait for an observer who's still typing" {
  with_office(slow_office, () => {
    program = start_keeper()
    program.type_text("amend 1 80")
    expect says(program, 22s, "delivered bulletin 1")
    expect answers(program, "00", "has been issued, so use correct")
    expect Peers.received.values() == ["METAR EGXX 010900Z AUTO 27012KT 9999 BKN025="]
  })
}

test "an amendment at the last moment, as fog arrives, is either sent or refused" {
  with_office(slow_office, () => {
    program = simulate(only: [], () => {
      started = start_keeper()
      wait(15s)
      Peers.metres = 400
      wait(each(4s, 5s, 7s))
      started.type_text("amend 1 8000\n")
      started
    })

    expect says(program, 35s, "delivered bulletin 2")
    is_refused = program.stdout().contains("has been issued, so use correct")
    expect Peers.received.values() == [
      "METAR EGXX 010900Z {if is_refused { "AUTO 27012KT 9999" } else { "27012KT 8000" }} BKN025=",
      "SPECI EGXX 010900Z AUTO 27012KT 0400 BKN025=",
    ]
  })
}

test "bulletins go out with no console at all" {
  with_office(slow_office, () => {
    program = start_keeper()
    program.close_input()
    program.close_output()
    expect becomes_true(22s, () => Peers.received.size == 1)
  })
}
