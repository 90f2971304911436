// What a sensor answers while it's out of service must never reach a bulletin.
import sim
import server/scenarios { HostProcess, Peers, becomes_true, set_peer, wait }
import ./office { Office }
import ./running { answers, clock_time, says, start_and_settle, start_keeper, with_office }
import ./world { World, set_quiet_day }

with scenarios, Peers = World {}

// Returns just after `in`. The main sensor still repeats the 50 m that it read while it was out.
fn start_with_a_repeat(ahead: Duration) -> HostProcess {
  set_quiet_day(20_000)
  program = start_and_settle()
  expect answers(program, "out visibility 1", "out of service")
  Peers.metres = 50
  Peers.frozen_at = clock_time() + ahead
  wait(2s)
  expect answers(program, "in visibility 1", "back in service")
  program
}

table Dating | ahead: Duration {
  stale      | -90s
  on_time    | 0s
  fast       | 4s
  too_fast   | 20s
  next_year  | 24h * 365
}

// The main sensor reads 50 m while it's out, and 20000 m while it's in.
type Incident = read(Dating) | break_down | out_or_in | restart | set_clock_back

type Incidents = List<Incident> where it.size <= 10

test "what a sensor reads while it's cleaned isn't reported once it's back" {
  with_office(Office { visibility_window: 30s }, () => {
    set_quiet_day(20_000)
    program = start_and_settle()
    expect answers(program, "out visibility 1", "visibility comes from sensor 2")
    Peers.metres = 50
    wait(20s)
    Peers.metres = 20_000
    wait(2s)
    seen = program.stdout().size
    expect answers(program, "in visibility 1", "visibility sensor 1 is back in service")
    expect not says(program, 40s, "draft 2")
    expect program.stdout()[seen..].contains("visibility comes from sensor 1")
  })
}

test "a sensor that's back doesn't count while it repeats a reading, even after a restart" {
  (ahead, is_restarted) = (each(0s, 4s), each(false, true))
  with_office(Office { stale_after: 1m }, () => {
    first = start_with_a_repeat(ahead)
    if is_restarted { first.signal(:kill) }
    program = if is_restarted { start_keeper() } else { first }
    expect not says(program, 10s, "draft 2")

    Peers.frozen_at = none
    Peers.metres = 400
    expect says(program, 3s, "SPECI EGXX 010900Z AUTO 27008KT 0400 SCT025=")
  })
}

test "a repeat from out of service doesn't count once the clock reaches its date" {
  (ahead, set_back) = each((20s, 0s), (0s, 20s), (20s, 20s), (-90s, 1m))
  is_restarted = each(false, true)
  with_office(Office { stale_after: 1m }, () => {
    first = start_with_a_repeat(ahead)
    wait(2s)
    if is_restarted { first.signal(:kill) }
    scenarios.move_clock(-set_back)
    program = if is_restarted { start_keeper() } else { first }
    expect not says(program, 1m, "draft 2")
  })
}

test "a wild date from out of service doesn't keep out the sensor's next reading" {
  with_office(Office { stale_after: 1m }, () => {
    program = start_with_a_repeat(24h * 365)
    wait(2s)
    Peers.frozen_at = none
    Peers.metres = 400
    expect says(program, 2s, "SPECI EGXX 010900Z AUTO 27008KT 0400 SCT025=")
  })
}

test "an answer that's on its way as its sensor comes back doesn't count, whatever its date" {
  with_office(Office { stale_after: 1m }, () => {
    set_quiet_day(20_000)
    program = start_and_settle()
    expect answers(program, "out visibility 1", "out of service")
    simulate(only: [], () => {
      // Otherwise the simulator may hold up the save for seconds, and the console's answer with it.
      sim.set_max_delay(10ms)
      set_peer("main", :slow(3s))
      Peers.metres = 50
      Peers.frozen_at = clock_time() + 5s
      wait(each(1.5s, 3s, 3.5s))
      program.type_text("in visibility 1\n")
      wait(1s)
    })

    expect says(program, 1s, "back in service") and not says(program, 15s, "draft 2")
  })
}

test "an answer that's on its way as its sensor comes back doesn't count, if the clock then jumps" {
  jump = each(-20s, 20s)
  with_office(Office { stale_after: 1m }, () => {
    set_quiet_day(20_000)
    program = start_and_settle()
    expect answers(program, "out visibility 1", "out of service")
    set_peer("main", :slow(3s))
    wait(1.5s)
    Peers.metres = 50
    Peers.frozen_at = clock_time() + jump
    expect answers(program, "in visibility 1", "back in service")
    scenarios.move_clock(jump)
    expect not says(program, 15s, "0050")
  })
}

test "each element's answers are kept over a power cut, if the sensor is silent until it's back" {
  element = each("wind", "visibility", "cloud")
  with_office(Office { visibility_sites: ["main", "main"] }, () => {
    set_quiet_day(20_000)
    first = start_and_settle()
    expect answers(first, "out {element} 1", "out of service")
    Peers.frozen_at = clock_time() + 20s
    wait(3s)
    scenarios.power_loss()

    set_peer("main", :down)
    second = start_keeper()
    expect answers(second, "in {element} 1", "back in service")
    set_peer("main", :ok)
    expect not says(second, 25s, "{element} comes from")
    for other in ["wind", "visibility", "cloud"] {
      expect second.stdout().contains("{other} comes from") == (other != element)
    }
  })
}

test "whatever happens, nothing that a sensor answered while it was out is drafted" (
  incidents: Incidents,
) {
  set_time_limit(120s)
  with_office(Office {}, () => {
    set_quiet_day(20_000)
    var program = start_and_settle(), is_out = true, dirty = List<Moment>()
    expect answers(program, "out visibility 1", "out of service")
    for incident in incidents {
      match incident {
        :read(dating) => {
          Peers.frozen_at = clock_time() + dating.ahead
          Peers.metres = if is_out { 50 } else { 20_000 }
          if is_out { dirty.push(clock_time() + dating.ahead) }
        }
        :break_down => Peers.metres = -1
        :out_or_in => {
          expect answers(program, "{if is_out { "in" } else { "out" }} visibility 1", "service")
          is_out = not is_out
        }
        :restart => {
          program.signal(:kill)
          program = start_keeper()
        }
        :set_clock_back => scenarios.move_clock(-20s)
      }

      wait(3s)
    }

    // Each is repeated when it would do most harm, as the keeper's clock shows its date.
    if is_out {
      expect answers(program, "in visibility 1", "back in service")
    }

    for at in dirty {
      scenarios.move_clock(at - clock_time())
      Peers.frozen_at = at
      Peers.metres = 50
      wait(3s)
    }

    wait(2s)
    expect not Peers.received.values().any(text => text.contains(" 0050 "))

    // None of that keeps out a good reading.
    Peers.frozen_at = none
    Peers.metres = 400
    expect becomes_true(9s, () => Peers.received.values().any(text => text.contains(" 0400 ")))
  })
}
