const start = Moment.from_seconds(1_800_000_000)

fn two_sensors() -> Bank<Int> { Bank<Int>.new(2, stale_after: 1m, window: 2m) }

// Records the answer to a request that was made after any `put_back`.
fn Bank.offer<T: Copy + Equal + Owned>(
  edit self,
  sensor: Size,
  take reading: Reading<T>,
  now: Moment,
) -> Verdict {
  @record(sensor, reading, now, asked: MonotonicTime.distant_future())
}

fn Bank.hear<T: Copy + Equal + Owned>(edit self, sensor: Size, after: Duration, take value: T) {
  expect @offer(sensor, Reading { at: start + after, value }, start + after) != :not_fresh
}

test "the backup takes over with its own samples, and gives way when the main sensor is back" {
  var sensors = two_sensors()
  sensors.hear(0, 0s, 1)
  sensors.hear(1, 0s, 20)
  sensors.hear(1, 50s, 21)
  expect sensors.samples(start + 60s) == [1]
  expect sensors.samples(start + 61s) == [20, 21]
  expect sensors.samples(start + 111s).is_empty()

  sensors.hear(1, 3m, 22)
  sensors.hear(0, 3m, 2)
  expect sensors.samples(start + 3m) == [2]
}

test "the window rolls on" {
  var sensors = two_sensors()
  for step in 0..10 { sensors.hear(0, 30s * step, step) }
  expect sensors.samples(start + 270s) == [6, 7, 8, 9]
}

test "a reading that's repeated counts once, and goes stale" {
  var sensors = two_sensors()
  frozen = Reading { at: start, value: 7 }
  expect sensors.offer(0, frozen, start) == :kept
  expect sensors.offer(0, frozen, start + 30s) == :kept
  expect sensors.samples(start + 30s) == [7]
  expect sensors.offer(0, frozen, start + 61s) == :not_fresh
  expect sensors.in_use(start + 61s) is none
}

test "a reading that comes out of turn doesn't push out newer ones" {
  var sensors = two_sensors()
  for step in 0..5 { sensors.hear(0, 10s * step, step) }
  expect sensors.offer(0, Reading { at: start + 5s, value: 9 }, start + 50s) == :kept
  expect sensors.samples(start + 50s) == [0, 9, 1, 2, 3, 4]
  expect sensors.in_use(start + 100s) == 0
}

test "a reading from the future is refused, and doesn't push out good ones" {
  var sensors = two_sensors()
  sensors.hear(0, 0s, 1)
  expect sensors.offer(0, Reading { at: start + each(6s, 24h * 9999), value: 2 }, start)
    == :not_fresh
  expect sensors.samples(start) == [1]
}

test "a sensor carries on after the clocks are set back" {
  var sensors = two_sensors()
  sensors.hear(0, 1h, 1)
  expect sensors.in_use(start) is none
  sensors.hear(0, 0s, 2)
  expect sensors.samples(start) == [2]
}

test "only a gap of more than stale_after is an outage" {
  var sensors = two_sensors()
  sensors.hear(0, 0s, 1)
  sensors.hear(0, 60s, 2)
  expect sensors.samples(start + 60s) == [1, 2]
  sensors.hear(0, 120s + 1us, 3)
  expect sensors.samples(start + 121s) == [3]
  sensors.hear(0, 130s, 4)
  expect sensors.samples(start + 130s) == [3, 4]
}

test "an outage goes by the readings' own times, and not by when they came" {
  (late, expected): (Duration, List<Int>) = each((5s, [3]), (30s, [1, 2, 3]))
  var sensors = two_sensors()
  expect sensors.offer(0, Reading { at: start, value: 1 }, start + 60s) == :kept
  expect sensors.offer(0, Reading { at: start + 66s, value: 3 }, start + 62s) == :kept
  expect sensors.samples(start + 62s) == [3]
  expect sensors.offer(0, Reading { at: start + late, value: 2 }, start + 64s) == :kept
  expect sensors.samples(start + 64s) == expected
}

test "a sensor that's out of service gives way at once, and comes back with an empty window" {
  var sensors = two_sensors()
  sensors.hear(0, 0s, 1)
  sensors.hear(1, 0s, 20)
  sensors.take_out(0)
  sensors.hear(0, 10s, 2)
  expect sensors.samples(start + 10s) == [20]

  sensors.put_back(0, start + 15s, Clock.monotonic())
  expect sensors.services[0].absent_until == start + 15s
  expect sensors.samples(start + 15s) == [20]
  sensors.hear(0, 20s, 3)
  expect sensors.samples(start + 20s) == [3]
}

test "a reading from while a sensor was out doesn't count if it comes late, or comes again" {
  // The sensor's clock is right or runs fast, and its first answer comes before or after it's back.
  dirty = Reading { at: start + each(0s, 5s), value: 1 }
  is_late = each(false, true)
  var sensors = two_sensors()
  sensors.take_out(0)
  asked = Clock.monotonic()
  if not is_late { expect sensors.offer(0, dirty, start) == :spoiled }
  sensors.put_back(0, start + 1s, Clock.monotonic())
  if is_late {
    expect sensors.record(0, dirty, start + 2s, asked) == :spoiled
  }

  expect sensors.offer(0, dirty, start + 3s) == :spoiled
  expect sensors.in_use(start + 3s) is none

  sensors.hear(0, 6s, 2)
  expect sensors.samples(start + 6s) == [2]
}

test "a sensor that came back isn't silenced when the clocks are set back" {
  var sensors = two_sensors()
  sensors.take_out(0)
  sensors.put_back(0, start + 20s, Clock.monotonic())
  for step in 0..4 { sensors.hear(0, 9s * step, step) }
  expect sensors.samples(start + 27s) == [0, 1, 2, 3]
}

test "a new reading counts even if one from out of service had the same date" {
  var sensors = two_sensors()
  sensors.take_out(0)
  expect sensors.offer(0, Reading { at: start + 1h, value: 1 }, start) == :not_fresh
  sensors.put_back(0, start, Clock.monotonic())
  sensors.hear(0, 1h, 1)
  expect sensors.in_use(start + 1h) is none
  sensors.hear(0, 1h, 2)
  expect sensors.samples(start + 1h) == [2]
}

test "the last thousand answers are remembered, and a repeat counts as the latest" {
  var sensors = two_sensors()
  sensors.take_out(0)
  for value in 0..2000 {
    sensors.hear(0, 0s, value)
    sensors.hear(0, 0s, -1)
  }

  kept = sensors.services[0].answers.map(answer => answer.value)
  expect kept.size == 1000 and kept[0] == 1001 and kept.last_items(2) == [1999, -1]
}
