import ./helpers { nine_o_clock }

const at_20_and_50 = Schedule { period: 30m, offset: 20m }

test "one is due at the start, and then once at each scheduled time" {
  var last: Moment? = none, minutes = List<Int>()
  for minute in 0..120 {
    now = nine_o_clock + 1m * minute
    if at_20_and_50.is_due(last, now) {
      minutes.push(minute)
      last = now
    }
  }

  expect minutes == [0, 20, 50, 80, 110]
}

test "a small step back of the clock repeats nothing, and a large one silences nothing" {
  expect not at_20_and_50.is_due(nine_o_clock + 20m, nine_o_clock + 19m)
  expect at_20_and_50.is_due(nine_o_clock + 24h * 365, nine_o_clock)
}
