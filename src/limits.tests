import ./helpers { nine_o_clock, weather_of }

fn new_lookout(improvement_time: Duration = 10m) -> Lookout {
  Lookout.new(
    [
      Limit { measure: :wind_knots, value: 25 },
      Limit { measure: :gust_knots, value: 35 },
      Limit { measure: :visibility_metres, value: 1500 },
      Limit { measure: :visibility_metres, value: 800 },
      Limit { measure: :ceiling_feet, value: 500 },
    ],
    improvement_time,
  )
}

test "these are worsenings" {
  (before, after) = each(
    ("27024KT", "27025KT"),
    ("27020G34KT", "27020G35KT"),
    ("27030KT", "27035KT"),
    ("1500", "1400"),
    ("1000", "0750"),
    ("////", "0750"),
    ("BKN005", "BKN004"),
    ("SCT004", "OVC004"),
    ("0400 NCD", "9999 BKN002"),
  )
  expect new_lookout().has_worsened(weather_of(before), weather_of(after))
}

test "these are not" {
  (before, after) = each(
    ("27005KT", "27024KT"),
    ("9999", "1500"),
    ("0750", "0050"),
    ("0400", "9999"),
    ("9999", "////"),
    ("NCD", "SCT001 BKN005"),
  )
  expect not new_lookout().has_worsened(weather_of(before), weather_of(after))
}

test "a fall from 10 km or more crosses a limit of 10 km or more" {
  lookout = Lookout.new([Limit { measure: :visibility_metres, value: each(10_000, 20_000) }], 10m)
  expect lookout.has_worsened(weather_of("9999"), weather_of(each("9000", "0000")))
  expect not lookout.has_worsened(weather_of("////"), weather_of("9999"))
}

test "a jump of the clock starts an improvement's time again" {
  var lookout = new_lookout(20s)
  fog = weather_of("0400")
  clear = weather_of("9999")
  lookout.look(fog, clear, nine_o_clock)

  jumped = nine_o_clock + each(1h, -1h)
  lookout.look(fog, clear, jumped)
  expect not lookout.has_improved(jumped)
  lookout.look(fog, clear, jumped + 20s)
  expect lookout.has_improved(jumped + 20s)
}

// `grade` counts the limits that the air is known to be clear of.
table Air | group: Str | grade: Int {
  fog     | "0400"     | 0
  unknown | "////"     | 0
  mist    | "1000"     | 1
  haze    | "4000"     | 2
  clear   | "9999"     | 2
}

test "an improvement counts just when the air has been that good for the whole time" (
  airs: List<Air>,
) {
  var lookout = new_lookout(20s)
  for step, air in airs {
    now = nine_o_clock + 10s * step
    lookout.look(weather_of("0400"), weather_of(air.group), now)
    has_lasted = air.grade > 0
      and step >= 2
      and airs[step - 2..step].all(earlier => earlier.grade >= air.grade)
    expect lookout.has_improved(now) == has_lasted
  }
}

test "a wind that has just eased doesn't hold up an improvement in visibility" {
  var lookout = new_lookout(20s)
  reported = weather_of("27030KT 0400")
  lookout.look(reported, weather_of("27030KT 9999"), nine_o_clock)
  lookout.look(reported, weather_of("27010KT 9999"), nine_o_clock + 20s)
  expect lookout.has_improved(nine_o_clock + 20s)
}
