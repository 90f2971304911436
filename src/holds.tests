import ./helpers { changes, nine_o_clock, weather_of }

const watched = [
  Limit { measure: :visibility_metres, value: 800 },
  Limit { measure: :visibility_metres, value: 1500 },
  Limit { measure: :gust_knots, value: 35 },
  Limit { measure: :ceiling_feet, value: 500 },
]

// Holds the groups from 09:00 to 09:05, while the sensors show `measured`.
fn Holds.type_in(edit self, line: Str, measured: Str) {
  for value in changes(line) {
    _ = @place(value, 5m, watched, weather_of(measured), nine_o_clock)
  }
}

fn Holds.see(edit self, measured: Str, after: Duration = 1m) -> List<Text> {
  ended = @review(watched, weather_of(measured), nine_o_clock + after)
  ended.map(ending => "{ending.element} {ending.reason}")
}

test "each element is held, replaced and released by itself" {
  var held = Holds.new()
  held.type_in("0300 BKN002", "")
  held.type_in("0600", "")
  measured = weather_of("27008KT //// NCD")
  expect held.cover(measured) == weather_of("27008KT 0600 BKN002")
  expect held.release(:wind) fails :not_held
  _ = held.release(:cloud)
  expect held.cover(measured) == weather_of("27008KT 0600 NCD")
}

test "a hold ends when its time is up, or the clock is set back to before it" {
  var held = Holds.new()
  held.type_in("9999", "9999")
  expect held.see("9999", each(0s, 5m - 1us)).is_empty()
  expect held.see(each("9999", "0400"), each(5m, -1us, 24h * 9999)) == ["visibility time_up"]
  expect held.all.is_empty()
}

test "a hold ends at the first look that crosses a limit which it would newly hide" {
  // The sensors show the first look as the value is typed, and only the last ends the hold.
  (value, looks): (Str, List<Str>) = each(
    ("9999", ["1200", "1000", "////", "1000", "0400"]),
    ("9999", ["1200", "9999", "1200"]),
    ("9999", ["0400", "1200", "0400"]),
    ("9999", ["////", "9999", "1200"]),
    ("9999", ["////", "1200"]),
    ("1000", ["9999", "1200", "9999 BKN002", "0400"]),
    ("27034KT", ["27020KT", "27020G34KT", "27020G35KT"]),
    ("SCT002", ["0400 NCD", "0400 BKN005", "0400 BKN004"]),
  )

  var held = Holds.new()
  held.type_in(value, looks[0])
  for look in looks[..looks.size - 1] { expect held.see(look).is_empty() }
  expect held.see(looks[looks.size - 1]) == ["{element_of(changes(value)[0])} sensors_worse"]
}

test "a held wind with no gust is past a gust limit that its mean reaches" {
  var held = Holds.new()
  held.type_in("27035KT", "27008KT")
  expect held.see("27020G50KT").is_empty()
}

test "a new hold overrules just what the sensors are crossing then" {
  var held = Holds.new()
  held.type_in("9999 NCD", "0400 BKN002")
  held.type_in("8000", "//// BKN002")
  expect held.see("0400 BKN002") == ["visibility sensors_worse"]
}
