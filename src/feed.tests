import ./helpers { nine_o_clock, weather_of }

fn sample_of(element: Element, fields: Str) -> Sample {
  reading = decode(element, "\{\"at\": \"2027-03-01T10:00:00+01:00\", {fields}\}")
  expect reading.at == nine_o_clock
  reading.value
}

test "each kind of reply is read" {
  expect sample_of(:wind, `"degrees": 359.7, "knots": 12.4`)
    == :wind(WindSample { degrees: 360, knots: 12 })
  expect sample_of(:visibility, `"metres": 799.9`) == :visibility(799)
  expect sample_of(:visibility, `"metres": 1e300`) == :visibility(9999)
  expect sample_of(:cloud, `"layers": []`) == :cloud(Sky { layers: [] })

  unsorted = `"layers": [{"oktas": 5, "feet": 1299}, {"oktas": 4, "feet": 300}]`
  expect sample_of(:cloud, unsorted) is :cloud(sky) and sky == weather_of("SCT003 BKN012").sky
}

test "nonsense from a sensor is no reading" {
  expect sample_of(:wind, each(`"degrees": 361, "knots": 5`, `"degrees": 90, "knots": 999`)) fails _
  expect sample_of(
    :visibility,
    each(
      `"metres": -1`,
      `"metres": null`,
      `"metres": "NaN"`,
      `"metres": "Infinity"`,
      `"metres": 1e999`,
    ),
  ) fails _
  expect sample_of(
    :cloud,
    each(`"error": "dirty window"`, `"layers": null`, `"layers": [{"oktas": 9, "feet": 0}]`),
  ) fails _
}

test "each number of oktas has its cover" {
  (oktas, group) = each(
    (1, "FEW"),
    (2, "FEW"),
    (3, "SCT"),
    (4, "SCT"),
    (5, "BKN"),
    (6, "BKN"),
    (7, "BKN"),
    (8, "OVC"),
  )
  sample = sample_of(:cloud, "\"layers\": [\{\"oktas\": {oktas}, \"feet\": 499\}]")
  expect sample is :cloud(sky) and sky == weather_of("{group}004").sky
}

test "a wind that's half a knot short of a limit is rounded up to it" {
  expect sample_of(:wind, `"degrees": 90, "knots": 24.5`)
    == :wind(WindSample { degrees: 90, knots: 25 })
}
