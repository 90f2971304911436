import ./helpers { weather_of }
import ./weather { Cover, Layer }

fn wind_of(samples: [(Degrees, Knots)]) -> Wind? {
  wind(samples.map(((degrees, knots)) => WindSample { degrees, knots }), [])
}

test "wind on either side of north is from the north" {
  expect wind_of([(350, 10), (10, 11)]) == Wind { direction: 360, knots: 11 }
}

test "a steady wind keeps its direction" {
  tens = each(1..=36)
  expect wind_of([(tens * 10 - 4, 8)]) == Wind { direction: tens * 10, knots: 8 }
}

test "calm and shifting winds have no direction" {
  expect wind_of([(90, 0), (90, 1), (90, 0)]) == Wind { direction: none, knots: 0 }
  expect wind_of([(90, 3), (270, 3)]) == Wind { direction: none, knots: 3 }
}

test "a gust is ten knots or more above the mean" {
  expect wind_of([(270, 10), (270, 28)]) == Wind { direction: 270, knots: 19 }
  expect wind_of([(270, 10), (270, 30)]) == Wind { direction: 270, knots: 20, gust: 30 }
}

test "a smaller peak is a gust too, if it reaches a limit that the mean doesn't" {
  (readings, limits, group): (List<Knots>, List<Int>, Str) = each(
    ([22, 23, 23, 36], [35], "27026G36KT"),
    ([28, 28, 29, 39], [35], "27031G39KT"),
    ([29, 30, 30, 35], [35], "27031G35KT"),
    ([30, 30, 30, 34], [35], "27031KT"),
    ([35, 35, 35, 39], [35], "27036KT"),
    ([35, 35, 35, 39], [39, 35], "27036G39KT"),
    ([34, 35, 35, 35], [35], "27035KT"),
  )

  expect wind(readings.map(knots => WindSample { degrees: 270, knots }), limits)
    == weather_of(group).wind
}

test "the mean wind is between the lightest and the strongest" (samples: List<WindSample>) {
  mean = wind(samples, []) else return
  expect samples.any(sample => sample.knots <= mean.knots)
  expect samples.any(sample => sample.knots >= mean.knots)
}

test "one stray sample doesn't move the visibility, and a tie goes to the worse" {
  expect visibility([9999, 100, 9999]) == 9999
  expect visibility([9999, 400]) == 400
}

test "visibility is rounded down" {
  (measured, reported) = each((49, 0), (799, 750), (899, 800), (4999, 4900), (9998, 9000))
  expect visibility([measured]) == reported
}

test "the sky is the one with the median ceiling, and scattered cloud is no ceiling" {
  low = Sky { layers: [Layer { cover: :broken, base: 4 }] }
  high = Sky { layers: [Layer { cover: :few, base: 2 }, Layer { cover: :overcast, base: 30 }] }
  open = Sky { layers: [Layer { cover: :scattered, base: 1 }] }
  expect sky([open, low, high]) == high
  expect sky([open, low]) == low
  expect sky([open, low, open]) == open
}

// These are small, so that skies often share a ceiling, or their first layers.
type Low = Int where 0 <= it <= 2
type FewLayers = List<(Cover, Low)> where it.size <= 3

// The higher it sorts, the worse the sky. A list sorts below any longer one that starts with it.
fn badness(sample: Sky) -> (Int, List<(Int, Int)>) {
  (-(sample.ceiling() else 1000), sample.layers.map(layer => (-layer.base, Int(layer.cover))))
}

test "the sky is the middle one of any samples, or the worse of the middle two" (
  given: List<FewLayers>,
) {
  samples = given.map(layers => Sky {
    layers: layers.map(((cover, base)) => Layer { cover, base }).sorted_by(layer => layer.base),
  })

  best_first = samples.sorted_by(sample => badness(sample))
  expect sky(samples) == best_first.get(samples.size / 2)
}
