// Turns one sensor's recent samples into the value that a bulletin reports.
import ./layers
import ./weather { Bearing, Knots, Metres, Sky, Wind }

// A peak this far above the mean is reported as a gust, whatever the limits.
const gust_margin_knots = 10

pub type Degrees = Int where 0 <= it <= 360
pub data WindSample { degrees: Degrees, knots: Knots }

pub fn wind(samples: [WindSample], gust_limits: [Int]) -> Wind? {
  claim (result is none) == samples.is_empty()

  // The speed is the mean to the nearest knot.
  claim if result is some(mean) {
    -samples.size
      < 2 * (mean.knots * samples.size - samples.sum(sample => sample.knots))
      <= samples.size
  }

  // A gust is the peak, if that's 10 kt or more above the mean or reaches a limit that it doesn't.
  claim if result is some(mean) {
    if mean.gust is some(gust) {
      (gust >= mean.knots + 10 or gust_limits.any(limit => mean.knots < limit <= gust))
        and samples.any(sample => sample.knots == gust)
        and samples.all(sample => sample.knots <= gust)
    } else {
      samples.all(sample => sample.knots < mean.knots + 10) and every limit in gust_limits {
        limit <= mean.knots or samples.all(sample => sample.knots < limit)
      }
    }
  }

  peak = try samples.map(sample => sample.knots).max()
  mean = (samples.sum(sample => sample.knots) + samples.size / 2) / samples.size
  is_gusty = peak >= mean + gust_margin_knots or gust_limits.any(limit => mean < limit <= peak)
  Wind {
    direction: if mean == 0 { none } else { mean_direction(samples) },
    knots: mean,
    gust: if is_gusty { peak } else { none },
  }
}

// Adds the samples as vectors, so that 350° and 010° make north. The wind is variable if half of it
// or more cancels out.
fn mean_direction(samples: [WindSample]) -> Bearing? {
  var east = 0.0, north = 0.0, total = 0.0
  for sample in samples {
    angle = F64(sample.degrees).to_radians()
    east += F64(sample.knots) * angle.sin()
    north += F64(sample.knots) * angle.cos()
    total += F64(sample.knots)
  }

  if east.hypot(north) <= total / 2.0 { return none }
  tens = (east.atan2(north).to_degrees() / 10.0).round().to_int() else panic("an angle is finite")
  if tens <= 0 { 360 + tens * 10 } else { tens * 10 }
}

pub spec fn is_step(metres: Int) -> Bool {
  metres == 9999
    or metres % 1000 == 0
    or (metres < 5000 and metres % 100 == 0)
    or (metres < 800 and metres % 50 == 0)
}

// The median, or the lower of the middle two, rounded down to a step that METAR reports.
pub fn visibility(samples: [Metres]) -> Metres? {
  claim (result is none) == samples.is_empty()

  // Most of the samples are at least as good as the result, and no higher step has that support.
  claim if result is some(metres) {
    is_step(metres) and 2 * samples.count(sample => sample >= metres) > samples.size
  }

  claim if result is some(metres) {
    every higher: Metres {
      if is_step(higher) and higher > metres {
        2 * samples.count(sample => sample >= higher) <= samples.size
      }
    }
  }

  if samples.is_empty() { return none }
  median = samples.sorted()[(samples.size - 1) / 2]
  prove 2 * samples.count(sample => sample > median) <= samples.size

  round_down_to_step(median)
}

fn round_down_to_step(metres: Metres) -> Metres {
  claim is_step(result) and result <= metres
  claim every higher: Metres {
    if is_step(higher) and higher > result { higher > metres }
  }

  step = match metres {
    0..=799 => 50
    800..=4999 => 100
    5000..=9998 => 1000
    else => 1
  }

  metres - metres % step
}

// A sky with no ceiling is better than any that has one.
pub spec fn headroom(sample: Sky) -> Int { sample.ceiling() else Int.max_value() }

// A lower ceiling is worse. Between equal ones the first layer that differs decides, and a sky that
// runs out of layers first is the better.
fn is_worse(one: Sky, other: Sky) -> Bool {
  ceiling = one.ceiling() else Int.max_value()
  other_ceiling = other.ceiling() else Int.max_value()
  if ceiling != other_ceiling { return ceiling < other_ceiling }

  for at, layer in one.layers {
    rival = other.layers.get(at) else return true
    if layer != rival { return layers.outranks(layer, rival) }
  }

  false
}

// The middle sample, or the worse of the middle two.
pub fn sky(samples: [Sky]) -> Sky? {
  claim (result is none) == samples.is_empty()
  claim if result is some(chosen) {
    samples.has(chosen)
      and 2 * samples.count(sample => headroom(sample) >= headroom(chosen)) > samples.size
      and 2 * samples.count(sample => headroom(sample) > headroom(chosen)) <= samples.size
  }

  // A sky that over half of the samples show is the one chosen, whatever their order.
  claim every usual in samples {
    if 2 * samples.count(sample => sample == usual) > samples.size { result == usual }
  }

  // No pilot is told that there's no cloud, unless over half of the samples have none.
  claim if result is some(chosen) and chosen.layers.is_empty() {
    2 * samples.count(sample => sample.layers.is_empty()) > samples.size
  }

  if samples.is_empty() { return none }
  proof can_be_sorted(samples)
  var worst_first = samples.list()
  worst_first.sort_with((one, other) => is_worse(one, other))
  middle = worst_first[(samples.size - 1) / 2]
  prove every sample in samples {
    headroom(sample) == headroom(middle)
      or is_worse(sample, middle) == (headroom(sample) < headroom(middle))
  }

  prove 2 * samples.count(sample => is_worse(sample, middle)) < samples.size
  prove 2 * samples.count(sample => is_worse(middle, sample)) <= samples.size
  proof middle_is_usual(samples, middle)
  middle
}

// No skies are each worse than the next in a circle, so the sort puts them in order.
proof fn can_be_sorted(samples: [Sky]) {
  claim is_strict_weak_order(samples, (one, other) => is_worse(one, other))
}

// Neither side of the middle has room for a majority, and only a clear sky is as good as a clear
// one.
proof fn middle_is_usual(samples: [Sky], middle: Sky) {
  require 2 * samples.count(sample => is_worse(sample, middle)) < samples.size
  require 2 * samples.count(sample => is_worse(middle, sample)) <= samples.size
  claim every usual in samples {
    if 2 * samples.count(sample => sample == usual) > samples.size { middle == usual }
  }

  claim if middle.layers.is_empty() {
    2 * samples.count(sample => sample.layers.is_empty()) > samples.size
  }

  if middle.layers.is_empty() {
    count_same(samples, sample => not is_worse(sample, middle), sample => sample.layers.is_empty())
  }
}
