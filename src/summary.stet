// Turns one sensor's recent samples into the value that a bulletin reports.
import ./weather { Bearing, Knots, Metres, Sky, Wind }

// A peak this far above the mean is reported as a gust.
const gust_margin_knots = 10

pub type Degrees = Int where 0 <= it <= 360
pub data WindSample { degrees: Degrees, knots: Knots }

pub fn wind(samples: [WindSample]) -> Wind? {
  claim (result is none) == samples.is_empty()

  peak = try samples.map(sample => sample.knots).max()
  mean = (samples.sum(sample => sample.knots) + samples.size / 2) / samples.size
  Wind {
    direction: if mean == 0 { none } else { mean_direction(samples) },
    knots: mean,
    gust: if peak >= mean + gust_margin_knots { peak } else { none },
  }
}

// Adds the samples as vectors, so that 350° and 010° make north. The wind is variable if half of it
// or more cancels out.
fn mean_direction(samples: [WindSample]) -> Bearing? {
  var east = 0.0, north = 0.0, total = 0.0
  for sample in samples {
    angle = F64(sample.degrees).to_radians()
    east += F64(sample.knots) * angle.sin()
    north += F64(sample.knots) * angle.cos()
    total += F64(sample.knots)
  }

  if east.hypot(north) <= total / 2.0 { return none }
  tens = (east.atan2(north).to_degrees() / 10.0).round().to_int() else panic("an angle is finite")
  if tens <= 0 { 360 + tens * 10 } else { tens * 10 }
}

// The median, or the lower of the middle two, rounded down to a step that METAR reports.
pub fn visibility(samples: [Metres]) -> Metres? {
  claim (result is none) == samples.is_empty()

  if samples.is_empty() { return none }
  round_down_to_step(samples.sorted()[(samples.size - 1) / 2])
}

fn round_down_to_step(metres: Metres) -> Metres {
  step = match metres {
    0..=799 => 50
    800..=4999 => 100
    5000..=9998 => 1000
    else => 1
  }

  metres - metres % step
}

// The sample with the median ceiling, or the lower of the middle two.
pub fn sky(samples: [Sky]) -> Sky? {
  claim (result is none) == samples.is_empty()

  if samples.is_empty() { return none }
  lowest_first = samples.sorted_by(sample => sample.ceiling() else Int.max_value())
  lowest_first[(samples.size - 1) / 2]
}
