// All of the airfield's sensors, and the weather that they show.
import ./bank { Bank, Reading, Verdict }
import ./limits { Limit }
import ./summary { WindSample }
import ./weather { Metres, Sky, Weather }

pub type Element = wind | visibility | cloud
pub type Sample = wind(WindSample) | visibility(Metres) | cloud(Sky)

pub data Sensors {
  wind: Bank<WindSample>,
  visibility: Bank<Metres>,
  cloud: Bank<Sky>,
  gust_limits: List<Int>,
}

// `sensor` is a position among those of the sample's kind.
pub fn Sensors.record(
  edit self,
  sensor: Size,
  reading: Reading<Sample>,
  now: Moment,
  asked: MonotonicTime,
) -> Verdict {
  // The reading goes to its own sensor with its own time, and the other kinds are left alone.
  claim if reading.value is :wind(value) {
    @wind.is_after_reading(old @wind, sensor, Reading { at: reading.at, value }, now, asked)
  } else {
    identical(@wind, old @wind)
  }

  claim if reading.value is :visibility(value) {
    @visibility.is_after_reading(
      old @visibility,
      sensor,
      Reading { at: reading.at, value },
      now,
      asked,
    )
  } else {
    identical(@visibility, old @visibility)
  }

  claim if reading.value is :cloud(value) {
    @cloud.is_after_reading(old @cloud, sensor, Reading { at: reading.at, value }, now, asked)
  } else {
    identical(@cloud, old @cloud)
  }

  claim @gust_limits == old @gust_limits

  at = reading.at
  match reading.value {
    :wind(value) => @wind.record(sensor, Reading { at, value }, now, asked)
    :visibility(value) => @visibility.record(sensor, Reading { at, value }, now, asked)
    :cloud(value) => @cloud.record(sensor, Reading { at, value }, now, asked)
  }
}

pub fn Sensors.take_out(edit self, element: Element, sensor: Size) {
  match element {
    :wind => @wind.take_out(sensor)
    :visibility => @visibility.take_out(sensor)
    :cloud => @cloud.take_out(sensor)
  }
}

// Returns the time that the sensor's readings have to be dated after.
pub fn Sensors.put_back(
  edit self,
  element: Element,
  sensor: Size,
  now: Moment,
  back_at: MonotonicTime,
) -> Moment {
  match element {
    :wind => @wind.put_back(sensor, now, back_at)
    :visibility => @visibility.put_back(sensor, now, back_at)
    :cloud => @cloud.put_back(sensor, now, back_at)
  }
}

// What a sensor has answered while it was out of service, oldest first.
pub fn Sensors.answers(self, element: Element, sensor: Size) -> List<Reading<Sample>> {
  match element {
    :wind => @wind.services[sensor].answers.map(each => Reading {
      at: each.at,
      value: Sample.wind(each.value),
    })
    :visibility => @visibility.services[sensor].answers.map(each => Reading {
      at: each.at,
      value: Sample.visibility(each.value),
    })
    :cloud => @cloud.services[sensor].answers.map(each => Reading {
      at: each.at,
      value: Sample.cloud(each.value),
    })
  }
}

// Gives back one of those from an earlier run.
pub fn Sensors.remember(edit self, sensor: Size, reading: Reading<Sample>) {
  at = reading.at
  match reading.value {
    :wind(value) => @wind.remember(sensor, Reading { at, value })
    :visibility(value) => @visibility.remember(sensor, Reading { at, value })
    :cloud(value) => @cloud.remember(sensor, Reading { at, value })
  }
}

pub fn Sensors.in_use(self, element: Element, now: Moment) -> Size? {
  match element {
    :wind => @wind.in_use(now)
    :visibility => @visibility.in_use(now)
    :cloud => @cloud.in_use(now)
  }
}

pub fn Sensors.weather(self, now: Moment) -> Weather {
  // A value is missing exactly when it has no fresh sensor behind it.
  claim (result.wind is none) == @wind.is_all_stale(now)
  claim (result.visibility is none) == @visibility.is_all_stale(now)
  claim (result.sky is none) == @cloud.is_all_stale(now)

  claim result.wind?.knots == summary.wind(@wind.samples(now), @gust_limits)?.knots
  claim result.wind?.gust == summary.wind(@wind.samples(now), @gust_limits)?.gust
  claim result.visibility == summary.visibility(@visibility.samples(now))
  claim result.sky == summary.sky(@cloud.samples(now))

  // The wind is past a gust limit exactly when a sample reaches it.
  claim every value in @gust_limits {
    Limit { measure: :gust_knots, value }.is_crossed(result)
      == @wind.samples(now).any(sample => sample.knots >= value)
  }

  Weather {
    wind: summary.wind(@wind.samples(now), @gust_limits),
    visibility: summary.visibility(@visibility.samples(now)),
    sky: summary.sky(@cloud.samples(now)),
  }
}
