// All of the airfield's sensors, and the weather that they show.
import system { Setting }
import ./bank { Bank, Reading, Verdict }
import ./limits { Limit }
import ./roster { Absence, Sensor }
import ./service { Service }
import ./summary { WindSample }
import ./weather { Metres, Sky, Weather }

pub type Element = wind | visibility | cloud
pub type Sample = wind(WindSample) | visibility(Metres) | cloud(Sky)

pub data Sensors {
  wind: Bank<WindSample>,
  visibility: Bank<Metres>,
  cloud: Bank<Sky>,
  gust_limits: List<Int>,
}

// `sensor` is a position among those of the sample's kind.
pub fn Sensors.record(
  edit self,
  sensor: Size,
  reading: Reading<Sample>,
  now: Moment,
  asked: MonotonicTime,
) -> Verdict {
  // The reading goes to its own sensor with its own time, and the other kinds are left alone.
  claim if reading.value is :wind(value) {
    @wind.is_after_reading(old @wind, sensor, Reading { at: reading.at, value }, now, asked)
  } else {
    identical(@wind, old @wind)
  }

  claim if reading.value is :visibility(value) {
    @visibility.is_after_reading(
      old @visibility,
      sensor,
      Reading { at: reading.at, value },
      now,
      asked,
    )
  } else {
    identical(@visibility, old @visibility)
  }

  claim if reading.value is :cloud(value) {
    @cloud.is_after_reading(old @cloud, sensor, Reading { at: reading.at, value }, now, asked)
  } else {
    identical(@cloud, old @cloud)
  }

  claim @gust_limits == old @gust_limits

  at = reading.at
  match reading.value {
    :wind(value) => @wind.record(sensor, Reading { at, value }, now, asked)
    :visibility(value) => @visibility.record(sensor, Reading { at, value }, now, asked)
    :cloud(value) => @cloud.record(sensor, Reading { at, value }, now, asked)
  }
}

pub fn Sensors.take_out(edit self, element: Element, sensor: Size) {
  match element {
    :wind => @wind.take_out(sensor)
    :visibility => @visibility.take_out(sensor)
    :cloud => @cloud.take_out(sensor)
  }
}

pub fn Sensors.put_back(
  edit self,
  element: Element,
  sensor: Size,
  now: Moment,
  back_at: MonotonicTime?,
) {
  match element {
    :wind => @wind.put_back(sensor, now, back_at)
    :visibility => @visibility.put_back(sensor, now, back_at)
    :cloud => @cloud.put_back(sensor, now, back_at)
  }
}

pub fn Sensors.out_of_service(self, element: Element) -> List<Size> {
  match element {
    :wind => @wind.out_of_service()
    :visibility => @visibility.out_of_service()
    :cloud => @cloud.out_of_service()
  }
}

// What's saved of this element's sensors that are out or have been, given their URLs in order.
pub fn Sensors.absences(self, element: Element, addresses: [Setting]) -> List<Absence> {
  match element {
    :wind => absences_of(element, addresses, @wind.services, value => Sample.wind(value))
    :visibility =>
      absences_of(element, addresses, @visibility.services, value => Sample.visibility(value))
    :cloud => absences_of(element, addresses, @cloud.services, value => Sample.cloud(value))
  }
}

fn absences_of<T>(
  element: Element,
  addresses: [Setting],
  services: [Service<T>],
  to_sample: fn(T) -> Sample,
) -> List<Absence> {
  var found = List<Absence>()
  for position, state in services {
    if not state.is_out and state.absent_until is none { continue }

    // A URL that's listed twice is saved once.
    sensor = Sensor { element, address: "{addresses[position]}" }
    if found.any(absence => absence.sensor == sensor) { continue }
    found.push(Absence {
      sensor,
      until: if state.is_out { none } else { state.absent_until },
      answers: state.answers.map(answer => Reading {
        at: answer.at,
        value: to_sample(answer.value),
      }),
    })
  }

  found
}

// Gives a sensor of a new run the absence that an earlier run saved.
pub fn Sensors.restore(edit self, sensor: Size, absence: Absence) {
  for answer in absence.answers { @remember(sensor, answer) }
  match absence.until {
    none => @take_out(absence.sensor.element, sensor)
    some(until) => @put_back(absence.sensor.element, sensor, until, back_at: none)
  }
}

fn Sensors.remember(edit self, sensor: Size, reading: Reading<Sample>) {
  at = reading.at
  match reading.value {
    :wind(value) => @wind.remember(sensor, Reading { at, value })
    :visibility(value) => @visibility.remember(sensor, Reading { at, value })
    :cloud(value) => @cloud.remember(sensor, Reading { at, value })
  }
}

pub fn Sensors.in_use(self, element: Element, now: Moment) -> Size? {
  match element {
    :wind => @wind.in_use(now)
    :visibility => @visibility.in_use(now)
    :cloud => @cloud.in_use(now)
  }
}

pub fn Sensors.weather(self, now: Moment) -> Weather {
  // A value is missing exactly when it has no fresh sensor behind it.
  claim (result.wind is none) == @wind.is_all_stale(now)
  claim (result.visibility is none) == @visibility.is_all_stale(now)
  claim (result.sky is none) == @cloud.is_all_stale(now)

  claim result.wind?.knots == summary.wind(@wind.samples(now), @gust_limits)?.knots
  claim result.wind?.gust == summary.wind(@wind.samples(now), @gust_limits)?.gust
  claim result.visibility == summary.visibility(@visibility.samples(now))
  claim result.sky == summary.sky(@cloud.samples(now))

  // The wind is past a gust limit exactly when a sample reaches it.
  claim every value in @gust_limits {
    Limit { measure: :gust_knots, value }.is_crossed(result)
      == @wind.samples(now).any(sample => sample.knots >= value)
  }

  Weather {
    wind: summary.wind(@wind.samples(now), @gust_limits),
    visibility: summary.visibility(@visibility.samples(now)),
    sky: summary.sky(@cloud.samples(now)),
  }
}
