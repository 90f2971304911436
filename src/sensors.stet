// All of the airfield's sensors, and the weather that they show.
import ./bank { Bank, Reading }
import ./summary { WindSample }
import ./weather { Metres, Sky, Weather }

pub type Element = wind | visibility | cloud
pub type Sample = wind(WindSample) | visibility(Metres) | cloud(Sky)

pub data Sensors { wind: Bank<WindSample>, visibility: Bank<Metres>, cloud: Bank<Sky> }

// `sensor` is a position among those of the sample's kind. Returns false if the reading isn't
// fresh.
pub fn Sensors.record(edit self, sensor: Size, reading: Reading<Sample>, now: Moment) -> Bool {
  at = reading.at
  match reading.value {
    :wind(value) => @wind.record(sensor, Reading { at, value }, now)
    :visibility(value) => @visibility.record(sensor, Reading { at, value }, now)
    :cloud(value) => @cloud.record(sensor, Reading { at, value }, now)
  }
}

pub fn Sensors.in_use(self, element: Element, now: Moment) -> Size? {
  match element {
    :wind => @wind.in_use(now)
    :visibility => @visibility.in_use(now)
    :cloud => @cloud.in_use(now)
  }
}

pub fn Sensors.weather(self, now: Moment) -> Weather {
  // A value is missing exactly when it has no fresh sensor behind it.
  claim (result.wind is none) == @wind.is_all_stale(now)
  claim (result.visibility is none) == @visibility.is_all_stale(now)
  claim (result.sky is none) == @cloud.is_all_stale(now)

  Weather {
    wind: summary.wind(@wind.samples(now)),
    visibility: summary.visibility(@visibility.samples(now)),
    sky: summary.sky(@cloud.samples(now)),
  }
}
