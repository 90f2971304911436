import ./bank { Reading }
import ./helpers { nine_o_clock, weather_of }
import ./ledger { Ledger }
import ./sensors { Sample }
import ./summary { WindSample }

fn office_with(limits: Thresholds) -> Config {
  instrument = Instrument { sensors: ["http://sensor.example/"] }
  Config {
    station: "EGXX",
    deliver_to: "http://receiver.example/",
    wind: instrument,
    visibility: instrument,
    cloud: instrument,
    limits,
  }
}

test "the defaults are those in the README" {
  office = office_with(Thresholds {})
  duty = office.new_desk()
  expect duty.routine == Schedule { period: 30m, offset: 0s } and duty.amend_time == 2m
  expect duty.lookout.watches.is_empty() and duty.lookout.improvement_time == 10m
  expect office.poll_every.duration() == 10s and office.stale_after.duration() == 1m
  expect office.wind.window.duration() == 2m and duty.longest_hold == 2h
  expect duty.most_cloud_layers == 3
}

// The range is small, so that means, peaks and limits often fall close together.
type Speed = Int where 0 <= it <= 50

test "a drafted wind is past a gust limit exactly when a reading reaches it, and its text says so" (
  gust_knots: List<Speed>,
  readings: List<Speed>,
) {
  office =
    office_with(Thresholds { gust_knots: gust_knots.filter_map(knots => Threshold.of(knots)) })
  var airfield = office.new_sensors(), duty = office.new_desk(), book = Ledger.new()
  var now = nine_o_clock
  for knots in readings {
    now += 1ms
    reading = Reading { at: now, value: Sample.wind(WindSample { degrees: 270, knots }) }
    expect airfield.record(0, reading, now, Clock.monotonic()) == :kept
  }

  draft = duty.advance(edit book, airfield.weather(now), now).drafted else panic("a routine is due")
  shown = weather_of(draft.bulletin.text().words().list()[4])
  for watch in duty.lookout.watches {
    is_reached = readings.any(knots => knots >= watch.limit.value)
    expect watch.limit.is_crossed(draft.as_drafted) == is_reached
    expect watch.limit.is_crossed(shown) == is_reached
  }
}
