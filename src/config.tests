test "the defaults are those in the README" {
  instrument = Instrument { sensors: ["http://sensor.example/"] }
  office = Config {
    station: "EGXX",
    deliver_to: "http://receiver.example/",
    wind: instrument,
    visibility: instrument,
    cloud: instrument,
    limits: Thresholds {},
  }

  duty = office.new_desk()
  expect duty.routine == Schedule { period: 30m, offset: 0s } and duty.amend_time == 2m
  expect duty.lookout.watches.is_empty() and duty.lookout.improvement_time == 10m
  expect office.poll_every.duration() == 10s and office.stale_after.duration() == 1m
  expect instrument.window.duration() == 2m
}
