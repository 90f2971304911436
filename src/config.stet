// The office's config file.
import json { Json }
import settings
import system { Setting }
import time { NanoDuration }
import ./bank { Bank }
import ./bulletin { Station }
import ./desk { Desk }
import ./limits { Limit, Lookout }
import ./schedule { Schedule }
import ./sensors { Element, Sensors }
import ./weather { LayerCount }

pub data Config {
  station: Station,
  deliver_to: Setting,
  wind: Instrument,
  visibility: Instrument,
  cloud: Instrument,
  limits: Thresholds,
  most_cloud_layers: LayerCount = 3,
  routine_every: Span = NanoDuration.of(30m),
  routine_offset: NanoDuration = NanoDuration.of(0s),
  amend_time: Span = NanoDuration.of(2m),
  improvement_time: Span = NanoDuration.of(10m),
  longest_hold: Span = NanoDuration.of(2h),
  poll_every: Span = NanoDuration.of(10s),
  stale_after: Span = NanoDuration.of(1m),
}
  where NanoDuration.of(24h).ns % routine_every.ns == 0, "routine_every must divide a day",
    0s <= routine_offset.duration() < routine_every.duration(),
    "routine_offset must be from 0s up to routine_every",
    amend_time.ns < routine_every.ns, "amend_time must be less than routine_every",
    poll_every.ns < stale_after.ns, "poll_every must be less than stale_after",
    is_url(deliver_to), "deliver_to must be an http or https URL"

pub Config is Json

pub type Span = NanoDuration where 1s <= it.duration() <= 24h, "must be from 1s to 24h"
pub type Threshold = Int where it > 0

// The first sensor is the main one, and the rest are its backups, in order.
pub data Instrument { sensors: List<Setting>, window: Span = NanoDuration.of(2m) }
  where not sensors.is_empty(), "must list at least one sensor",
    sensors.all(address => is_url(address)), "each sensor must be an http or https URL"

pub data Thresholds {
  wind_knots: List<Threshold> = [],
  gust_knots: List<Threshold> = [],
  visibility_metres: List<Threshold> = [],
  ceiling_feet: List<Threshold> = [],
}

fn is_url(address: Setting) -> Bool { settings.parse_url(address) is not none }

pub fn url(address: Setting) -> Url {
  settings.parse_url(address) else panic("the config was checked")
}

pub fn Config.addresses(self, element: Element) -> [Setting] {
  match element {
    :wind => @wind.sensors
    :visibility => @visibility.sensors
    :cloud => @cloud.sensors
  }
}

// A URL may be listed more than once, or no longer at all.
pub fn Config.positions(self, element: Element, address: Str) -> List<Size> {
  var found = List<Size>()
  for position, listed in @addresses(element) {
    if listed == address { found.push(position) }
  }

  found
}

pub spec fn Config.sets_up<T>(self, sensors: Bank<T>, instrument: Instrument) -> Bool {
  sensors.histories.size == instrument.sensors.size
    and sensors.histories.all(history => history.is_empty())
    and sensors.stale_after == @stale_after.duration()
    and sensors.window == instrument.window.duration()
}

pub fn Config.new_sensors(self) -> Sensors {
  claim @sets_up(result.wind, @wind)
    and @sets_up(result.visibility, @visibility)
    and @sets_up(result.cloud, @cloud)
  claim every value: Int {
    result.gust_limits.has(value) == @limits.has(Limit { measure: :gust_knots, value })
  }

  Sensors {
    wind: @new_bank(@wind),
    visibility: @new_bank(@visibility),
    cloud: @new_bank(@cloud),
    gust_limits: @limits.gust_knots.map(knots => Int(knots)),
  }
}

fn Config.new_bank<T>(self, instrument: Instrument) -> Bank<T> {
  Bank<T>.new(instrument.sensors.size, @stale_after.duration(), instrument.window.duration())
}

pub spec fn Thresholds.has(self, limit: Limit) -> Bool {
  match limit.measure {
    :wind_knots => @wind_knots.any(value => value == limit.value)
    :gust_knots => @gust_knots.any(value => value == limit.value)
    :visibility_metres => @visibility_metres.any(value => value == limit.value)
    :ceiling_feet => @ceiling_feet.any(value => value == limit.value)
  }
}

pub fn Config.new_desk(self) -> Desk {
  // Any config that passes its checks makes a desk.
  claim never panics

  // It watches every limit that the office set, each for its own measure, and no other.
  claim every watch in result.lookout.watches {
    @limits.has(watch.limit) and watch.better_since is none
  }

  claim every limit: Limit {
    if @limits.has(limit) { result.lookout.watches.any(watch => watch.limit == limit) }
  }

  claim result.routine.period == @routine_every.duration()
    and result.routine.offset == @routine_offset.duration()
  claim result.lookout.improvement_time == @improvement_time.duration()
  claim result.station == @station and result.amend_time == @amend_time.duration()
  claim result.longest_hold == @longest_hold.duration()
  claim result.most_cloud_layers == @most_cloud_layers

  thresholds = @limits.wind_knots.map(value => Limit { measure: :wind_knots, value })
    + @limits.gust_knots.map(value => Limit { measure: :gust_knots, value })
    + @limits.visibility_metres.map(value => Limit { measure: :visibility_metres, value })
    + @limits.ceiling_feet.map(value => Limit { measure: :ceiling_feet, value })

  Desk {
    station: @station,
    routine: Schedule { period: @routine_every.duration(), offset: @routine_offset.duration() },
    amend_time: @amend_time.duration(),
    longest_hold: @longest_hold.duration(),
    most_cloud_layers: @most_cloud_layers,
    lookout: Lookout.new(thresholds, @improvement_time.duration()),
  }
}
