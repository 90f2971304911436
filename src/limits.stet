// The office's thresholds, and whether a change in the weather calls for a special bulletin.
import ./weather { Weather, Wind, ten_km_or_more }

pub type Measure = wind_knots | gust_knots | visibility_metres | ceiling_feet
pub data Limit { measure: Measure, value: Int }

spec fn is_perfect_day(seen: Weather) -> Bool {
  seen.wind is some(Wind { knots: 0, gust: none, .. })
    and seen.visibility == 9999
    and seen.sky is some(sky)
    and sky.layers.is_empty()
}

// Whether the weather is on the bad side of this limit. A missing value is on neither side.
pub fn Limit.is_crossed(self, seen: Weather) -> Bool {
  // Wind crosses a limit by reaching it, and visibility and cloud by falling below it.
  claim if @measure is :wind_knots { result == (seen.wind is some(wind) and wind.knots >= @value) }
  claim if @measure is :gust_knots {
    result == match seen.wind {
      some(Wind { gust: some(peak), .. }) => peak >= @value
      some(steady) => steady.knots >= @value
      none => false
    }
  }

  claim if @measure is :visibility_metres {
    result == (seen.visibility is some(metres) and metres < @value and metres != 9999)
  }

  claim if @measure is :ceiling_feet {
    result
      == (seen.sky is some(sky) and any layer in sky.layers {
        layer.cover is :broken | :overcast and layer.base * 100 < @value
      })
  }

  // A perfect day crosses no limit. If it did, no weather could worsen past that one. This follows
  // from the claims above, and stays to catch a mistake that they share with the code.
  claim if @value > 0 and is_perfect_day(seen) { not result }

  match @measure {
    :wind_knots => seen.wind is some(wind) and wind.knots >= @value
    :gust_knots => seen.wind is some(wind) and (wind.gust else wind.knots) >= @value
    :visibility_metres => seen.visibility is some(metres) and metres < min(@value, ten_km_or_more)
    :ceiling_feet => seen.sky is some(sky) and sky.ceiling() is some(base) and base * 100 < @value
  }
}

pub fn Limit.is_clear(self, seen: Weather) -> Bool {
  // A sensor that has failed is never taken for good weather.
  claim if seen.wind is none and @measure is :wind_knots | :gust_knots { not result }
  claim if seen.visibility is none and @measure is :visibility_metres { not result }
  claim if seen.sky is none and @measure is :ceiling_feet { not result }
  claim if @is_crossed(seen) { not result }

  // A value that's known is on one side or the other, whatever else is missing.
  claim if seen.wind is not none and @measure is :wind_knots | :gust_knots {
    result or @is_crossed(seen)
  }

  claim if seen.visibility is not none and @measure is :visibility_metres {
    result or @is_crossed(seen)
  }

  claim if seen.sky is not none and @measure is :ceiling_feet { result or @is_crossed(seen) }

  is_known = match @measure {
    :wind_knots | :gust_knots => seen.wind is not none
    :visibility_metres => seen.visibility is not none
    :ceiling_feet => seen.sky is not none
  }

  is_known and not @is_crossed(seen)
}

// `better_since` is set while the weather is clear of a limit that was reported as crossed.
pub data Watch { limit: Limit, better_since: Moment? = none }

pub type Lookout {
  pub readonly watches: List<Watch>,
  pub readonly improvement_time: Duration,
  pub readonly last_look: Moment? = none,
}
  // No timer starts in the future, even after the clock is set back.
  claim every watch in @watches {
    if watch.better_since is some(since) { @last_look is some(last) and since <= last }
  }

// After a longer gap between two looks, nobody can say that an improvement had no break in it.
const longest_gap = 30s

pub fn Lookout.new(limits: [Limit], improvement_time: Duration) -> Lookout {
  claim result.watches == limits.map(limit => Watch { limit })
  claim result.improvement_time == improvement_time

  Lookout { watches: limits.map(limit => Watch { limit }), improvement_time }
}

pub fn Lookout.limits(self) -> List<Limit> { @watches.map(watch => watch.limit) }

pub spec fn Lookout.has_just_looked(self, now: Moment) -> Bool {
  @last_look is some(last) and 0s <= now - last <= 30s
}

// Whether this is what `before` has to become, by one look at the weather.
pub spec fn Lookout.is_after_look(
  self,
  before: Lookout,
  reported: Weather,
  current: Weather,
  now: Moment,
  withdrawn: [Limit],
) -> Bool {
  @improvement_time == before.improvement_time
    and @last_look == now
    and @watches.size == before.watches.size
    and every at, watch in @watches {
      watch.limit == before.watches[at].limit
        and if not (watch.limit.is_crossed(reported) and watch.limit.is_clear(current)) {
          watch.better_since is none
        } else if withdrawn.has(watch.limit) {
          watch.better_since == now
        } else if before.has_just_looked(now) and before.watches[at].better_since is some(since) {
          watch.better_since == since
        } else {
          watch.better_since == now
        }
    }
}

// Starts, continues or breaks off the timing of each improvement. Those that have just been
// withdrawn are timed afresh.
pub fn Lookout.look(
  edit self,
  reported: Weather,
  current: Weather,
  now: Moment,
  withdrawn: [Limit] = [],
) {
  // Any relapse or missing value stops a timer, and none is backdated. It keeps its start for as
  // long as the looks are at most 30 s apart, and only for so long.
  claim @is_after_look(old self, reported, current, now, withdrawn)

  is_unbroken = @last_look is some(last) and last.is_within_last(longest_gap, now)
  @last_look = now
  for edit watch in @watches {
    if not (watch.limit.is_crossed(reported) and watch.limit.is_clear(current)) {
      watch.better_since = none
    } else if watch.better_since is none or not is_unbroken or withdrawn.has(watch.limit) {
      watch.better_since = now
    }
  }
}

// A limit that's crossed in `put_to_observer` already has a draft waiting, even if the observer has
// amended it out of `reported`.
pub fn Lookout.has_worsened(
  self,
  reported: Weather,
  current: Weather,
  put_to_observer: Weather = Weather {},
) -> Bool {
  @watches.any(watch => {
    watch.limit.is_crossed(current)
      and not watch.limit.is_crossed(reported)
      and not watch.limit.is_crossed(put_to_observer)
  })
}

// This watch's timer has run for the set time, and so has every other that's running on its
// measure.
pub spec fn Lookout.has_lasted(self, watch: Watch, now: Moment) -> Bool {
  watch.better_since is not none and every other in @watches {
    if other.limit.measure == watch.limit.measure and other.better_since is some(since) {
      now - since >= @improvement_time
    }
  }
}

// A measure has to have been clear of every limit that it has passed for the whole time. Otherwise
// ten minutes of thinner fog would let a moment of clear air be announced.
pub fn Lookout.has_improved(self, now: Moment) -> Bool {
  claim result == any watch in @watches { @has_lasted(watch, now) }

  not @cleared(now).is_empty()
}

// The limits whose improvement has lasted.
pub fn Lookout.cleared(self, now: Moment) -> List<Limit> {
  claim every limit in result {
    any watch in @watches { watch.limit == limit and @has_lasted(watch, now) }
  }

  claim every watch in @watches {
    if @has_lasted(watch, now) { result.has(watch.limit) }
  }

  lasted = @watches.filter(
    watch => watch.better_since is not none and @has_settled(watch.limit.measure, now)
  )
  lasted.map(watch => watch.limit)
}

fn Lookout.has_settled(self, measure: Measure, now: Moment) -> Bool {
  not @watches.any(watch => {
    watch.limit.measure == measure
      and watch.better_since is some(since)
      and now - since < @improvement_time
  })
}
