// The recent readings of the sensors that measure one thing: a main one, and then its backups.
import ./service { Service, allowed_skew }

// `at` is the sensor's own time for the reading, so one that repeats itself goes stale.
pub data Reading<T> { at: Moment, value: T }

// What becomes of a reading that a sensor answers with.
pub type Verdict =
  | kept       // It joins its sensor's window.
  | not_fresh  // It's already stale, or is from the future.
  | spoiled    // It's fresh, but is from while its sensor was out of service.

// Each sensor has a history of its own, oldest first, so a backup takes over with a full window.
pub type Bank<T> {
  pub readonly histories: List<List<Reading<T>>>,
  pub readonly services: List<Service<T>>,
  pub readonly stale_after: Duration,
  pub readonly window: Duration,
}
  claim every history in @histories {
    every i in 0..history.size {
      every j in 0..i { history[j].at < history[i].at }
    }
  }

  // A sensor that's out of service has no readings, so it's never fresh, and comes back with none.
  claim @services.size == @histories.size
  claim every sensor, state in @services {
    if state.is_out { @histories[sensor].is_empty() }
  }

pub fn Bank.new<T>(sensor_count: Size, stale_after: Duration, window: Duration) -> Bank<T> {
  Bank {
    histories: List.filled_by(sensor_count, _ => List<Reading<T>>()),
    services: List.filled_by(sensor_count, _ => Service<T>.new()),
    stale_after,
    window,
  }
}

pub spec fn Bank.has_fresh_reading(self, sensor: Int, now: Moment) -> Bool {
  0 <= sensor < @histories.size
    and @histories[sensor].last() is some(latest)
    and -5s <= now - latest.at <= @stale_after
}

pub spec fn Bank.is_all_stale(self, now: Moment) -> Bool {
  every sensor in 0..@histories.size { not @has_fresh_reading(sensor, now) }
}

fn Bank.is_fresh(self, at: Moment, now: Moment) -> Bool {
  -allowed_skew <= now - at <= @stale_after
}

// Whether this is what `before` has to become when it's offered a reading. A fresh one takes its
// place among its sensor's, after those of the window before it, unless it's from while that sensor
// was out of service. Nothing else changes.
pub spec fn Bank.is_after_reading<T: Equal>(
  self,
  before: Bank<T>,
  sensor: Int,
  reading: Reading<T>,
  now: Moment,
  asked: MonotonicTime,
) -> Bool {
  is_fresh = -5s <= now - reading.at <= before.stale_after
  @stale_after == before.stale_after
    and @window == before.window
    and @histories.size == before.histories.size
    and every each, state in before.services {
      if each == sensor {
        @services[each].is_after_answer(state, reading, is_fresh, asked, now)
      } else {
        identical(@services[each], state)
      }
    }
    and every each, history in before.histories {
      if each == sensor and is_fresh and before.services[each].counts(reading, asked, now) {
        identical(
          @histories[each],
          history.filter(earlier => reading.at - @window < earlier.at < reading.at)
            + [reading]
            + history.filter(later => later.at > reading.at and now - later.at >= -5s),
        )
      } else {
        identical(@histories[each], history)
      }
    }
}

// `asked` is when the request that got this reading was made.
pub fn Bank.record<T: Copy + Equal + Owned>(
  edit self,
  sensor: Size,
  take reading: Reading<T>,
  now: Moment,
  asked: MonotonicTime,
) -> Verdict {
  require sensor < @histories.size
  claim (result is not :not_fresh) == (-5s <= now - old reading.at <= @stale_after)
  claim if result is not :not_fresh {
    (result is :kept) == (old @services)[sensor].counts(old reading, asked, now)
  }

  claim @is_after_reading(old self, sensor, old reading, now, asked)

  // The rest follow from `is_after_reading`. That mirrors the code, so they stay as checks on it.

  // A good reading brings its sensor back, and no reading puts a working sensor out of use.
  claim if result is :kept { @has_fresh_reading(sensor, now) }
  claim every each in 0..@histories.size {
    if (old self).has_fresh_reading(each, now) { @has_fresh_reading(each, now) }
  }

  // A reading is only forgotten once it's a window old, or if the clock now puts it in the future.
  claim every known in (old @histories)[sensor] {
    if known.at > old reading.at - @window and now - known.at >= -5s {
      @histories[sensor].any(kept => kept.at == known.at)
    }
  }

  is_fresh = @is_fresh(reading.at, now)
  if not @services[sensor].admit(reading, is_fresh, asked, now) {
    return if is_fresh { :spoiled } else { :not_fresh }
  }

  // This also drops an earlier copy of the reading, and any that a clock that was set back has left
  // in the future.
  window_start = reading.at - @window
  before = @histories[sensor].filter(earlier => window_start < earlier.at < reading.at)
  after = @histories[sensor].filter(later => later.at > reading.at and @is_fresh(later.at, now))
  @histories[sensor] = before + [reading] + after
  :kept
}

pub spec fn Bank.differs_only_in(self, sensor: Int, before: Bank<T>) -> Bool {
  @stale_after == before.stale_after
    and @window == before.window
    and @histories.size == before.histories.size
    and every each, history in before.histories {
      each == sensor
        or (identical(@histories[each], history)
          and identical(@services[each], before.services[each]))
    }
}

pub fn Bank.take_out(edit self, sensor: Size) {
  require sensor < @histories.size
  claim @differs_only_in(sensor, old self) and @services[sensor].is_out
  claim identical(@services[sensor].answers, (old @services)[sensor].answers)

  @histories[sensor].clear()
  @services[sensor].take_out()
}

pub fn Bank.put_back(edit self, sensor: Size, now: Moment, back_at: MonotonicTime?) {
  require sensor < @histories.size
  claim @differs_only_in(sensor, old self) and not @services[sensor].is_out
  claim identical(@histories, old @histories)
  claim @services[sensor].is_after_return((old @services)[sensor], now, back_at)

  @services[sensor].put_back(now, back_at)
}

// Notes what a sensor answered while it was out of service in an earlier run.
pub fn Bank.remember<T: Copy + Equal + Owned>(edit self, sensor: Size, reading: Reading<T>) {
  require sensor < @histories.size

  @services[sensor].remember(reading)
}

// The positions of the sensors that are out of service.
pub fn Bank.out_of_service(self) -> List<Size> {
  var found = List<Size>()
  for sensor, state in @services {
    if state.is_out { found.push(sensor) }
  }

  found
}

// The position of the first sensor that's fresh.
pub fn Bank.in_use(self, now: Moment) -> Size? {
  claim (result is none) == @is_all_stale(now)
  claim if result is some(chosen) {
    @has_fresh_reading(chosen, now)
      and every sensor in 0..chosen { not @has_fresh_reading(sensor, now) }
  }

  // This follows only while a sensor that's out keeps no readings, so it's claimed by itself.
  claim if result is some(chosen) { not @services[chosen].is_out }

  @histories.find_where(history => history.last() is some(latest) and @is_fresh(latest.at, now))
}

// The window of samples from the sensor that's in use, since its last outage. The readings from
// before that are still kept, because one that comes late may close the gap.
pub fn Bank.samples<T: Copy>(self, now: Moment) -> List<T> {
  claim result.is_empty() == @is_all_stale(now)

  // They're its latest readings. No outage lies among them, and only an outage leaves any out.
  claim if @in_use(now) is some(chosen) {
    readings = @histories[chosen]
    first = readings.size - result.size
    0 <= first < readings.size
      and identical(result, readings[first..].map(reading => reading.value))
      and (first == 0 or readings[first].at - readings[first - 1].at > @stale_after)
      and every i in first + 1..readings.size {
        readings[i].at - readings[i - 1].at <= @stale_after
      }
  }

  sensor = @in_use(now) else return []
  history = @histories[sensor]
  var from = history.size - 1
  while from > 0 and history[from].at - history[from - 1].at <= @stale_after { from -= 1 }
  history[from..].map(reading => reading.value)
}

// What a sensor answers while it's out of service stays out of its window once it's back, however
// it's dated and whatever the clock says at each step. The program never calls this.
pub fn answer_is_never_kept<T: Copy + Equal + Owned>(
  edit sensors: Bank<T>,
  sensor: Size,
  take reading: Reading<T>,
  asked: MonotonicTime,
  answered: Moment,
  back: Moment,
  back_at: MonotonicTime,
  asked_again: MonotonicTime,
  repeated: Moment,
) {
  proved require sensor < sensors.histories.size
  claim sensors.histories[sensor].is_empty()

  sensors.take_out(sensor)
  _ = sensors.record(sensor, reading, answered, asked)
  sensors.put_back(sensor, back, back_at)
  _ = sensors.record(sensor, reading, repeated, asked_again)
}
