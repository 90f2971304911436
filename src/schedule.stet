// When routine bulletins are due.

pub type Period = Duration where 1s <= it <= 24h

// One is due `offset` after midnight UTC, and then once in each period.
pub data Schedule { period: Period, offset: Duration } where 0s <= offset < period

pub spec fn Schedule.has_time(self, at: Moment) -> Bool {
  (at.micros() - @offset.micros()).floor_mod(@period.micros()) == 0
}

// `last` is when the last routine bulletin was drafted. If that's far in the future, the clock was
// wrong then, and the bulletins mustn't wait for it to catch up.
pub fn Schedule.is_due(self, last: Moment?, now: Moment) -> Bool {
  claim if last is none { result }
  claim if last == now { not result }

  drafted = last else return true
  since_scheduled = (now.micros() - @offset.micros()).floor_mod(@period.micros())
  (now - drafted).micros() > since_scheduled or drafted - now > @period
}

pub proof fn no_scheduled_time_is_missed(
  plan: Schedule,
  last: Moment,
  scheduled: Moment,
  now: Moment,
) {
  require plan.has_time(scheduled) and last < scheduled <= now
  claim plan.is_due(last, now)
}
