// When routine bulletins are due.

pub type Period = Duration where 1s <= it <= 24h

// One is due `offset` after midnight UTC, and then once in each period.
pub data Schedule { period: Period, offset: Duration } where 0s <= offset < period

pub spec fn Schedule.has_time(self, at: Moment) -> Bool {
  (at.micros() - @offset.micros()).floor_mod(@period.micros()) == 0
}

// `last` is when the last routine bulletin was drafted. If that's far in the future, the clock was
// wrong then, and the bulletins mustn't wait for it to catch up.
pub fn Schedule.is_due(self, last: Moment?, now: Moment) -> Bool {
  claim if last is none { result }
  claim if last == now { not result }

  drafted = last else return true
  since_scheduled = (now.micros() - @offset.micros()).floor_mod(@period.micros())
  (now - drafted).micros() > since_scheduled or drafted - now > @period
}

pub proof fn no_scheduled_time_is_missed(
  plan: Schedule,
  last: Moment,
  scheduled: Moment,
  now: Moment,
) {
  require plan.has_time(scheduled) and last < scheduled <= now
  claim plan.is_due(last, now)
}

// Once a scheduled time has had its bulletin, there's no other until the next scheduled time.
pub proof fn none_is_due_between_scheduled_times(
  plan: Schedule,
  scheduled: Moment,
  last: Moment,
  now: Moment,
) {
  require plan.has_time(scheduled) and scheduled <= last <= now and now - scheduled < plan.period
  claim not plan.is_due(last, now)
}

// A clock that's set back neither repeats a bulletin nor silences the airfield.
pub proof fn only_a_long_step_back_makes_one_due(plan: Schedule, last: Moment, now: Moment) {
  require now < last
  claim plan.is_due(last, now) == (last - now > plan.period)
}

// However the schedule is set, nobody waits longer than a period for a routine bulletin.
pub proof fn one_is_due_within_a_period(plan: Schedule, last: Moment, now: Moment) {
  require now - last >= plan.period
  claim plan.is_due(last, now)
}

// Nor is anybody flooded with them: after a late one and the next, a third is over a period away.
pub proof fn three_never_come_within_a_period(
  plan: Schedule,
  first: Moment,
  second: Moment,
  third: Moment,
) {
  require first <= second <= third and plan.is_due(first, second) and plan.is_due(second, third)
  claim third - first > plan.period
}
