// Whether one sensor is in service, and which of its readings are from while it wasn't.
// airfield.stet says how this is saved.
import ./bank { Reading }

// A sensor's clock may run this far ahead of ours.
pub const allowed_skew = 5s

// A sensor repeats only its latest reading, so this is ample. Without a limit, one that's out for
// months would swell the ledger, which is saved whole at each change.
const most_answers = 1000

// A sensor repeats its latest reading until it takes another, so one from while it was out can
// still arrive once it's back. `answers` has those that it gave, oldest first, since neither clock
// can be trusted to tell them apart. Any that no poll saw is dated up to `spoiled_until`.
pub type Service<T> {
  pub readonly is_out: Bool = false,
  // When it came back. That's none if it was in an earlier run, whose requests are all over.
  pub readonly back_at: MonotonicTime? = none,
  pub readonly spoiled_until: Moment? = none,
  // What `spoiled_until` was as it came back, for the next run to start from.
  pub readonly absent_until: Moment? = none,
  pub readonly answers: List<Reading<T>> = [],
}

pub fn Service.new<T>() -> Service<T> { Service {} }

// Whether it was out at any time since a request was made.
pub spec fn Service.was_out(self, asked: MonotonicTime) -> Bool {
  @is_out or (@back_at is some(back) and asked <= back)
}

pub spec fn Service.is_spoiled(self, at: Moment, now: Moment) -> Bool {
  @spoiled_until is some(until) and at <= until and until - now <= 5s
}

pub spec fn Service.counts<T: Equal>(
  self,
  reading: Reading<T>,
  asked: MonotonicTime,
  now: Moment,
) -> Bool {
  not @was_out(asked) and not @is_spoiled(reading.at, now) and not @answers.has(reading)
}

// Whether it has that answer, after the latest 999 others that `before` has.
pub spec fn Service.has_just_noted<T: Equal>(
  self,
  before: Service<T>,
  reading: Reading<T>,
) -> Bool {
  identical(@answers, before.answers.filter(other => other != reading).last_items(999) + [reading])
}

// Whether this is what `before` has to become, when its sensor answers. What it answers while it's
// out is remembered. If that's fresh, anything older is spoiled too, and nothing else is.
pub spec fn Service.is_after_answer<T: Equal>(
  self,
  before: Service<T>,
  reading: Reading<T>,
  is_fresh: Bool,
  asked: MonotonicTime,
  now: Moment,
) -> Bool {
  @is_out == before.is_out
    and @back_at == before.back_at
    and @absent_until == before.absent_until
    and (if before.was_out(asked) {
      @has_just_noted(before, reading)
    } else {
      identical(@answers, before.answers)
    })
    and every dated: Moment {
      @is_spoiled(dated, now)
        == (before.is_spoiled(dated, now)
          or (is_fresh and before.was_out(asked) and dated <= reading.at))
    }
}

pub fn Service.take_out(edit self) {
  claim @is_out and @spoiled_until == old @spoiled_until and identical(@answers, old @answers)

  @is_out = true
}

// Whether this is what `before` has to become, when its sensor comes back. Whatever is dated up to
// then is spoiled too.
pub spec fn Service.is_after_return(
  self,
  before: Service<T>,
  now: Moment,
  back_at: MonotonicTime?,
) -> Bool {
  not @is_out
    and @back_at == back_at
    and identical(@answers, before.answers)
    and every dated: Moment {
      @is_spoiled(dated, now) == (dated <= now or before.is_spoiled(dated, now))
    }
}

pub fn Service.put_back(edit self, now: Moment, back_at: MonotonicTime?) {
  claim @is_after_return(old self, now, back_at) and @absent_until == @spoiled_until

  @is_out = false
  @back_at = back_at
  @spoiled_until = max(@cutoff(now) else now, now)
  @absent_until = @spoiled_until
}

// Notes an answer from while it was out.
pub fn Service.remember<T: Copy + Equal + Owned>(edit self, reading: Reading<T>) {
  others = @answers.filter(other => other != reading)
  @answers = others.last_items(most_answers - 1) + [reading]
}

// Notes a reading, and returns whether it counts.
pub fn Service.admit<T: Copy + Equal + Owned>(
  edit self,
  reading: Reading<T>,
  is_fresh: Bool,
  asked: MonotonicTime,
  now: Moment,
) -> Bool {
  require not is_fresh or reading.at - now <= allowed_skew
  claim result == (is_fresh and (old self).counts(reading, asked, now))
  claim @is_after_answer(old self, reading, is_fresh, asked, now)

  was_out = @is_out or (@back_at is some(back) and asked <= back)
  if was_out { @remember(reading) }
  if not is_fresh { return false }

  @spoiled_until = @cutoff(now)
  if was_out {
    @spoiled_until = max(@spoiled_until else reading.at, reading.at)
    return false
  }

  not (@spoiled_until is some(until) and reading.at <= until) and not @answers.has(reading)
}

// One that's further in the future is from before the clock was set back, and mustn't silence the
// sensor until the clock catches up.
fn Service.cutoff(self, now: Moment) -> Moment? {
  until = try @spoiled_until
  if until - now <= allowed_skew { until } else { none }
}
