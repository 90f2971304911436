// Whether one sensor is in service, and which of its readings are from while it wasn't.

// A sensor's clock may run this far ahead of ours.
pub const allowed_skew = 5s

// A sensor repeats its latest reading until it takes another, so one from while it was out can
// still arrive once it's back. Those are the ones that are dated up to `spoiled_until`.
pub type Service {
  pub readonly is_out: Bool = false,
  pub readonly back_at: Moment? = none,
  pub readonly spoiled_until: Moment? = none,
}

pub fn Service.new() -> Service { Service {} }

// Whether it was out at any time during a request that took this long.
pub spec fn Service.was_out(self, took: Duration, now: Moment) -> Bool {
  @is_out or (@back_at is some(back) and 0s <= now - back <= took)
}

pub spec fn Service.is_spoiled(self, at: Moment, now: Moment) -> Bool {
  @spoiled_until is some(until) and at <= until and until - now <= 5s
}

pub spec fn Service.counts(self, at: Moment, took: Duration, now: Moment) -> Bool {
  not @was_out(took, now) and not @is_spoiled(at, now)
}

// Whether this is what `before` has to become, when its sensor answers with a fresh reading. What
// it answers while it's out is spoiled, along with anything older, and nothing else is.
pub spec fn Service.is_after_answer(
  self,
  before: Service,
  at: Moment,
  took: Duration,
  now: Moment,
) -> Bool {
  @is_out == before.is_out and @back_at == before.back_at and every dated: Moment {
    @is_spoiled(dated, now)
      == (before.is_spoiled(dated, now) or (before.was_out(took, now) and dated <= at))
  }
}

pub fn Service.take_out(edit self) {
  claim @is_out and @spoiled_until == old @spoiled_until

  @is_out = true
}

// Whether this is what `before` has to become, when its sensor comes back. Whatever is dated up to
// then is spoiled too.
pub spec fn Service.is_after_return(self, before: Service, now: Moment) -> Bool {
  not @is_out and @back_at == now and every dated: Moment {
    @is_spoiled(dated, now) == (dated <= now or before.is_spoiled(dated, now))
  }
}

// Returns the time that its readings have to be dated after.
pub fn Service.put_back(edit self, now: Moment) -> Moment {
  claim @is_after_return(old self, now) and @spoiled_until == result

  until = max(@cutoff(now) else now, now)
  self = Service { back_at: now, spoiled_until: until }
  until
}

// Notes a fresh reading that's dated `at`, and returns whether it counts.
pub fn Service.admit(edit self, at: Moment, took: Duration, now: Moment) -> Bool {
  require at - now <= allowed_skew
  claim result == (old self).counts(at, took, now)
  claim @is_after_answer(old self, at, took, now)

  @spoiled_until = @cutoff(now)
  if @is_out or (@back_at is some(back) and 0s <= now - back <= took) {
    @spoiled_until = max(@spoiled_until else at, at)
    return false
  }

  not (@spoiled_until is some(until) and at <= until)
}

// One that's further in the future is from before the clock was set back, and mustn't silence the
// sensor until the clock catches up.
fn Service.cutoff(self, now: Moment) -> Moment? {
  until = try @spoiled_until
  if until - now <= allowed_skew { until } else { none }
}
