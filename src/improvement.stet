// The rule for improvements, proved over a whole run of looks, in terms of the weather and not of
// the timers. The program never calls these functions: they're here for their claims.
import ./desk { Desk }
import ./ledger { Ledger }
import ./limits { Limit, Lookout }
import ./weather { Weather }

pub data Look { at: Moment, seen: Weather }

pub spec fn Look.follows(self, last: Look) -> Bool { 0s <= @at - last.at <= 30s }

pub spec fn stays_clear(limit: Limit, looks: [Look]) -> Bool {
  every look in looks { limit.is_clear(look.seen) }
}

spec fn has_same_rules(one: Lookout, other: Lookout) -> Bool {
  one.improvement_time == other.improvement_time
    and one.watches.size == other.watches.size
    and every at, watch in one.watches { watch.limit == other.watches[at].limit }
}

// If the weather stays clear of a limit that the last bulletin crossed, something has been drafted
// by the end of the set time, whatever the timers held before and whatever the other measures do.
pub fn lasting_one_is_drafted(
  take duty: Desk,
  take book: Ledger,
  reported: Weather,
  which: Size,
  looks: [Look],
) -> Bool {
  proved require book.drafts.is_empty() and book.issued.last()?.weather == reported
  proved require which < duty.lookout.watches.size and not looks.is_empty()
  spec limit = (old duty).lookout.watches[which].limit
  spec end = looks.size - 1
  proved require limit.is_crossed(reported) and stays_clear(limit, looks)
  proved require every i in 1..looks.size { looks[i].follows(looks[i - 1]) }
  proved require looks[end].at - looks[0].at >= duty.lookout.improvement_time

  // An improvement past several limits of one measure has to have lasted past all of them.
  proved require every watch in duty.lookout.watches {
    if watch.limit.measure == limit.measure
        and watch.limit.is_crossed(reported)
        and watch.limit.is_clear(looks[end].seen) {
      stays_clear(watch.limit, looks)
    }
  }

  claim result

  for done, look in looks {
    // The loop never runs out of looks, since at the last one the timer has run for the set time.
    invariant done < looks.size and book == old book
    invariant if done > 0 { duty.lookout.last_look == looks[done - 1].at }
    invariant every watch in duty.lookout.watches {
      if done > 0 and watch.limit.is_crossed(reported) and stays_clear(watch.limit, looks) {
        watch.better_since is some(since) and since <= looks[0].at
      }
    }

    if duty.advance(edit book, look.seen, look.at).drafted is not none { return true }
  }

  false
}

// Goes back from `end` for as long as the looks were clear of the limit, with no gap between them.
pub spec fn clear_from(limit: Limit, looks: [Look], end: Int) -> Int {
  claim if end >= 0 { 0 <= result <= end }

  if 0 < end < looks.size
      and limit.is_clear(looks[end - 1].seen)
      and looks[end].follows(looks[end - 1]) {
    clear_from(limit, looks, end - 1)
  } else {
    end
  }
}

// A special with no worsening behind it comes only after the weather has stayed clear of a limit
// that the last bulletin crossed, for the set time. If the next draft is a special, this returns
// the look that drafted it.
pub fn brief_one_is_not_drafted(
  take duty: Desk,
  take book: Ledger,
  reported: Weather,
  looks: [Look],
) -> Size? {
  proved require book.drafts.is_empty() and book.issued.last()?.weather == reported
  proved require every watch in duty.lookout.watches { watch.better_since is none }
  claim if result is some(end) {
    end < looks.size and any watch in (old duty).lookout.watches {
      if watch.limit.is_crossed(reported) {
        watch.limit.is_clear(looks[end].seen)
          and looks[end].at - looks[clear_from(watch.limit, looks, end)].at
            >= (old duty).lookout.improvement_time
      } else {
        watch.limit.is_crossed(looks[end].seen)
      }
    }
  }

  for done, look in looks {
    invariant book == old book and has_same_rules(duty.lookout, old duty.lookout)
    invariant has_timed(duty.lookout, reported, looks, done)

    if duty.advance(edit book, look.seen, look.at).drafted is some(draft) {
      return if draft.bulletin.kind is :special { done } else { none }
    }
  }

  none
}

// After this many looks, each timer holds the time at which its limit's clear spell began.
spec fn has_timed(lookout: Lookout, reported: Weather, looks: [Look], done: Int) -> Bool {
  every watch in lookout.watches {
    if watch.better_since is some(since) {
      0 < done <= looks.size
        and lookout.last_look == looks[done - 1].at
        and watch.limit.is_clear(looks[done - 1].seen)
        and since == looks[clear_from(watch.limit, looks, done - 1)].at
    } else if 0 < done <= looks.size and watch.limit.is_crossed(reported) {
      not watch.limit.is_clear(looks[done - 1].seen)
    }
  }
}
