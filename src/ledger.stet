// All that's kept between runs: the bulletins, the holds and the roster of sensors out of service.
// This file has the life of each bulletin: drafted, perhaps amended, issued, delivered and perhaps
// corrected. A draft of good news may be withdrawn instead.
import json { Json }
import ./bulletin { Bulletin, Kind, Station }
import ./groups { Change }
import ./holds { Holds }
import ./limits { Limit }
import ./refusals { Refusal }
import ./roster { Roster }
import ./weather { Weather }

// How long an issued bulletin is kept, so that it can be corrected.
const kept_for = 24h

// `as_drafted` is the bulletin's weather before any amendment, so it may be held or shortened. If a
// special was drafted for improvements alone, `cleared` has their limits.
pub data Draft { bulletin: Bulletin, as_drafted: Weather, due: Moment, cleared: List<Limit> = [] }
pub Draft is Json { as_drafted as "measured" }  // its name in the saved ledgers

pub type Ledger {
  pub readonly drafts: List<Draft> = [],
  pub readonly issued: List<Bulletin> = [],  // the latest version of each
  pub readonly outbox: List<Bulletin> = [],  // every version that the receiver hasn't answered
  pub readonly last_number: Int = 0,
  pub readonly last_routine: Moment? = none,
  pub roster: Roster = Roster {},
  pub holds: Holds = Holds.new(),
}
  // No two bulletins share a number, and they're issued in the order that they were drafted.
  // allow(slow-guard): few drafts are open at once.
  claim every i in 0..@drafts.size {
    every j in 0..i { @drafts[j].bulletin.number < @drafts[i].bulletin.number }
  }
  // allow(slow-guard): only a day of bulletins is kept.
  claim every i in 0..@issued.size {
    every j in 0..i { @issued[j].number < @issued[i].number }
  }
  // allow(slow-guard): few drafts are open at once.
  claim every draft in @drafts {
    every sent in @issued { sent.number < draft.bulletin.number }
  }
  claim every draft in @drafts { draft.bulletin.number <= @last_number }
  claim every sent in @issued { sent.number <= @last_number }

  // The versions of one bulletin wait in the order of their corrections, so no two share a number.
  // allow(slow-guard): it is read once, and grows by some 50 a day while the receiver is down.
  claim every i in 0..@outbox.size {
    every j in 0..i {
      if @outbox[j].number == @outbox[i].number { @outbox[j].correction < @outbox[i].correction }
    }
  }
  // allow(slow-guard): only a day of bulletins is kept.
  claim every waiting in @outbox {
    every sent in @issued {
      if sent.number == waiting.number { waiting.correction <= sent.correction }
    }
  }
  // allow(slow-guard): few drafts are open at once.
  claim every waiting in @outbox {
    every draft in @drafts { waiting.number < draft.bulletin.number }
  }
  claim every waiting in @outbox { waiting.number <= @last_number }

  // Nothing leaves the outbox, or changes in it, except by the receiver's answer.
  claim every method except [settle] {
    @outbox.size >= old @outbox.size and @outbox[..old @outbox.size] == old @outbox
  }
  claim every method { @last_number >= old @last_number }

  // Neither the observer nor the receiver can move the schedule.
  claim every method except [draft] { @last_routine == old @last_routine }

pub Ledger is Json { is_saved = true }

pub fn Ledger.new() -> Ledger { Ledger {} }

// What a change in the weather is judged against. That's the last bulletin issued, unless a draft
// is waiting: that one goes out before any new draft could, if it isn't withdrawn.
pub fn Ledger.baseline(self) -> Weather {
  claim if @drafts.last() is some(newest) { result == newest.bulletin.weather }
  claim if @drafts.is_empty() and @issued.last() is some(sent) { result == sent.weather }
  claim if @drafts.is_empty() and @issued.is_empty() { result == Weather {} }

  if @drafts.last() is some(draft) { return draft.bulletin.weather }
  @issued.last()?.weather else Weather {}
}

pub fn Ledger.draft(
  edit self,
  station: Station,
  kind: Kind,
  shown: Weather,
  now: Moment,
  due: Moment,
  take cleared: List<Limit> = [],
) -> Draft {
  claim @drafts == old @drafts + [result] and @issued == old @issued and @outbox == old @outbox
  claim result.bulletin.number == old @last_number + 1 == @last_number

  @last_number += 1
  if kind is :routine { @last_routine = now }
  drafted = Draft {
    bulletin: Bulletin {
      station,
      number: @last_number,
      kind,
      observed_at: now,
      weather: shown,
      is_held: not @holds.all.is_empty(),
    },
    as_drafted: shown,
    due,
    cleared,
  }

  @drafts.push(drafted)
  drafted
}

// Whether this is good news that's no longer true, and that the observer hasn't amended.
pub fn Draft.has_relapsed(self, current: Weather) -> Bool {
  @bulletin.kind is :special
    and not @bulletin.is_reviewed
    and @cleared.any(limit => limit.is_crossed(current))
}

pub fn Ledger.withdraw(edit self, withdrawn: [Draft]) {
  claim @drafts == (old @drafts).filter(draft => not withdrawn.has(draft))
  claim @issued == old @issued and @outbox == old @outbox and @last_number == old @last_number

  @drafts.retain(draft => not withdrawn.has(draft))
}

// A draft from the future is left over from before the clock was set back, and mustn't wait for it.
pub fn Draft.is_open(self, now: Moment) -> Bool { @bulletin.observed_at <= now < @due }

pub fn Ledger.issue_due(edit self, now: Moment) -> List<Bulletin> {
  claim every draft in @drafts { draft.bulletin.observed_at <= now < draft.due }
  claim if every draft in old @drafts { draft.is_open(now) } { result.is_empty() }

  // What's issued is the oldest drafts as they stand, and the newest of those is the last bulletin.
  claim result.size <= old @drafts.size
    and result == (old @drafts)[..result.size].map(draft => draft.bulletin)
    and @drafts == (old @drafts)[result.size..]
  claim @outbox == old @outbox + result
  claim if result.is_empty() { self == old self } else { @issued.last() == result.last() }

  last_due = @drafts.find_last_where(draft => not draft.is_open(now)) else return []
  @issue_first(last_due + 1)
}

fn Ledger.issue_first(edit self, count: Size) -> List<Bulletin> {
  require 1 <= count <= @drafts.size

  // A draft leaves only for the outbox, as it stands and in its turn.
  claim result == (old @drafts)[..count].map(draft => draft.bulletin)
  claim @drafts == (old @drafts)[count..] and @outbox == old @outbox + result
  claim @issued.last() == result.last()

  // A bulletin can be corrected until one that was drafted over 24 hours after it is issued.
  claim every sent in result { @issued.has(sent) }
  claim every sent in old @issued {
    if result[0].observed_at - sent.observed_at <= 24h { @issued.has(sent) }
  }

  leaving = @drafts[..count].map(draft => draft.bulletin)
  oldest_kept = leaving[0].observed_at - kept_for
  @drafts.remove_range(0, count)
  @issued.remove_range(
    0,
    @issued.find_where(sent => sent.observed_at >= oldest_kept) else @issued.size,
  )
  @issued.extend(leaving)
  @outbox.extend(leaving)
  leaving
}

fn Ledger.find_draft(self, number: Int) -> Size {
  @drafts.find_where(draft => draft.bulletin.number == number) else {
    fail if @issued.any(sent => sent.number == number) {
      Refusal.already_issued
    } else {
      Refusal.unknown_bulletin
    }
  }
}

pub spec fn Ledger.has_draft(self, number: Int) -> Bool {
  any draft in @drafts { draft.bulletin.number == number }
}

pub fn Ledger.amend(edit self, number: Int, changes: [Change]) -> Draft {
  claim succeeds == (old self).has_draft(number)
  claim if fails { self == old self }

  // The given groups of that draft change. The rest of it stays, and so does every other draft.
  claim @drafts.size == old @drafts.size and @last_number == old @last_number
  claim if succeeds {
    every at, before in old @drafts {
      if before.bulletin.number == number {
        @drafts[at] == result
          and groups.is_applied(changes, before.bulletin.weather, result.bulletin.weather)
          and result.bulletin
            == Bulletin { ..before.bulletin, weather: result.bulletin.weather, is_reviewed: true }
          and result.as_drafted == before.as_drafted
      } else {
        @drafts[at] == before
      }
    }
  }

  // Amending buys no more time, and can't touch what has been issued.
  claim @drafts.map(draft => draft.due) == (old @drafts).map(draft => draft.due)
  claim @issued == old @issued and @outbox == old @outbox

  at = @find_draft(number)
  edit amended = @drafts[at].bulletin
  amended.weather = groups.apply(changes, amended.weather)
  amended.is_reviewed = true
  @drafts[at]
}

// Issues a draft early, along with any that are ahead of it.
pub fn Ledger.send(edit self, number: Int) -> List<Bulletin> {
  claim succeeds == (old self).has_draft(number)
  claim if fails { self == old self }

  // The drafts up to that one go out as they stand, and it alone is marked as reviewed.
  claim if succeeds {
    result.last()?.number == number
      and result.size <= old @drafts.size
      and every at, sent in result {
        before = (old @drafts)[at].bulletin
        sent == Bulletin { ..before, is_reviewed: before.is_reviewed or before.number == number }
      }
      and @drafts == (old @drafts)[result.size..]
      and @outbox == old @outbox + result
      and @issued.last() == result.last()
  }

  at = @find_draft(number)
  @drafts[at].bulletin.is_reviewed = true
  @issue_first(at + 1)
}

pub fn Ledger.correct(edit self, number: Int, changes: [Change]) -> Bulletin {
  claim if fails { self == old self }
  claim if succeeds {
    result.number == number
      and @issued.has(result)
      and @outbox == old @outbox + [result]
      and any earlier in old @issued {
        earlier.number == number and result.correction == earlier.correction + 1
      }
  }

  // A correction is accepted exactly when it would change an issued bulletin.
  claim succeeds == any before in old @issued {
    before.number == number and not groups.is_applied(changes, before.weather, before.weather)
  }

  // The given groups of that bulletin change. The rest of it stays, and so does every other
  // bulletin.
  claim @issued.size == old @issued.size
    and @drafts == old @drafts
    and @last_number == old @last_number
  claim if succeeds {
    every at, before in old @issued {
      if before.number == number {
        @issued[at] == result
          and groups.is_applied(changes, before.weather, result.weather)
          and result == Bulletin {
            ..before,
            weather: result.weather,
            correction: result.correction,
            is_reviewed: true,
          }
      } else {
        @issued[at] == before
      }
    }
  }

  if @drafts.any(draft => draft.bulletin.number == number) { fail Refusal.still_a_draft }
  at = @issued.find_where(sent => sent.number == number) else fail Refusal.unknown_bulletin
  latest = @issued[at]
  changed = groups.apply(changes, latest.weather)
  if changed == latest.weather { fail Refusal.no_change }

  corrected = Bulletin {
    ..latest,
    weather: changed,
    correction: latest.correction + 1,
    is_reviewed: true,
  }

  @issued[at] = corrected
  @outbox.push(corrected)
  corrected
}

// Takes a version out of the outbox, once the receiver has accepted or rejected it.
pub fn Ledger.settle(edit self, answered: Bulletin) {
  require @outbox.first() == answered
  claim old @outbox == [answered] + @outbox
  claim @drafts == old @drafts and @issued == old @issued

  _ = @outbox.remove(0)
}
