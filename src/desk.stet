// Decides what to draft, withdraw and issue, given the weather and the time.
import ./bulletin { Bulletin, Kind, Station }
import ./groups { Change }
import ./holds { Ending, Hold, Holds, element_of }
import ./layers
import ./ledger { Draft, Ledger }
import ./limits { Limit, Lookout }
import ./refusals { Refusal }
import ./schedule { Schedule }
import ./weather { LayerCount, Weather }

pub data Desk {
  station: Station,
  routine: Schedule,
  amend_time: Duration,
  longest_hold: Duration,
  most_cloud_layers: LayerCount,
  lookout: Lookout,
}

pub data Progress { withdrawn: List<Draft>, issued: List<Bulletin>, drafted: Draft? }

// The drafts that weren't withdrawn.
pub spec fn Progress.kept(self, before: Ledger) -> [Draft] {
  before.drafts.filter(draft => not @withdrawn.has(draft))
}

// The newest draft, apart from one that has just been made.
pub spec fn last_waiting(book: Ledger, just_drafted: Draft?) -> Draft? {
  waiting = book.drafts.size - if just_drafted is none { 0 } else { 1 }
  if waiting > 0 { book.drafts[waiting - 1] } else { none }
}

// The weather that the receiver will have been told last, when a new draft reaches it.
pub spec fn last_report(book: Ledger, just_drafted: Draft?) -> Weather {
  if last_waiting(book, just_drafted) is some(draft) { return draft.bulletin.weather }
  if book.issued.last() is some(sent) { sent.weather } else { Weather {} }
}

// A worsening that the observer has amended out of a draft doesn't count while that one waits.
pub spec fn is_worsening(
  limit: Limit,
  current: Weather,
  book: Ledger,
  just_drafted: Draft?,
) -> Bool {
  limit.is_crossed(current)
    and not limit.is_crossed(last_report(book, just_drafted))
    and not (last_waiting(book, just_drafted) is some(draft) and limit.is_crossed(draft.as_drafted))
}

pub spec fn is_false_good_news(draft: Draft, current: Weather) -> Bool {
  draft.bulletin.kind != :routine
    and not draft.bulletin.is_reviewed
    and any limit in draft.cleared { limit.is_crossed(current) }
}

// The draft is past this limit, and without the false good news nothing else would be.
pub spec fn is_only_report(draft: Draft, limit: Limit, book: Ledger, current: Weather) -> Bool {
  limit.is_crossed(draft.as_drafted)
    and not limit.is_crossed(current)
    and not limit.is_crossed(book.issued.last()?.weather else Weather {})
    and every other in book.drafts {
      if limit.is_crossed(other.as_drafted) or limit.is_crossed(other.bulletin.weather) {
        is_false_good_news(other, current)
      }
    }
}

// `shown` is the current weather, with the cloud shortened unless it's held.
pub spec fn Desk.is_report_of(self, current: Weather, held: Holds, shown: Weather) -> Bool {
  shown.wind == current.wind
    and shown.visibility == current.visibility
    and if current.sky is some(sky) and not held.has(:cloud) {
      shown.sky is some(short) and layers.is_shortened(sky, short, @most_cloud_layers)
    } else {
      shown.sky == current.sky
    }
}

// Holds each of the values for `span`, or else none of them.
pub fn Desk.hold(
  self,
  edit book: Ledger,
  values: [Change],
  span: Duration,
  measured: Weather,
  now: Moment,
) -> List<Hold> {
  claim succeeds
    == (1s <= span <= @longest_hold
      and every value in values { value is not :wind(none) | :visibility(none) | :sky(none) })

  claim if fails { book == old book }
  claim book.drafts == old book.drafts
    and book.issued == old book.issued
    and book.outbox == old book.outbox

  // The given elements get new holds, and the others keep theirs.
  claim if succeeds {
    (every value in values { book.holds.has(element_of(value)) })
      and (every hold in old book.holds.all {
        book.holds.all.has(hold) or values.any(value => element_of(value) == element_of(hold.value))
      })
      and every hold in book.holds.all {
        if values.any(value => element_of(value) == element_of(hold.value)) {
          values.has(hold.value)
            and hold.since == now
            and hold.until == now + span
            and hold.overrules_just(@lookout.limits(), measured)
        } else {
          (old book.holds.all).has(hold)
        }
      }
  }

  if not (1s <= span <= @longest_hold) { fail Refusal.bad_span }
  if values.any(value => value is :wind(none) | :visibility(none) | :sky(none)) {
    fail Refusal.missing_value
  }

  watched = @lookout.limits()
  var placed = List<Hold>()
  for value in values {
    placed.push(book.holds.place(value, span, watched, measured, now))
  }

  placed
}

// Takes one look at what the sensors show. The holds that it doesn't end stand in for them.
pub fn Desk.observe(
  edit self,
  edit book: Ledger,
  measured: Weather,
  now: Moment,
) -> (List<Ending>, Progress) {
  claim book.holds.is_after_look(old book.holds, (old @lookout).limits(), measured, now)

  // No hold outlasts its time. That follows from `is_after_look`, and stays as a check on it.
  claim every hold in book.holds.all { hold.since <= now < hold.until }

  // A draft has the values that are still held, and the sensors' for the rest.
  claim if result.1.drafted is some(draft) {
    @is_report_of(book.holds.cover(measured), book.holds, draft.bulletin.weather)
      and draft.bulletin.is_held == not book.holds.all.is_empty()
      and not draft.bulletin.is_reviewed
  }

  // Unless a hold was already overruling it, no limit that the sensors cross is left unshown.
  claim every watch in old @lookout.watches {
    if watch.limit.is_crossed(measured)
        and not (any hold in old book.holds.all { hold.overruled.has(watch.limit) }) {
      if book.drafts.last() is some(draft) {
        watch.limit.is_crossed(draft.as_drafted) or watch.limit.is_crossed(draft.bulletin.weather)
      } else {
        book.issued.last() is some(sent) and watch.limit.is_crossed(sent.weather)
      }
    }
  }

  ended = book.holds.review(@lookout.limits(), measured, now)
  current = book.holds.cover(measured)
  (ended, @advance(edit book, current, now))
}

// Withdraws, issues and drafts whatever is due. `current` is the weather with the holds in place.
pub fn Desk.advance(edit self, edit book: Ledger, current: Weather, now: Moment) -> Progress {
  claim @station == old @station and @routine == old @routine and @amend_time == old @amend_time
  claim @longest_hold == old @longest_hold and @most_cloud_layers == old @most_cloud_layers
  claim book.holds == old book.holds

  // A routine bulletin is drafted exactly when one is due.
  claim (result.drafted?.bulletin.kind == :routine) == @routine.is_due(old book.last_routine, now)
  claim book.last_routine
    == if result.drafted?.bulletin.kind == :routine { now } else { old book.last_routine }

  // A new draft has the current weather, and no other stays past its time.
  claim if result.drafted is some(draft) {
    book.drafts.last() == draft
      and @is_report_of(current, book.holds, draft.bulletin.weather)
      and draft.as_drafted == draft.bulletin.weather
      and draft.bulletin.observed_at == now
      and draft.bulletin.is_held == not book.holds.all.is_empty()
      and not draft.bulletin.is_reviewed
      and draft.due == now + @amend_time
  }

  claim every draft in book.drafts { now < draft.due or draft == result.drafted }

  // However short its cloud, a new draft has the weather's ceiling, and so is past just its limits.
  claim if result.drafted is some(draft) {
    draft.bulletin.weather.sky?.ceiling() == current.sky?.ceiling()
  }

  // A draft remembers the improvements that have lasted, unless it has another reason to go out.
  claim if result.drafted is some(draft) {
    if draft.bulletin.kind is :routine
        or any watch in @lookout.watches { is_worsening(watch.limit, current, book, draft) } {
      draft.cleared.is_empty()
    } else {
      every limit: Limit {
        draft.cleared.has(limit) == any watch in @lookout.watches {
          watch.limit == limit and @lookout.has_lasted(watch, now)
        }
      }
    }
  }

  // False good news is withdrawn, even if its time is up, unless a worsening would go unreported.
  claim every draft in result.withdrawn { (old book.drafts).has(draft) }
  claim every draft in old book.drafts {
    result.withdrawn.has(draft)
      == (is_false_good_news(draft, current) and not any watch in old @lookout.watches {
        is_only_report(draft, watch.limit, old book, current)
      })
  }

  // Any other draft leaves only for the outbox, as it stands and in its turn.
  claim result.kept(old book).map(draft => draft.bulletin).first_items(result.issued.size)
    == result.issued
  claim result.issued.size <= result.kept(old book).size
    and book.drafts
      == result.kept(old book)[result.issued.size..]
        + if result.drafted is some(draft) { [draft] } else { [] }
  claim book.outbox == old book.outbox + result.issued
  claim book.issued.last() == (result.issued.last() else (old book.issued).last())

  // A look that has nothing to do changes nothing.
  claim if result.withdrawn.is_empty() and result.issued.is_empty() and result.drafted is none {
    book == old book
  }

  // The observer's time for a draft is only cut short if a later one has to go out.
  claim if result.issued.size > 0 {
    newest = result.kept(old book)[result.issued.size - 1]
    now >= newest.due or now < newest.bulletin.observed_at
  }

  // Improvements are timed against the last report, from the first of an unbroken run of looks.
  claim @lookout.is_after_look(
    old @lookout,
    last_report(book, result.drafted),
    current,
    now,
    result.withdrawn.flat_map(draft => draft.cleared),
  )

  // Unless a routine bulletin is drafted, a special is drafted exactly when it has a reason.
  claim if result.drafted?.bulletin.kind != :routine {
    (result.drafted is not none) == any watch in @lookout.watches {
      is_worsening(watch.limit, current, book, result.drafted) or @lookout.has_lasted(watch, now)
    }
  }

  // The last two claims follow from those above. They stay because they name the harm without
  // `is_worsening` or `has_lasted`, and so would catch a mistake in those.

  // No limit is ever left crossed unless the newest draft, or else the last bulletin, has shown it.
  claim every watch in old @lookout.watches {
    if watch.limit.is_crossed(current) {
      if book.drafts.last() is some(draft) {
        watch.limit.is_crossed(draft.as_drafted) or watch.limit.is_crossed(draft.bulletin.weather)
      } else {
        book.issued.last() is some(sent) and watch.limit.is_crossed(sent.weather)
      }
    }
  }

  // Nobody is alerted by a special that's on the same side of every limit as the report before it.
  claim if result.drafted?.bulletin.kind == :special {
    any watch in @lookout.watches {
      watch.limit.is_crossed(current) != watch.limit.is_crossed(last_report(book, result.drafted))
    }
  }

  withdrawn = book.drafts.filter(draft => @must_withdraw(draft, book, current))
  book.withdraw(withdrawn)
  issued = book.issue_due(now)
  reported = book.baseline()
  @lookout.look(reported, current, now, withdrawn.flat_map(draft => draft.cleared))
  put_to_observer = book.drafts.last()?.as_drafted else Weather {}
  kind = @kind_needed(book.last_routine, reported, put_to_observer, current, now)
    else return Progress { withdrawn, issued, drafted: none }

  is_good_news = kind is :special and not @lookout.has_worsened(reported, current, put_to_observer)
  cleared = if is_good_news { @lookout.cleared(now) } else { [] }
  shown = @to_report(current, book.holds)
  drafted = book.draft(@station, kind, shown, now, now + @amend_time, cleared)
  Progress { withdrawn, issued, drafted }
}

// Cloud from a sensor is shortened, and cloud that's held isn't.
fn Desk.to_report(self, current: Weather, held: Holds) -> Weather {
  claim @is_report_of(current, held, result)
  claim every watch in @lookout.watches {
    watch.limit.is_crossed(result) == watch.limit.is_crossed(current)
  }

  sky = current.sky else return current
  if held.all.any(hold => hold.value is :sky(_)) { return current }
  Weather { ..current, sky: layers.shorten(sky, @most_cloud_layers) }
}

// Good news can be the only report of a worsening, if the observer took that out of the bulletin
// before it. Once the sensors no longer show the worsening, no new draft could report it instead.
fn Desk.must_withdraw(self, draft: Draft, book: Ledger, current: Weather) -> Bool {
  draft.has_relapsed(current) and not @lookout.watches.any(watch => {
    watch.limit.is_crossed(draft.as_drafted) and not is_shown_elsewhere(watch.limit, book, current)
  })
}

// Whether anything but relapsed good news shows this limit as crossed.
fn is_shown_elsewhere(limit: Limit, book: Ledger, current: Weather) -> Bool {
  limit.is_crossed(current)
    or (book.issued.last() is some(sent) and limit.is_crossed(sent.weather))
    or book.drafts.any(other => {
      not other.has_relapsed(current)
        and (limit.is_crossed(other.as_drafted) or limit.is_crossed(other.bulletin.weather))
    })
}

// A routine bulletin does a special's job too, if both fall due at once.
fn Desk.kind_needed(
  self,
  last_routine: Moment?,
  reported: Weather,
  put_to_observer: Weather,
  current: Weather,
  now: Moment,
) -> Kind? {
  if @routine.is_due(last_routine, now) { return :routine }
  if @lookout.has_worsened(reported, current, put_to_observer) or @lookout.has_improved(now) {
    :special
  } else {
    none
  }
}
