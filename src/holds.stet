// The values that the observer holds by hand, in place of the sensors'.
import json { Json }
import ./groups { Change }
import ./limits { Limit }
import ./refusals { Refusal }
import ./sensors { Element }
import ./weather { Weather }

// `overruled` has the limits that the sensors were crossing when it was typed, and that the value
// doesn't cross. Each goes once the sensors are clear of it, or the last one is taken out.
pub data Hold { value: Change, since: Moment, until: Moment, overruled: List<Limit> }

pub type Holds { pub readonly all: List<Hold> = [] }
  // Each element has one hold at most.
  // allow(slow-guard): there are three elements.
  claim every i in 0..@all.size {
    every j in 0..i { element_of(@all[j].value) != element_of(@all[i].value) }
  }

pub Holds is Json

pub table Reason | message: Str {
  time_up        | "its time is up"
  released       | "released"
  sensors_worse  | "the sensors show worse"
}

pub data Ending { element: Element, reason: Reason }

pub fn Holds.new() -> Holds { Holds {} }

pub table element_of(value: Change) -> Element {
  :wind(_)       => :wind
  :visibility(_) => :visibility
  :sky(_)        => :cloud
}

pub spec fn part_of(seen: Weather, element: Element) -> Change {
  match element {
    :wind => :wind(seen.wind)
    :visibility => :visibility(seen.visibility)
    :cloud => :sky(seen.sky)
  }
}

pub spec fn Holds.has(self, element: Element) -> Bool {
  any hold in @all { element_of(hold.value) == element }
}

// Each value is the one being held, or else the one that the sensors show.
pub spec fn Holds.is_covered(self, measured: Weather, shown: Weather) -> Bool {
  (every hold in @all { part_of(shown, element_of(hold.value)) == hold.value })
    and (@has(:wind) or shown.wind == measured.wind)
    and (@has(:visibility) or shown.visibility == measured.visibility)
    and (@has(:cloud) or shown.sky == measured.sky)
}

// The limit is on this value's element, and the sensors cross it, and the value doesn't.
pub spec fn hides(value: Change, limit: Limit, measured: Weather) -> Bool {
  limit.is_crossed(measured) and match value {
    :wind(wind) =>
      limit.measure is :wind_knots | :gust_knots and not limit.is_crossed(Weather { wind })
    :visibility(visibility) =>
      limit.measure is :visibility_metres and not limit.is_crossed(Weather { visibility })
    :sky(sky) => limit.measure is :ceiling_feet and not limit.is_crossed(Weather { sky })
  }
}

// It overrules all that it would hide of this weather, and nothing else.
pub spec fn Hold.overrules_just(self, watched: [Limit], measured: Weather) -> Bool {
  (every limit in @overruled { hides(@value, limit, measured) }) and every limit in watched {
    if hides(@value, limit, measured) { @overruled.has(limit) }
  }
}

pub spec fn Hold.survives(self, watched: [Limit], measured: Weather, now: Moment) -> Bool {
  @since <= now < @until and every limit in watched {
    if hides(@value, limit, measured) { @overruled.has(limit) }
  }
}

// The weather that's drafted and judged, if this is what the sensors show.
pub fn Holds.cover(self, measured: Weather) -> Weather {
  claim @is_covered(measured, result)

  groups.apply(@all.map(hold => hold.value), measured)
}

// The limits that the sensors cross, and that wouldn't be crossed with this value in their place.
fn hidden_by(value: Change, watched: [Limit], measured: Weather) -> List<Limit> {
  claim every limit in result { watched.has(limit) and hides(value, limit, measured) }
  claim every limit in watched {
    if hides(value, limit, measured) { result.has(limit) }
  }

  covered = groups.apply([value], measured)
  watched.filter(limit => limit.is_crossed(measured) and not limit.is_crossed(covered))
}

// Holds a value from now, in place of any that was held for its element.
pub fn Holds.place(
  edit self,
  value: Change,
  span: Duration,
  watched: [Limit],
  measured: Weather,
  now: Moment,
) -> Hold {
  claim @all == (old @all).filter(hold => element_of(hold.value) != element_of(value)) + [result]
  claim result.value == value and result.since == now and result.until == now + span
  claim result.overrules_just(watched, measured)

  overruled = hidden_by(value, watched, measured)
  placed = Hold { value, since: now, until: now + span, overruled }
  @all = @all.filter(hold => element_of(hold.value) != element_of(value)) + [placed]
  placed
}

pub fn Holds.release(edit self, element: Element) -> Ending {
  claim succeeds == (old self).has(element)
  claim @all == (old @all).filter(hold => element_of(hold.value) != element)

  if not @all.any(hold => element_of(hold.value) == element) { fail Refusal.not_held }
  @all.retain(hold => element_of(hold.value) != element)
  Ending { element, reason: :released }
}

// One of this element's sensors has been taken out of service. If that leaves none fresh, no look
// can be clear of a limit, and the hold would overrule whatever comes back. So it's left as if it
// had been typed while the value was missing.
pub fn Holds.note_sensor_out(edit self, element: Element, is_any_fresh: Bool) {
  claim @all.size == old @all.size and every at, before in old @all {
    @all[at]
      == if element_of(before.value) == element and not is_any_fresh {
        Hold { ..before, overruled: [] }
      } else {
        before
      }
  }

  if is_any_fresh { return }
  for edit hold in @all {
    if element_of(hold.value) == element { hold.overruled.clear() }
  }
}

fn Hold.ending(self, watched: [Limit], measured: Weather, now: Moment) -> Ending? {
  claim (result is none) == @survives(watched, measured, now)
  claim if result is some(ended) {
    ended.element == element_of(@value)
      and ended.reason == if @since <= now < @until { :sensors_worse } else { :time_up }
  }

  element = element_of(@value)
  if not (@since <= now < @until) { return Ending { element, reason: :time_up } }

  overruled = Set.of(@overruled)
  if hidden_by(@value, watched, measured).all(limit => overruled.has(limit)) { return none }
  Ending { element, reason: :sensors_worse }
}

// Whether this is what `before` has to become, by one look at the sensors. The holds that survive
// it keep their values and times, and stop overruling the limits that the sensors are clear of.
pub spec fn Holds.is_after_look(
  self,
  before: Holds,
  watched: [Limit],
  measured: Weather,
  now: Moment,
) -> Bool {
  kept = before.all.filter(hold => hold.survives(watched, measured, now))
  @all.size == kept.size and every at, hold in @all {
    hold.value == kept[at].value
      and hold.since == kept[at].since
      and hold.until == kept[at].until
      and hold.overruled == kept[at].overruled.filter(limit => not limit.is_clear(measured))
  }
}

// Takes one look at the sensors, and returns the holds that it ends.
pub fn Holds.review(edit self, watched: [Limit], measured: Weather, now: Moment) -> List<Ending> {
  claim @is_after_look(old self, watched, measured, now)

  ended = @all.filter_map(hold => hold.ending(watched, measured, now))
  @all.retain(hold => hold.ending(watched, measured, now) is none)
  for edit hold in @all { hold.overruled.retain(limit => not limit.is_clear(measured)) }
  ended
}
