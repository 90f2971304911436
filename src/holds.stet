// The values that the observer holds by hand, in place of the sensors'.
import json { Json }
import ./groups { Change }
import ./ledger { Refusal }
import ./limits { Limit }
import ./sensors { Element }
import ./weather { Weather }

// `overruled` has the limits that the sensors were crossing when it was typed, and that the value
// doesn't cross. Each goes once the sensors are clear of it.
pub data Hold { value: Change, since: Moment, until: Moment, overruled: List<Limit> }

pub type Holds { pub readonly all: List<Hold> = [] }
  // Each element has one hold at most.
  // allow(slow-guard): there are three elements.
  claim every i in 0..@all.size {
    every j in 0..i { element_of(@all[j].value) != element_of(@all[i].value) }
  }

pub Holds is Json

pub table Reason | message: Str {
  time_up        | "its time is up"
  released       | "released"
  sensors_worse  | "the sensors show worse"
}

pub data Ending { element: Element, reason: Reason }

pub fn Holds.new() -> Holds { Holds {} }

pub table element_of(value: Change) -> Element {
  :wind(_)       => :wind
  :visibility(_) => :visibility
  :sky(_)        => :cloud
}

// The weather that's drafted and judged, if this is what the sensors show.
pub fn Holds.cover(self, measured: Weather) -> Weather {
  groups.apply(@all.map(hold => hold.value), measured)
}

// The limits that the sensors cross, and that wouldn't be crossed with this value in their place.
fn hidden_by(value: Change, watched: [Limit], measured: Weather) -> List<Limit> {
  covered = groups.apply([value], measured)
  watched.filter(limit => limit.is_crossed(measured) and not limit.is_crossed(covered))
}

// Holds a value from now, in place of any that was held for its element.
pub fn Holds.place(
  edit self,
  value: Change,
  span: Duration,
  watched: [Limit],
  measured: Weather,
  now: Moment,
) -> Hold {
  overruled = hidden_by(value, watched, measured)
  placed = Hold { value, since: now, until: now + span, overruled }
  @all = @all.filter(hold => element_of(hold.value) != element_of(value)) + [placed]
  placed
}

pub fn Holds.release(edit self, element: Element) -> Ending {
  if not @all.any(hold => element_of(hold.value) == element) { fail Refusal.not_held }
  @all.retain(hold => element_of(hold.value) != element)
  Ending { element, reason: :released }
}

fn Hold.ending(self, watched: [Limit], measured: Weather, now: Moment) -> Ending? {
  element = element_of(@value)
  if not (@since <= now < @until) { return Ending { element, reason: :time_up } }

  overruled = Set.of(@overruled)
  if hidden_by(@value, watched, measured).all(limit => overruled.has(limit)) { return none }
  Ending { element, reason: :sensors_worse }
}

// Takes one look at the sensors, and returns the holds that it ends.
pub fn Holds.review(edit self, watched: [Limit], measured: Weather, now: Moment) -> List<Ending> {
  ended = @all.filter_map(hold => hold.ending(watched, measured, now))
  @all.retain(hold => hold.ending(watched, measured, now) is none)
  for edit hold in @all { hold.overruled.retain(limit => not limit.is_clear(measured)) }
  ended
}
