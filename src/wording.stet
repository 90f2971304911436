// How drafts, bulletins and sensors are shown to the observer.
import time
import ./bulletin { Bulletin }
import ./ledger { Draft }
import ./sensors { Element }

pub fn draft(open: Draft) -> Text {
  "draft {open.bulletin.number}, open until {time.time_of_day(open.due.round_down(1s))}: {open.bulletin.text()}"
}

pub fn issued(sent: Bulletin) -> Text { "issued {sent.number}: {sent.text()}" }

pub fn source(element: Element, in_use: Size?) -> Text {
  position = in_use else return "{element} is missing: no sensor is fresh"
  "{element} comes from sensor {position + 1}"
}
