// How drafts, bulletins and sensors are shown to the observer.
import time
import ./bulletin { Bulletin }
import ./courier { Answer }
import ./groups
import ./holds { Ending, Hold }
import ./ledger { Draft, Ledger }
import ./sensors { Element }

pub fn draft(open: Draft) -> Text {
  "draft {open.bulletin.number}, open until {time.time_of_day(open.due.round_down(1s))}: {open.bulletin.text()}"
}

pub fn withdrawn(dropped: Draft) -> Text {
  "withdrawn {dropped.bulletin.number}: the improvement didn't hold"
}

pub fn issued(sent: Bulletin) -> Text { "issued {sent.number}: {sent.text()}" }

pub fn source(element: Element, in_use: Size?) -> Text {
  position = in_use else return "{element} is missing: no sensor is fresh"
  "{element} comes from sensor {position + 1}"
}

pub fn out_of_service(element: Element, position: Size) -> Text {
  "{element} sensor {position + 1} is out of service"
}

pub fn back_in_service(element: Element, position: Size) -> Text {
  "{element} sensor {position + 1} is back in service"
}

pub fn held(hold: Hold) -> Text {
  until = time.time_of_day(hold.until.round_down(1s))
  "{holds.element_of(hold.value)} is held at {groups.encode_part(hold.value)} until {until}"
}

pub fn no_longer_held(ending: Ending) -> Text {
  "{ending.element} is no longer held: {ending.reason.message}"
}

pub fn version(sent: Bulletin) -> Text {
  if sent.correction == 0 { return "bulletin {sent.number}" }
  "correction {sent.correction} to bulletin {sent.number}"
}

pub fn answered(sent: Bulletin, answer: Answer) -> Text {
  match answer {
    :accepted => "delivered {version(sent)}"
    :rejected(status) => "REJECTED with status {status}, and won't be sent again: {version(sent)}"
  }
}

// What the observer has asked for, and might forget.
pub fn reminders(absent: [(Element, Size)], book: Ledger) -> List<Text> {
  absent.map(((element, position)) => out_of_service(element, position))
    + book.holds.all.map(hold => held(hold))
}

pub fn status(book: Ledger) -> List<Text> {
  book.issued.last_items(1).map(sent => "last {issued(sent)}")
    + book.drafts.map(open => draft(open))
    + ["{book.outbox.size} waiting for delivery"]
}
