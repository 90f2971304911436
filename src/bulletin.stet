// One version of a bulletin, and its text.
import time
import ./groups
import ./weather { Weather }

pub type Station = Text where is_station(it), "must be four capital letters or digits"

fn is_station(code: Str) -> Bool {
  code.size == 4 and code.bytes.all(c => c is 'A'..='Z' | '0'..='9')
}

pub table Kind | code: Str {
  routine      | "METAR"
  special      | "SPECI"
}

pub data Bulletin {
  station: Station,
  number: Int,
  correction: Int = 0,  // The original is 0, and its corrections count from 1.
  kind: Kind,
  observed_at: Moment,
  weather: Weather,
  is_reviewed: Bool = false,  // whether the observer has amended, sent or corrected it
  is_held: Bool = false,      // whether it was drafted with a held value
}

pub fn Bulletin.text(self) -> Text {
  day = time.date(@observed_at).day
  clock = time.time_of_day(@observed_at)

  var line = "{@kind.code}"
  if @correction > 0 { line.add(" COR") }
  line.add(" {@station} {day.zero_pad(2)}{clock.hour.zero_pad(2)}{clock.minute.zero_pad(2)}Z")
  if not @is_reviewed and not @is_held { line.add(" AUTO") }
  line.add(" {groups.encode(@weather)}")
  if @correction > 0 { line.add(" RMK COR{@correction}") }
  line + "="
}

test "the text says who made a bulletin, and which correction it is" {
  original = Bulletin {
    station: "EGXX",
    number: 7,
    kind: :special,
    observed_at: Moment.epoch() + 9h + 5m,
    weather: Weather { visibility: 800 },
  }

  expect original.text() == "SPECI EGXX 010905Z AUTO /////KT 0800 //////="
  expect Bulletin { ..original, is_held: true }.text() == "SPECI EGXX 010905Z /////KT 0800 //////="
  expect Bulletin { ..original, correction: 2, is_reviewed: true }.text()
    == "SPECI COR EGXX 010905Z /////KT 0800 ////// RMK COR2="
}
