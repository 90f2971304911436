import time
import ./groups
import ./weather { Weather }

pub const nine_o_clock = time.parse("2027-03-01T09:00:00Z") else panic("that's a time")

pub fn changes(line: Str) -> List<groups.Change> {
  groups.parse(line.words().list()) catch _ { panic("a test's groups are valid") }
}

// Any part that the groups leave out is missing.
pub fn weather_of(line: Str) -> Weather { groups.apply(changes(line), Weather {}) }
