// The live sensors, which the pollers and the keeper share, and taking them out of service.
//
// While the program runs, each sensor's `Service` alone says whether it's out, and what it answered
// meanwhile. The ledger's `Roster` is a copy that's made for saving, and only `restore` acts on it.
// The keeper copies it afresh at the start, with each `out` and `in`, whenever the disk has caught
// up, and at a stop. In between, all that it can lack is the newest answers.
import ./config { Config }
import ./refusals { Refusal }
import ./roster { Roster }
import ./sensors { Element, Sensors }

pub shared port Airfield = Sensors {
  record,
  take_out,
  put_back,
  out_of_service,
  absences,
  restore,
  in_use,
  weather,
}

// Returns the positions that have the sensor's URL.
pub fn take_out(office: Config, element: Element, number: Int) -> List<Size> {
  positions = positions_of(office, element, number)
  if is_out(element, positions) { fail Refusal.already_out }

  for position in positions { Airfield.take_out(element, position) }
  positions
}

// Returns the positions that have the sensor's URL.
pub fn put_back(office: Config, element: Element, number: Int, now: Moment) -> List<Size> {
  positions = positions_of(office, element, number)
  if not is_out(element, positions) { fail Refusal.already_in }

  for position in positions { Airfield.put_back(element, position, now, Clock.monotonic()) }
  positions
}

// The observer's numbers count from 1, and positions from 0.
fn positions_of(office: Config, element: Element, number: Int) -> List<Size> {
  addresses = office.addresses(element)
  if not (1 <= number <= addresses.size) { fail Refusal.unknown_sensor }
  office.positions(element, addresses[number - 1])
}

// The positions of one URL go out and come back together.
fn is_out(element: Element, positions: [Size]) -> Bool {
  Airfield.out_of_service(element).any(position => positions.has(position))
}

// The element and the position of each sensor that's out.
pub fn out_of_service() -> List<(Element, Size)> {
  Element.all.flat_map(element => {
    Airfield.out_of_service(element).map(position => (element, position))
  })
}

pub fn copy_roster(office: Config) -> Roster {
  Roster {
    absences: Element.all.flat_map(
      element => Airfield.absences(element, office.addresses(element))
    ),
  }
}

// Brings a new run's sensors into line with what was saved. Call it before any is polled. A URL
// that has left the config has no positions, so it's forgotten.
pub fn restore(office: Config, saved: Roster) {
  for absence in saved.absences {
    for position in office.positions(absence.sensor.element, absence.sensor.address) {
      Airfield.restore(position, absence)
    }
  }
}
