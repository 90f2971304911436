// Which sensors the observer has taken out of service. They're saved by their URLs, since the
// config's lists may change between runs.
import ./bank { Reading }
import ./config { Config }
import ./ledger { Refusal }
import ./polling { Airfield }
import ./sensors { Element, Sample }

pub data Sensor { element: Element, address: Text }

// `until` is set once the sensor is back. That and what it answered meanwhile keep its readings
// from before then out of the next run too.
pub data Absence { sensor: Sensor, until: Moment? = none, answers: List<Reading<Sample>> = [] }

pub data Roster { absences: List<Absence> = [] }

fn Roster.is_out(self, sensor: Sensor) -> Bool {
  @absences.any(absence => absence.sensor == sensor and absence.until is none)
}

// The positions of this element's sensors that are out of service.
pub fn Roster.out_of_service(self, office: Config, element: Element) -> List<Size> {
  var found = List<Size>()
  for position, address in office.addresses(element) {
    if @is_out(Sensor { element, address: "{address}" }) { found.push(position) }
  }

  found
}

fn Roster.note(edit self, office: Config, take absence: Absence) {
  @absences.retain(other => other.sensor != absence.sensor)
  @absences.push(absence)
  @note_answers(office)
}

// Catches up with what the sensors have answered while they were out.
pub fn Roster.note_answers(edit self, office: Config) {
  for edit absence in @absences {
    absence.answers = Airfield.answers(absence.sensor.element, absence.sensor.positions(office)[0])
  }
}

// `number` counts from 1.
fn find(office: Config, element: Element, number: Int) -> Sensor {
  addresses = office.addresses(element)
  if not (1 <= number <= addresses.size) { fail Refusal.unknown_sensor }
  Sensor { element, address: "{addresses[number - 1]}" }
}

fn Sensor.positions(self, office: Config) -> List<Size> { office.positions(@element, @address) }

// Brings a new run's sensors into line with what was saved. Call it before any is polled.
pub fn Roster.restore(edit self, office: Config) {
  @absences.retain(absence => not absence.sensor.positions(office).is_empty())
  for absence in @absences {
    for position in absence.sensor.positions(office) {
      for answer in absence.answers { Airfield.remember(position, answer) }
      match absence.until {
        none => Airfield.take_out(absence.sensor.element, position)
        some(until) => _ =
          Airfield.put_back(absence.sensor.element, position, until, MonotonicTime.distant_past())
      }
    }
  }
}

// Returns the positions that have the sensor's URL.
pub fn Roster.take_out(edit self, office: Config, element: Element, number: Int) -> List<Size> {
  sensor = find(office, element, number)
  if @is_out(sensor) { fail Refusal.already_out }

  positions = sensor.positions(office)
  for position in positions { Airfield.take_out(element, position) }
  @note(office, Absence { sensor })
  positions
}

// Returns the positions that have the sensor's URL.
pub fn Roster.put_back(
  edit self,
  office: Config,
  element: Element,
  number: Int,
  now: Moment,
) -> List<Size> {
  sensor = find(office, element, number)
  if not @is_out(sensor) { fail Refusal.already_in }

  positions = sensor.positions(office)
  var until = now
  for position in positions {
    until = max(until, Airfield.put_back(element, position, now, Clock.monotonic()))
  }

  @note(office, Absence { sensor, until })
  positions
}
