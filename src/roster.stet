// The saved copy of which sensors are out of service, or have been. It's only data: airfield.stet
// makes it from the live sensors, and reads it back at the next start.
import ./bank { Reading }
import ./sensors { Element, Sample }

// A sensor is saved by its URL, since the config's lists may change between runs.
pub data Sensor { element: Element, address: Text }

// The part of a sensor's `Service` that outlasts a run. `until` is none while the sensor is out.
// Once it's back, that and `answers` keep its readings from before then out of the next run too.
pub data Absence { sensor: Sensor, until: Moment? = none, answers: List<Reading<Sample>> = [] }

pub data Roster { absences: List<Absence> = [] }
