// Asks a sensor for its latest reading, over HTTP.
import json { Json }
import web
import ./bank { Reading }
import ./sensors { Element, Sample }
import ./summary { WindSample }
import ./weather { Cover, Layer, Sky }

const timeout = 5s

// A sensor that says anything outside these ranges is faulty.
type Degrees = F64 where 0.0 <= it <= 360.0
type Speed = F64 where 0.0 <= it <= 300.0
type Distance = F64 where 0.0 <= it < F64.infinity()
type Height = F64 where 0.0 <= it <= 99_900.0
type Oktas = Int where 1 <= it <= 8

data WindReply is Json { at: Moment, degrees: Degrees, knots: Speed }
data VisibilityReply is Json { at: Moment, metres: Distance }
data CloudReply is Json { at: Moment, layers: List<LayerReply> }
data LayerReply { oktas: Oktas, feet: Height }

pub data Fault { reason: Text }

pub fn read(element: Element, address: Url) -> Reading<Sample> {
  outcome = web.send(address, web.Request { timeout })
  :response(response) = outcome else fail Fault { reason: outcome.describe() }
  if response.status != 200 { fail Fault { reason: "it answered {response.status}" } }
  decode(element, response.body) catch e { fail Fault { reason: "its reply is invalid: {e}" } }
}

fn decode(element: Element, body: [u8]) -> Reading<Sample> {
  match element {
    :wind => {
      reply = json.decode<WindReply>(body)
      sample = WindSample {
        degrees: whole(reply.degrees.round()),
        knots: whole(reply.knots.round()),
      }

      Reading { at: reply.at, value: :wind(sample) }
    }
    :visibility => {
      reply = json.decode<VisibilityReply>(body)
      metres = if reply.metres >= 9999.0 { 9999 } else { whole(reply.metres) }
      Reading { at: reply.at, value: :visibility(metres) }
    }
    :cloud => {
      reply = json.decode<CloudReply>(body)
      layers = reply.layers.map(layer => Layer {
        cover: cover_of(layer.oktas),
        base: whole(layer.feet) / 100,
      })

      Reading { at: reply.at, value: :cloud(Sky { layers: layers.sorted_by(layer => layer.base) }) }
    }
  }
}

fn whole(number: F64) -> Int { number.to_int() else panic("the number's range was checked") }

table cover_of(oktas: Oktas) -> Cover {
  1..=2 => :few
  3..=4 => :scattered
  5..=7 => :broken
  else  => :overcast
}
