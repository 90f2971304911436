// Writes and reads the weather in METAR's code groups, such as "27015G28KT 0800 BKN005".
import ./weather { Bearing, Cover, HundredsOfFeet, Knots, Layer, Metres, Sky, Weather, Wind }

const missing_wind = "/////KT"
const missing_visibility = "////"
const missing_sky = "//////"
const calm = "00000KT"
const clear_sky = "NCD"

pub fn encode(reported: Weather) -> Text {
  parts: List<Change> = [:wind(reported.wind), :visibility(reported.visibility), :sky(reported.sky)]
  parts.map(each => encode_part(each)).join(" ")
}

pub fn encode_part(value: Change) -> Text {
  match value {
    :wind(wind) => wind.map(known => encode_wind(known)) else missing_wind
    :visibility(visibility) => visibility.map(metres => metres.zero_pad(4)) else missing_visibility
    :sky(sky) => sky.map(known => encode_sky(known)) else missing_sky
  }
}

fn encode_wind(wind: Wind) -> Text {
  if wind == Wind { direction: none, knots: 0 } { return calm }
  direction = wind.direction.map(degrees => degrees.zero_pad(3)) else "VRB"
  gust = wind.gust.map(knots => "G{knots.zero_pad(2)}") else ""
  "{direction}{wind.knots.zero_pad(2)}{gust}KT"
}

fn encode_sky(sky: Sky) -> Text {
  if sky.layers.is_empty() { return clear_sky }
  sky.layers.map(layer => "{layer.cover.code}{layer.base.zero_pad(3)}").join(" ")
}

// A new value for one part of the weather. With none, it marks that part missing.
pub type Change = wind(Wind?) | visibility(Metres?) | sky(Sky?)

// Each part that's given takes its new value, the last if there are several, and the rest stay.
pub spec fn is_applied(changes: [Change], before: Weather, after: Weather) -> Bool {
  (changes.last_where(change => change is :wind(_)) else :wind(before.wind)) == :wind(after.wind)
    and (changes.last_where(change => change is :visibility(_)) else :visibility(before.visibility))
      == :visibility(after.visibility)
    and (changes.last_where(change => change is :sky(_)) else :sky(before.sky)) == :sky(after.sky)
}

pub fn apply(changes: [Change], original: Weather) -> Weather {
  claim is_applied(changes, original, result)

  var changed = copy original
  for change in changes {
    match change {
      :wind(wind) => changed.wind = wind
      :visibility(metres) => changed.visibility = metres
      :sky(sky) => changed.sky = sky
    }
  }

  changed
}

// A word that isn't a group, or that gives a part of the weather for the second time.
pub data BadGroup { word: Text }

// Reads groups in any order. The cloud layers among them make up one sky.
pub fn parse(words: [Str]) -> List<Change> {
  var wind: Change? = none, visibility: Change? = none, sky: Change? = none
  var layers = List<Layer>()
  for word in words {
    if wind is none and word == missing_wind {
      wind = :wind(none)
    } else if wind is none and parse_wind(word) is some(given) {
      wind = :wind(given)
    } else if visibility is none and word == missing_visibility {
      visibility = :visibility(none)
    } else if visibility is none and parse_visibility(word) is some(metres) {
      visibility = :visibility(metres)
    } else if sky is none and layers.is_empty() and word == missing_sky {
      sky = :sky(none)
    } else if sky is none and layers.is_empty() and word == clear_sky {
      sky = :sky(Sky { layers: [] })
    } else if sky is none and parse_layer(word) is some(layer) {
      layers.push(layer)
    } else {
      fail BadGroup { word }
    }
  }

  if not layers.is_empty() {
    sky = :sky(Sky { layers: layers.sorted_by(layer => layer.base) })
  }

  [wind, visibility, sky].filter_map(change => change)
}

fn parse_wind(word: Str) -> Wind? {
  if word == calm { return Wind { direction: none, knots: 0 } }
  body = try word.strip_suffix("KT")
  heading = try body.slice(0, 3)
  direction: Bearing? = if heading == "VRB" {
    none
  } else {
    try Bearing.of(try heading.parse_digits(10))
  }

  (mean, peak) = body.trim_prefix(heading).cut('G')
  knots = try parse_knots(mean)
  gust = try parse_knots(peak else return Wind { direction, knots })
  if gust > knots { Wind { direction, knots, gust } } else { none }
}

fn parse_knots(digits: Str) -> Knots? {
  if 2 <= digits.size <= 3 { Knots.of(try digits.parse_digits(10)) } else { none }
}

fn parse_visibility(word: Str) -> Metres? {
  if word.size == 4 { Metres.of(try word.parse_digits(10)) } else { none }
}

fn parse_layer(word: Str) -> Layer? {
  if word.size != 6 { return none }
  cover = try Cover.all.first_where(each => word.starts_with(each.code))
  Layer { cover, base: try HundredsOfFeet.of(try word.trim_prefix(cover.code).parse_digits(10)) }
}
