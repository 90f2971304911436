// The config that a scene gives the program.
import json
import server/scenarios { peer_address, write_file }

pub data Limits {
  wind_knots: List<Int> = [],
  gust_knots: List<Int> = [],
  visibility_metres: List<Int> = [800, 1500],
  ceiling_feet: List<Int> = [],
}

Limits is json.Json

// By default its times are a few seconds. A field that's none is left to the program's own default.
pub data Office {
  visibility_sites: List<Text> = ["main", "backup"],  // The other sensors are at the main site.
  wind_window: Duration? = 1s,
  visibility_window: Duration = 1s,
  cloud_window: Duration = 1s,
  limits: Limits = Limits {},
  most_cloud_layers: Int? = none,
  routine_every: Duration? = none,
  routine_offset: Duration? = none,
  amend_time: Duration = 1s,
  improvement_time: Duration = 3s,
  poll_every: Duration? = 1s,
  stale_after: Duration = 2s,
}

// An office with each kind of limit, and times that are nearer to a real one's.
// The program's default has it poll every 10 s.
pub const slow_office = Office {
  wind_window: none,
  limits: Limits { wind_knots: [25], gust_knots: [35], ceiling_feet: [500] },
  routine_every: 5m,
  amend_time: 20s,
  improvement_time: 1m,
  poll_every: none,
  stale_after: 25s,
}

pub const gust_and_fog_limits = Limits { gust_knots: [35], visibility_metres: [800] }

// Each of `overrides` is a field's name and its JSON, for a value that an Office can't hold.
pub fn Office.config(self, overrides: [(Str, Str)] = []) -> Text {
  // If a name is written twice, its first value is kept.
  var fields = json.object()
  for (name, value) in overrides { fields = fields.raw(name, value) }
  fields = fields
    .text("station", "EGXX")
    .text("deliver_to", "{peer_address("receiver")}/bulletins")
    .object("wind", instrument("wind", ["main"], @wind_window))
    .object("visibility", instrument("visibility", @visibility_sites, @visibility_window))
    .object("cloud", instrument("cloud", ["main"], @cloud_window))
    .put("limits", @limits)
    .text("amend_time", "{@amend_time}")
    .text("improvement_time", "{@improvement_time}")
    .text("stale_after", "{@stale_after}")

  if @most_cloud_layers is some(most) { fields = fields.put("most_cloud_layers", most) }
  if @routine_every is some(period) { fields = fields.text("routine_every", "{period}") }
  if @routine_offset is some(offset) { fields = fields.text("routine_offset", "{offset}") }
  if @poll_every is some(pause) { fields = fields.text("poll_every", "{pause}") }
  fields.finish()
}

fn instrument(element: Str, sites: [Text], window: Duration?) -> json.Writer {
  fields = json.object().texts("sensors", sites.map(site => "{peer_address(site)}/{element}"))
  if window is some(span) { fields.text("window", "{span}") } else { fields }
}

// Replaces the config, for the program's next start.
pub fn write_config(office: Office, overrides: [(Str, Str)] = []) {
  write_file("office.json", office.config(overrides))
}
