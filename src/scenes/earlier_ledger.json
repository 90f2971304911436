{
  "drafts": [
    {"bulletin": {"station": "EGXX", "number": 2, "correction": 0, "kind": "special", "observed_at": "2027-03-01T09:00:24.768730Z", "weather": {"visibility": 8000}, "is_reviewed": true, "is_held": true}, "measured": {"visibility": 9999}, "due": "2027-03-01T10:00:24.768730Z", "cleared": [{"measure": "visibility_metres", "value": 800}]}
  ],
  "issued": [
    {"station": "EGXX", "number": 1, "correction": 1, "kind": "routine", "observed_at": "2027-03-01T09:00:23.172439Z", "weather": {"wind": {"direction": 270, "knots": 15, "gust": 28}, "visibility": 400, "sky": {"layers": [{"cover": "scattered", "base": 25}]}}, "is_reviewed": true, "is_held": false}
  ],
  "outbox": [
    {"station": "EGXX", "number": 1, "correction": 0, "kind": "routine", "observed_at": "2027-03-01T09:00:23.172439Z", "weather": {"wind": {"direction": 270, "knots": 12}, "visibility": 400, "sky": {"layers": [{"cover": "scattered", "base": 25}]}}, "is_reviewed": true, "is_held": false},
    {"station": "EGXX", "number": 1, "correction": 1, "kind": "routine", "observed_at": "2027-03-01T09:00:23.172439Z", "weather": {"wind": {"direction": 270, "knots": 15, "gust": 28}, "visibility": 400, "sky": {"layers": [{"cover": "scattered", "base": 25}]}}, "is_reviewed": true, "is_held": false}
  ],
  "last_number": 2,
  "last_routine": "2027-03-01T09:00:23.172439Z",
  "roster": {
    "absences": [
      {"sensor": {"element": "visibility", "address": "http://sensors.invalid/visibility"}, "answers": [{"at": "2027-03-01T09:00:25.173591Z", "value": {"visibility": 400}}]},
      {"sensor": {"element": "cloud", "address": "http://sensors.invalid/cloud"}, "answers": [{"at": "2027-03-01T09:00:25.174220Z", "value": {"cloud": {"layers": [{"cover": "scattered", "base": 25}]}}}]},
      {"sensor": {"element": "wind", "address": "http://sensors.invalid/wind"}, "until": "2027-03-01T09:00:26.264326Z", "answers": [{"at": "2027-03-01T09:00:25.172312Z", "value": {"wind": {"degrees": 270, "knots": 12}}}]}
    ]
  },
  "holds": {
    "all": [
      {"value": {"visibility": 9999}, "since": "2027-03-01T09:00:23.764184Z", "until": "2027-03-01T10:00:23.764184Z", "overruled": [{"measure": "visibility_metres", "value": 800}]}
    ]
  }
}
