{
  "station": "EGXX",
  "deliver_to": "http://127.0.0.1:8741/bulletins",
  "wind": {"sensors": ["http://127.0.0.1:8741/wind"], "window": "10s"},
  "visibility": {
    "sensors": ["http://127.0.0.1:8741/visibility/main", "http://127.0.0.1:8741/visibility/backup"],
    "window": "3s"
  },
  "cloud": {"sensors": ["http://127.0.0.1:8741/cloud"], "window": "3s"},
  "limits": {
    "wind_knots": [25],
    "gust_knots": [35],
    "visibility_metres": [800, 1500, 3000, 5000],
    "ceiling_feet": [200, 500, 1000, 1500]
  },
  "routine_every": "2m",
  "amend_time": "10s",
  "improvement_time": "15s",
  "poll_every": "1s",
  "stale_after": "4s"
}
