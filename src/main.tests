// These tests run the real main on a simulated machine, from 2027-03-01 at 09:00 UTC.
import server/scenarios { peer_address, run_command, write_file }

with scenarios

fn office_config() -> Text {
  main_site = peer_address("main")
  backup_site = peer_address("backup")
  """
    \{
      "station": "EGXX",
      "deliver_to": "{peer_address("receiver")}/bulletins",
      "wind": \{"sensors": ["{main_site}/wind"]\},
      "visibility": \{"sensors": ["{main_site}/visibility", "{backup_site}/visibility"], "window": "1s"\},
      "cloud": \{"sensors": ["{main_site}/cloud"], "window": "1s"\},
      "limits": \{"wind_knots": [25], "gust_knots": [35], "visibility_metres": [800, 1500], "ceiling_feet": [500]\},
      "routine_every": "5m",
      "amend_time": "20s",
      "improvement_time": "1m",
      "stale_after": "25s"
    \}
    """
}

fn with_office(scene: fn()) {
  scenarios.run(main, autostart: false, files: [("office.json", office_config())], scene)
}

test "a mistake in the config is named" {
  (right, wrong, message) = each(
    (`"EGXX"`, `"Heathrow"`, "four capital letters"),
    (`"5m"`, `"7m"`, "must divide a day"),
    (`"5m"`, `"0s"`, "from 1s to 24h"),
    (`"5m"`, `"5m", "routine_offset": "-1m"`, "routine_offset must"),
    (`"20s"`, `"5m"`, "amend_time must"),
    (`"25s"`, `"10s"`, "poll_every must"),
    ("http://", "ftp://", "http or https URL"),
    ("ceiling_feet", "cieling_feet", "cieling_feet"),
    ("800", "-800", "visibility_metres"),
  )

  with_office(() => {
    write_file("office.json", office_config().replace(right, wrong))
    outcome = run_command("office.json")
    expect outcome.exit_code == 2 and outcome.stderr.contains(message)
  })
}
