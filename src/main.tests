// The configs and folders that are refused at the start. The running program is tested in scenes/.
import server/scenarios { Peers, read_file, run_command, write_file }
import ./scenes/office { Office, slow_office, write_config }
import ./scenes/running { says, start_keeper, with_office }
import ./scenes/world { World }

with scenarios, Peers = World {}

test "a mistake in the config is named" {
  (field, value, message) = each(
    ("station", `"Heathrow"`, "four capital letters"),
    ("routine_every", `"7m"`, "must divide a day"),
    ("routine_every", `"0s"`, "from 1s to 24h"),
    ("routine_offset", `"-1m"`, "routine_offset must"),
    ("amend_time", `"5m"`, "amend_time must"),
    ("stale_after", `"10s"`, "poll_every must be less than stale_after"),
    ("deliver_to", `"ftp://receiver.invalid/b"`, "deliver_to must be an http or https URL"),
    ("wind", `{"sensors": ["ftp://sensors.invalid/wind"]}`, "http or https URL"),
    ("limits", `{"cieling_feet": [500]}`, "cieling_feet"),
    ("limits", `{"visibility_metres": [-800, 1500]}`, "visibility_metres"),
    ("limits", `{"gust_knots": [35, 0]}`, "gust_knots"),
    ("improvement_time", `"0s"`, "improvement_time"),
  )

  with_office(slow_office, () => {
    write_config(slow_office, [(field, value)])
    outcome = run_command("office.json data")
    expect outcome.exit_code == 2 and outcome.stdout.is_empty() and outcome.stderr.contains(message)
  })
}

test "an offset that's less than a microsecond short of the period is refused" {
  with_office(slow_office, () => {
    times = [("routine_every", `"5.2734375s"`), ("routine_offset", `"5.2734374s"`)]
    write_config(Office { ..slow_office, amend_time: 1s }, times)
    outcome = run_command("office.json data")
    expect outcome.exit_code == 2 and outcome.stderr.contains("routine_offset must")
  })
}

test "longest_hold is from 1s to 24h" {
  // A config that's accepted gets as far as the damaged ledger.
  (longest, exit_code, message) = each(
    ("0s", 2, "longest_hold"),
    ("1441m", 2, "longest_hold"),
    ("soon", 2, "longest_hold"),
    ("1s", 1, "ledger"),
    ("24h", 1, "ledger"),
  )

  with_office(slow_office, () => {
    write_config(slow_office, [("longest_hold", "\"{longest}\"")])
    write_file("data/ledger.json", `{`)
    outcome = run_command("office.json data")
    expect Int(outcome.exit_code) == exit_code and outcome.stdout.is_empty()
    expect outcome.stderr.contains(message)
  })
}

test "most_cloud_layers is a whole number from 1 to 6" {
  most = each("1", "6", "0", "7", `"three"`, "-1", "2.5", `"3"`, "null", "true", "1e99")
  with_office(slow_office, () => {
    write_config(slow_office, [("most_cloud_layers", most)])
    write_file("data/ledger.json", `{`)
    outcome = run_command("office.json data")

    // A config that's accepted gets as far as the damaged ledger.
    (exit_code, message) = if most is "1" | "6" { (1, "ledger") } else { (2, "most_cloud_layers") }
    expect Int(outcome.exit_code) == exit_code and outcome.stdout.is_empty()
    expect outcome.stderr.contains(message)
  })
}

test "a second copy refuses to start" {
  with_office(slow_office, () => {
    expect says(start_keeper(), 2s, "draft 1")
    outcome = run_command("office.json data")
    expect outcome.exit_code == 1 and outcome.stderr.contains("another copy")
  })
}

test "a damaged ledger is reported, and left as it is" {
  with_office(slow_office, () => {
    write_file("data/ledger.json", `{"drafts": [`)
    expect run_command("office.json data").exit_code == 1
    expect read_file("data/ledger.json") == `{"drafts": [`
  })
}

test "a folder that can't be used is refused at the start" {
  (path, contents, message) = each(
    ("kept/ledger.json", "", "ledger"),
    ("kept/ledger.json", "[]", "ledger"),
    ("kept/ledger.json/note.txt", "x", "ledger"),
    ("kept", "x", "folder"),
  )

  // The simulated machine has a folder named data already.
  with_office(slow_office, () => {
    write_file(path, contents)
    outcome = run_command("office.json kept")
    expect outcome.exit_code == 1 and outcome.stdout.is_empty() and outcome.stderr.contains(message)
  })
}
