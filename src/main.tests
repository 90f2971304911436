// The configs and folders that are refused at the start. The running program is tested in scenes/.
import server/scenarios { Peers, read_file, run_command, write_file }
import ./scenes/office { Office, slow_office, write_config }
import ./scenes/running { says, start_keeper, with_office }
import ./scenes/world { World }

with scenarios, Peers = World {}

fn check_refusal(exit_code: Int, message: Str, folder: Str = "data") {
  outcome = run_command("office.json {folder}")
  expect Int(outcome.exit_code) == exit_code and outcome.stdout.is_empty()
  expect outcome.stderr.contains(message)
}

// A version of a bulletin, as the ledger's outbox holds it.
fn waiting(number: Int, correction: Int, metres: Int) -> Text {
  """
    \{"station": "EGXX", "number": {number}, "correction": {correction}, "kind": "routine",
      "observed_at": "2027-01-01T09:00:00Z", "weather": \{"visibility": {metres}\}\}
    """
}

test "a mistake in the config is named" {
  (field, value, message) = each(
    ("station", `"Heathrow"`, "four capital letters"),
    ("station", `"egxx"`, "station"),
    ("routine_every", `"7m"`, "routine_every must divide a day"),
    ("routine_every", `"0s"`, "from 1s to 24h"),
    ("routine_offset", `"-1m"`, "routine_offset must"),
    ("amend_time", `"5m"`, "amend_time must"),
    ("stale_after", `"10s"`, "poll_every must be less than stale_after"),
    ("deliver_to", `"ftp://receiver.invalid/b"`, "deliver_to must be an http or https URL"),
    ("wind", `{"sensors": ["ftp://sensors.invalid/wind"]}`, "http or https URL"),
    ("cloud", `{"sensors": []}`, "at least one sensor"),
    ("limits", `{"cieling_feet": [500]}`, "cieling_feet"),
    ("limits", `{"visibility_metres": [-800, 1500]}`, "visibility_metres"),
    ("limits", `{"gust_knots": [35, 0]}`, "gust_knots"),
    ("improvement_time", `"0s"`, "improvement_time"),
  )

  with_office(slow_office, () => {
    write_config(slow_office, [(field, value)])
    check_refusal(2, message)
  })
}

test "an offset has to be less than the period" {
  // A config that's accepted gets as far as the damaged ledger.
  (offset, exit_code, message) = each((`"30m"`, 2, "routine_offset"), (`"1799s"`, 1, "ledger"))
  with_office(Office {}, () => {
    write_config(Office {}, [("routine_offset", offset)])
    write_file("data/ledger.json", `{`)
    check_refusal(exit_code, message)
  })
}

test "an offset that's less than a microsecond short of the period is refused" {
  with_office(slow_office, () => {
    times = [("routine_every", `"5.2734375s"`), ("routine_offset", `"5.2734374s"`)]
    write_config(Office { ..slow_office, amend_time: 1s }, times)
    check_refusal(2, "routine_offset must")
  })
}

test "longest_hold is from 1s to 24h" {
  // A config that's accepted gets as far as the damaged ledger.
  (longest, exit_code, message) = each(
    ("0s", 2, "longest_hold"),
    ("1441m", 2, "longest_hold"),
    ("soon", 2, "longest_hold"),
    ("1s", 1, "ledger"),
    ("24h", 1, "ledger"),
  )

  with_office(slow_office, () => {
    write_config(slow_office, [("longest_hold", "\"{longest}\"")])
    write_file("data/ledger.json", `{`)
    check_refusal(exit_code, message)
  })
}

test "most_cloud_layers is a whole number from 1 to 6" {
  most = each("1", "6", "0", "7", `"three"`, "-1", "2.5", `"3"`, "null", "true", "1e99")
  with_office(slow_office, () => {
    write_config(slow_office, [("most_cloud_layers", most)])
    write_file("data/ledger.json", `{`)

    // A config that's accepted gets as far as the damaged ledger.
    (exit_code, message) = if most is "1" | "6" { (1, "ledger") } else { (2, "most_cloud_layers") }
    check_refusal(exit_code, message)
  })
}

test "a second copy refuses to start" {
  with_office(slow_office, () => {
    expect says(start_keeper(), 2s, "draft 1")
    check_refusal(1, "another copy")
  })
}

test "a damaged ledger is reported, and left as it is" {
  with_office(slow_office, () => {
    write_file("data/ledger.json", `{"drafts": [`)
    expect run_command("office.json data").exit_code == 1
    expect read_file("data/ledger.json") == `{"drafts": [`
  })
}

test "a ledger that could give one number two texts is refused" {
  outbox = each(waiting(2, 0, 9999), "{waiting(1, 1, 8000)}, {waiting(1, 1, 7000)}")
  with_office(Office {}, () => {
    write_file("data/ledger.json", "\{\"last_number\": 1, \"outbox\": [{outbox}]\}")
    check_refusal(1, "ledger")
  })
}

test "a folder that can't be used is refused at the start" {
  (path, contents, message) = each(
    ("kept/ledger.json", "", "ledger"),
    ("kept/ledger.json", "[]", "ledger"),
    ("kept/ledger.json/note.txt", "x", "ledger"),
    ("kept", "x", "folder"),
  )

  // The simulated machine has a folder named data already.
  with_office(slow_office, () => {
    write_file(path, contents)
    check_refusal(1, message, folder: "kept")
  })
}
