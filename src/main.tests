// These tests run the real main on a simulated machine, from 2027-03-01 at 09:00 UTC.
import server/scenarios {
  HostProcess, Peers, becomes_true, read_file, run_command, wait, write_file,
}
import ./scenes/office { Limits, Office, slow_office, write_config }
import ./scenes/running {
  answers, lines_since, reminders_since, says, start_and_settle, start_keeper, with_office,
}
import ./scenes/world { Layers, World, set_quiet_day, set_visibility }

with scenarios, Peers = World {}

test "a mistake in the config is named" {
  (field, value, message) = each(
    ("station", `"Heathrow"`, "four capital letters"),
    ("routine_every", `"7m"`, "must divide a day"),
    ("routine_every", `"0s"`, "from 1s to 24h"),
    ("routine_offset", `"-1m"`, "routine_offset must"),
    ("amend_time", `"5m"`, "amend_time must"),
    ("stale_after", `"10s"`, "poll_every must be less than stale_after"),
    ("deliver_to", `"ftp://receiver.invalid/b"`, "deliver_to must be an http or https URL"),
    ("wind", `{"sensors": ["ftp://sensors.invalid/wind"]}`, "http or https URL"),
    ("limits", `{"cieling_feet": [500]}`, "cieling_feet"),
    ("limits", `{"visibility_metres": [-800, 1500]}`, "visibility_metres"),
    ("limits", `{"gust_knots": [35, 0]}`, "gust_knots"),
    ("improvement_time", `"0s"`, "improvement_time"),
  )

  with_office(slow_office, () => {
    write_config(slow_office, [(field, value)])
    outcome = run_command("office.json data")
    expect outcome.exit_code == 2 and outcome.stdout.is_empty() and outcome.stderr.contains(message)
  })
}

test "an offset that's less than a microsecond short of the period is refused" {
  with_office(slow_office, () => {
    times = [("routine_every", `"5.2734375s"`), ("routine_offset", `"5.2734374s"`)]
    write_config(Office { ..slow_office, amend_time: 1s }, times)
    outcome = run_command("office.json data")
    expect outcome.exit_code == 2 and outcome.stderr.contains("routine_offset must")
  })
}

test "a second copy refuses to start" {
  with_office(slow_office, () => {
    expect says(start_keeper(), 2s, "draft 1")
    outcome = run_command("office.json data")
    expect outcome.exit_code == 1 and outcome.stderr.contains("another copy")
  })
}

test "a damaged ledger is reported, and left as it is" {
  with_office(slow_office, () => {
    write_file("data/ledger.json", `{"drafts": [`)
    expect run_command("office.json data").exit_code == 1
    expect read_file("data/ledger.json") == `{"drafts": [`
  })
}

test "a folder that can't be used is refused at the start" {
  (path, contents, message) = each(
    ("kept/ledger.json", "", "ledger"),
    ("kept/ledger.json", "[]", "ledger"),
    ("kept/ledger.json/note.txt", "x", "ledger"),
    ("kept", "x", "folder"),
  )

  // The simulated machine has a folder named data already.
  with_office(slow_office, () => {
    write_file(path, contents)
    outcome = run_command("office.json kept")
    expect outcome.exit_code == 1 and outcome.stdout.is_empty() and outcome.stderr.contains(message)
  })
}

test "longest_hold is from 1s to 24h" {
  // A config that's accepted gets as far as the damaged ledger.
  (longest, exit_code, message) = each(
    ("0s", 2, "longest_hold"),
    ("1441m", 2, "longest_hold"),
    ("soon", 2, "longest_hold"),
    ("1s", 1, "ledger"),
    ("24h", 1, "ledger"),
  )

  with_office(slow_office, () => {
    write_config(slow_office, [("longest_hold", "\"{longest}\"")])
    write_file("data/ledger.json", `{`)
    outcome = run_command("office.json data")
    expect Int(outcome.exit_code) == exit_code and outcome.stdout.is_empty()
    expect outcome.stderr.contains(message)
  })
}

test "held fog goes out at once, and lifts on time, even across a kill or a power cut" {
  mishap = each("none", "kill", "power cut")
  with_office(Office {}, () => {
    set_quiet_day(20_000)
    first = start_and_settle()
    expect answers(first, "hold 10s 0300", "visibility is held at 0300 until 09:00:11\n")
    expect first.stdout().contains("09:00:01Z draft 2")
    wait(4s)
    if mishap == "kill" { first.signal(:kill) }
    if mishap == "power cut" { scenarios.power_loss() }
    program = if mishap == "none" { first } else { start_keeper() }

    expect says(program, 12s, "delivered bulletin 3")
    expect reminders_since(program, 0) == ["visibility is held at 0300 until 09:00:11"]
    expect program.stdout().contains("09:00:11Z visibility is no longer held: its time is up\n")
    expect program.stdout().contains("09:00:14Z draft 3")
    expect Peers.received.values()[1..]
      == ["SPECI EGXX 010900Z 27008KT 0300 SCT025=", "SPECI EGXX 010900Z AUTO 27008KT 9999 SCT025="]
  })
}

test "a hold whose time ran out while the keeper was stopped isn't drafted or repeated" {
  with_office(Office {}, () => {
    set_quiet_day(20_000)
    first = start_and_settle()
    expect answers(first, "hold 20m 5000", "is held at")
    first.signal(:kill)
    wait(40m)
    second = start_keeper()
    expect says(second, 1s, "METAR EGXX 010940Z AUTO 27008KT 9999 SCT025=")
    expect second.stdout().contains("its time is up") and reminders_since(second, 0).is_empty()
  })
}

test "a hold overrules what the sensors were crossing, and ends when they show worse" {
  has_cleared = each(false, true)
  with_office(Office {}, () => {
    set_quiet_day(1200)
    first = start_and_settle()
    expect answers(first, "hold 5m 9999", "09:00:01Z visibility is held at 9999")
    expect says(first, 3s, "09:00:04Z draft 2")
    expect says(first, 2s, "issued 2: SPECI EGXX 010900Z 27008KT 9999 SCT025=")
    for metres in [1000, -1, 1000] {
      set_visibility(metres)
      wait(5s)
    }

    first.signal(:kill)
    second = start_keeper()
    if has_cleared { set_visibility(20_000) }
    wait(3s)
    for program in [first, second] {
      expect not program.stdout().contains("no longer held")
        and not program.stdout().contains("draft 3")
    }

    set_visibility(if has_cleared { 1200 } else { 400 })
    expect says(second, 2s, "visibility is no longer held: the sensors show worse")
    expect second.stdout()
      .ends_with("AUTO 27008KT {if has_cleared { "1200" } else { "0400" }} SCT025=\n")
  })
}

// Returns once a hold has put 9999 in place of the dirty main sensor's 50 m, and that sensor is
// out.
fn hold_and_take_out() -> HostProcess {
  set_quiet_day(50)
  program = start_and_settle()
  expect answers(program, "hold 2h 9999\nout visibility 1", "out of service")
  expect says(program, 6s, "delivered bulletin 2")
  expect Peers.received.get((2, 0)) == "SPECI EGXX 010900Z 27008KT 9999 SCT025="
  program
}

test "a hold for the only sensor ends if that comes back in fog or still dirty, even after a restart" {
  (metres, reported): (Int, Str?) = each((100, "0100"), (50, "0050"), (20_000, none))
  is_restarted = each(false, true)
  with_office(Office { visibility_sites: ["main"] }, () => {
    first = hold_and_take_out()
    if metres != 50 { Peers.metres = 20_000 }
    wait(3s)
    Peers.metres = metres
    if is_restarted { first.signal(:kill) }
    program = if is_restarted { start_keeper() } else { first }
    wait(3s)
    expect answers(program, "in visibility 1", "back in service")
    expect says(program, 3s, "no longer held: the sensors show worse") == (reported is not none)
    wait(3s)
    expect Peers.received.get((3, 0))
      == reported.map(value => "SPECI EGXX 010900Z AUTO 27008KT {value} SCT025=")
  })
}

test "a hold goes on overruling a backup that takes over" {
  with_office(Office {}, () => {
    program = hold_and_take_out()
    expect program.stdout().contains("visibility comes from sensor 2")
    expect not says(program, 10s, "no longer held") and Peers.received.size == 2
  })
}

test "routine drafts have what's held, even with no sensor in service, and come with reminders" {
  out: List<Text> = [1, 2].map(number => "visibility sensor {number} is out of service")
  visibility: Text = "visibility is held at 5000 until 09:05:11"
  cloud: Text = "cloud is held at BKN008 until 09:05:11"
  turns: List<(Str, Str, List<Text>)> = [
    ("out visibility 1\nout visibility 2", "AUTO 27008KT //// SCT025", out),
    ("hold 5m 5000 BKN008", "27008KT 5000 BKN008", out + [visibility, cloud]),
    ("release cloud", "27008KT 5000 SCT025", out + [visibility]),
    ("release visibility", "AUTO 27008KT //// SCT025", out),
  ]

  with_office(Office { routine_every: 10s }, () => {
    set_quiet_day(20_000)
    program = start_and_settle()
    for index, (commands, groups, reminders) in turns {
      program.type_text("{commands}\n")
      wait(1s)
      seen = program.stdout().size
      expect says(program, 12s, "issued {index + 2}: METAR EGXX 010900Z {groups}=")
      expect reminders_since(program, seen) == reminders
    }

    expect not program.stdout().contains("SPECI")
  })
}

test "a command about a sensor or a hold that's refused changes nothing" {
  with_office(Office {}, () => {
    set_quiet_day(20_000)
    program = start_and_settle()
    saved = read_file("data/ledger.json")
    for command in [
      "hold 0s 0300",
      "hold 121m 0300",
      "hold 10 0300",
      "hold 10m",
      "hold 10m ////",
      "hold 10m 0300 fog",
      "out visibility 0",
      "out visibility 3",
      "out rain 1",
      "in visibility 1",
      "release wind",
      "hold 10m 0300 //////",
      "hold 9223372036854775807h 0300",
      "hold 99999999999999999999s 0300",
      "in wind -9223372036854775808",
    ] {
      seen = program.stdout().size
      expect answers(program, command, "Z refused: ") and lines_since(program, seen).size == 1
    }

    expect read_file("data/ledger.json") == saved
    expect answers(program, "HOLD 2H 0300", "visibility is held at 0300 until 11:00:0")
    expect answers(program, "status", "visibility is held at 0300 until 11:00:0")
  })
}

test "a clock that's set back ends a hold, and doesn't silence a sensor that came back" {
  with_office(Office {}, () => {
    set_quiet_day(20_000)
    program = start_and_settle()
    expect answers(program, "out visibility 1\nin visibility 1\nhold 1h 5000", "is held at")
    scenarios.move_clock(-3s)
    expect says(program, 2s, "visibility is no longer held: its time is up")
    wait(5s)
    Peers.metres = 400
    expect says(program, 3s, "AUTO 27008KT 0400 SCT025=")
  })
}

type Site = main | backup

table Air | metres: Int {
  fog     | 400
  mist    | 1200
  clear   | 9999
}

// A sensor that reads none is failing.
type Action =
  | read(Site, Air?)
  | take_out(Site)
  | put_back(Site)
  | hold(Air, is_short: Bool)
  | release
  | restart_with_first(Site)

type Actions = List<Action> where it.size <= 14

// Which visibility a draft should have after each action, by the rules for backups, sensors out of
// service and holds. A short hold lasts for three actions.
type Model {
  order: List<Site> = [:main, :backup],
  readings: List<Air?> = [:mist, :clear],
  is_out: List<Bool> = [false, false],
  held: Air? = none,
  actions_left: Int = 0,
  overruled: List<Int> = [],
}

fn Model.measured(self) -> Air? {
  for site in @order {
    if not @is_out[Int(site)] and @readings[Int(site)] is some(air) { return air }
  }

  none
}

fn limits_crossed(air: Air?) -> List<Int> {
  [800, 1500].filter(limit => air is some(known) and known.metres < limit)
}

fn Model.act(edit self, action: Action) {
  match action {
    :read(site, air) => @readings[Int(site)] = air
    :take_out(site) => if not @is_out[Int(site)] {
      @is_out[Int(site)] = true
      if @measured() is none { @overruled.clear() }
    }
    :put_back(site) => @is_out[Int(site)] = false
    :hold(air, is_short) => {
      @held = air
      @actions_left = if is_short { 3 } else { 99 }
      @overruled = limits_crossed(@measured())
    }
    :release => @held = none
    :restart_with_first(site) => @order = if site is :main {
      [:main, :backup]
    } else {
      [:backup, :main]
    }
  }

  crossed = limits_crossed(@measured())
  if @measured() is not none { @overruled.retain(limit => crossed.has(limit)) }
  is_worse =
    crossed.any(limit => not @overruled.has(limit) and not limits_crossed(@held).has(limit))
  @actions_left -= 1
  if is_worse or @actions_left == 0 { @held = none }
}

fn Model.number(self, site: Site) -> Int {
  if @order[0] == site { 1 } else { 2 }
}

fn Model.groups(self) -> Text {
  if @held is some(air) { return "27008KT {air.metres.zero_pad(4)} SCT025" }
  "AUTO 27008KT {@measured().map(air => air.metres.zero_pad(4)) else "////"} SCT025"
}

fn Model.office(self) -> Office {
  Office { visibility_sites: @order.map(site => "{site.name}"), routine_every: 2s }
}

fn check_against_model(actions: [Action]) {
  with_office(Model {}.office(), () => {
    set_quiet_day(1200)
    Peers.backup_metres = 9999
    var model = Model {}, program = start_keeper()
    wait(1s)
    for action in actions {
      model.act(action)
      match action {
        :read(:main, air) => Peers.metres = air?.metres else -1
        :read(:backup, air) => Peers.backup_metres = air?.metres else -1
        :take_out(site) => program.type_text("out visibility {model.number(site)}\n")
        :put_back(site) => program.type_text("in visibility {model.number(site)}\n")
        :hold(air, is_short) => {
          program.type_text("hold {if is_short { "20s" } else { "1h" }} {air.metres.zero_pad(4)}\n")
        }
        :release => program.type_text("release visibility\n")
        :restart_with_first(_) => {
          program.signal(:kill)
          write_config(model.office())
          program = start_keeper()
        }
      }

      wait(8s)
      newest = lines_since(program, 0).last_where(line => line.starts_with("draft")) else ""
      expect newest.ends_with("Z {model.groups()}=")
    }
  })
}

test "whatever the sensors and the observer do, the drafts agree with a model" (actions: Actions) {
  set_time_limit(120s)
  check_against_model(actions)
}

// Few drawn runs have a hold that outlasts both sensors, so this tries each way for them to go.
test "however the sensors go and come back under a hold, the drafts agree with a model" {
  set_time_limit(120s)
  ways: List<Action> = [
    :take_out(:main),
    :take_out(:backup),
    :read(:main, none),
    :read(:backup, none),
  ]
  before: List<Action> = [:read(:main, :fog), :read(:backup, :mist), :hold(:clear, false)]
  after: List<Action> = [:put_back(:backup), :read(:backup, :mist), :put_back(:main)]
  check_against_model(before + [each(ways), each(ways), each(ways)] + after)
}

test "most_cloud_layers is a whole number from 1 to 6" {
  most = each("1", "6", "0", "7", `"three"`, "-1", "2.5", `"3"`, "null", "true", "1e99")
  with_office(slow_office, () => {
    write_config(slow_office, [("most_cloud_layers", most)])
    write_file("data/ledger.json", `{`)
    outcome = run_command("office.json data")

    // A config that's accepted gets as far as the damaged ledger.
    (exit_code, message) = if most is "1" | "6" { (1, "ledger") } else { (2, "most_cloud_layers") }
    expect Int(outcome.exit_code) == exit_code and outcome.stdout.is_empty()
    expect outcome.stderr.contains(message)
  })
}

const five_layers: Layers = [(8, 8000), (1, 300), (6, 1200), (3, 700), (7, 2500)]

fn cloud_office(most_cloud_layers: Int? = none, take ceiling_feet: List<Int> = []) -> Office {
  Office { limits: Limits { ceiling_feet }, most_cloud_layers, routine_every: 1m, amend_time: 10s }
}

// The sensors show 27008KT and 9999 under this sky.
fn set_sky(layers: Layers) {
  set_quiet_day(20_000)
  Peers.skies = [layers]
}

test "a bulletin has the sensor's lowest layers" {
  tied: Layers = [(1, 500), (2, 1000), (2, 2000), (4, 2050)]
  (layers, most, cloud): (Layers, Int?, Str) = each(
    (five_layers, none, "FEW003 SCT007 BKN012"),
    (five_layers, 2, "FEW003 BKN012"),
    (five_layers, 4, "FEW003 SCT007 BKN012 BKN025"),
    (five_layers, 5, "FEW003 SCT007 BKN012 BKN025 OVC080"),
    (five_layers, 6, "FEW003 SCT007 BKN012 BKN025 OVC080"),
    (tied, none, "FEW005 FEW010 SCT020"),
    (tied, 1, "FEW005"),
    ([], 1, "NCD"),
  )

  with_office(cloud_office(most), () => {
    set_sky(layers)
    _program = start_and_settle()
    expect Peers.received.values() == ["METAR EGXX 010900Z AUTO 27008KT 9999 {cloud}="]
  })
}

test "a bulletin keeps its ceiling, whatever the limits" {
  (layers, most, cloud): (Layers, Int?, Str) = each(
    ([(1, 100), (1, 120), (2, 150), (8, 500)], none, "FEW001 FEW001 OVC005"),
    ([(1, 100), (2, 200), (3, 300), (8, 400)], none, "FEW001 FEW002 OVC004"),
    ([(1, 100), (2, 200), (3, 300), (8, 400)], 1, "OVC004"),
    (
      [(1, 500), (2, 800), (3, 1200), (6, 1500), (8, 1550), (8, 3000)],
      none,
      "FEW005 FEW008 OVC015",
    ),
    ([(1, 300), (5, 700), (3, 900), (8, 2000)], none, "FEW003 BKN007 SCT009"),
  )

  ceiling_feet: List<Int> = each([], [500])
  with_office(cloud_office(most, ceiling_feet), () => {
    set_sky(layers)
    _program = start_and_settle()
    expect Peers.received.values() == ["METAR EGXX 010900Z AUTO 27008KT 9999 {cloud}="]
  })
}

test "a bulletin and its correction keep their layers after a restart with a lower number" {
  with_office(cloud_office(most_cloud_layers: 5), () => {
    set_sky(five_layers)
    start_and_settle().signal(:kill)
    write_config(cloud_office(most_cloud_layers: 3))
    program = start_keeper()
    expect not says(program, 5s, "draft")
    expect answers(program, "correct 1 8000", "delivered correction 1")
    expect says(program, 1m, "draft 2")
    expect answers(program, "hold 1h FEW004 SCT008 BKN012 OVC030", "is held at")
    expect says(program, 75s, "delivered bulletin 3")
    expect Peers.received.values()[1..] == [
      "METAR COR EGXX 010900Z 27008KT 8000 FEW003 SCT007 BKN012 BKN025 OVC080 RMK COR1=",
      "METAR EGXX 010901Z AUTO 27008KT 9999 FEW003 SCT007 BKN012=",
      "METAR EGXX 010902Z 27008KT 9999 FEW004 SCT008 BKN012 OVC030=",
    ]
  })
}

test "a waiting draft keeps its layers after a restart with a lower number, and an amendment" {
  with_office(cloud_office(most_cloud_layers: 4), () => {
    set_sky(five_layers)
    first = start_keeper()
    expect says(first, 2s, "draft 1")
    first.signal(:kill)
    write_config(cloud_office(most_cloud_layers: 1))
    second = start_keeper()
    expect answers(second, "amend 1 28010KT", "draft 1")
    expect not says(second, 15s, "draft 2")
    expect Peers.received.values()
      == ["METAR EGXX 010900Z 28010KT 9999 FEW003 SCT007 BKN012 BKN025="]
  })
}

test "cloud that the observer types goes out whole" {
  command = each("amend 1", "send 1\ncorrect 1", "hold 1h")
  typed = "FEW001 FEW002 SCT003 SCT004 BKN005 BKN006 OVC007"
  with_office(cloud_office(most_cloud_layers: 1), () => {
    set_sky(five_layers)
    program = start_keeper()
    expect says(program, 2s, "draft 1") and answers(program, "{command} {typed}", typed)
    expect becomes_true(75s, () => Peers.received.values().any(text => text.contains(typed)))
  })
}

test "the sensor's cloud is shortened while something else is held" {
  with_office(cloud_office(), () => {
    set_sky(five_layers)
    expect answers(start_and_settle(), "hold 1h 0300", "Z 27008KT 0300 FEW003 SCT007 BKN012=")
  })
}

fn thin_layers_under(ceiling_feet: Int) -> Layers {
  [(1, 100), (2, 200), (3, 300), (6, ceiling_feet)]
}

test "a ceiling above the lowest layers gets one special as it crosses a limit, and one as it clears" {
  with_office(cloud_office(ceiling_feet: [500, 1000]), () => {
    set_sky(thin_layers_under(2500))
    _program = start_and_settle()
    for feet in [900, 400, 2500] {
      Peers.skies = [thin_layers_under(feet)]
      wait(16s)
    }

    expect Peers.received.values() == [
      "METAR EGXX 010900Z AUTO 27008KT 9999 FEW001 FEW002 BKN025=",
      "SPECI EGXX 010900Z AUTO 27008KT 9999 FEW001 FEW002 BKN009=",
      "SPECI EGXX 010900Z AUTO 27008KT 9999 FEW001 FEW002 BKN004=",
      "SPECI EGXX 010900Z AUTO 27008KT 9999 FEW001 FEW002 BKN025=",
    ]
  })
}

test "a ceiling above the lowest layers ends a hold as it crosses a limit" {
  with_office(cloud_office(ceiling_feet: [500]), () => {
    set_sky(thin_layers_under(2500))
    program = start_and_settle()
    expect answers(program, "hold 1h NCD", "is held at")
    Peers.skies = [thin_layers_under(400)]
    expect says(program, 3s, "cloud is no longer held: the sensors show worse")
    expect program.stdout().ends_with("AUTO 27008KT 9999 FEW001 FEW002 BKN004=\n")
  })
}

test "a ceiling that an earlier version left out of a waiting draft is drafted at once under a limit" {
  layers =
    `{"cover": "few", "base": 1}, {"cover": "few", "base": 2}, {"cover": "scattered", "base": 3}`
  shown = "\{\"sky\": \{\"layers\": [{layers}]\}\}"
  with_office(cloud_office(ceiling_feet: [500]), () => {
    set_sky(thin_layers_under(400))
    write_file(
      "data/ledger.json",
      `{"last_number": 1, "last_routine": "2027-03-01T09:00:00Z", "drafts": [`
        + `{"bulletin": {"station": "EGXX", "number": 1, "kind": "routine", "weather": `
        + shown
        + `, "observed_at": "2027-03-01T09:00:00Z"}, "measured": `
        + shown
        + `, "due": "2027-03-01T09:00:10Z"}]}`,
    )

    expect says(start_keeper(), 1s, "SPECI EGXX 010900Z AUTO 27008KT 9999 FEW001 FEW002 BKN004=")
  })
}

test "a ceiling above the lowest layers withdraws good news, even once its limit is gone" {
  with_office(cloud_office(ceiling_feet: [500]), () => {
    set_sky(thin_layers_under(400))
    first = start_and_settle()
    Peers.skies = [thin_layers_under(2500)]
    expect says(first, 6s, "draft 2")
    first.signal(:kill)
    write_config(cloud_office(ceiling_feet: []))
    Peers.skies = [thin_layers_under(400)]
    expect says(start_keeper(), 1s, "withdrawn 2")
  })
}

test "a bulletin has the middle one of the window's skies, wherever the window starts" {
  // Each sky is read that many times in a row.
  (runs, cloud): (List<(Size, Layers)>, Str) = each(
    ([(1, []), (6, [(4, 300)]), (5, [(5, 300)])], "SCT003"),
    ([(11, [(8, 600)]), (1, [(5, 600)])], "OVC006"),
    ([(11, [(4, 300)]), (1, [])], "SCT003"),
    ([(11, []), (1, [(1, 300)])], "NCD"),
    ([(6, []), (6, [(1, 300)])], "FEW003"),
    ([(1, [(2, 1000)]), (1, [(2, 1000), (3, 2000)])], "FEW010 SCT020"),
    ([(1, [(1, 200), (5, 600)]), (1, [(8, 600)]), (1, [(5, 900)])], "OVC006"),
  )

  skies = runs.flat_map(((count, layers)) => List.filled(count, layers))
  with_office(Office { routine_every: 15s, cloud_window: 1s * skies.size }, () => {
    set_quiet_day(20_000)
    Peers.skies = skies
    Peers.cloud_readings = each(0..skies.size)
    expect says(start_keeper(), 17s, "issued 2: METAR EGXX 010900Z AUTO 27008KT 9999 {cloud}=")
  })
}

test "sending a held special takes the waiting routine with it, and a hold is released only once" {
  with_office(Office { amend_time: 10s }, () => {
    set_quiet_day(20_000)
    program = start_keeper()
    expect says(program, 2s, "draft 1")
    expect answers(program, "hold 10m 0300 BKN002", "draft 2")
    expect answers(program, "send 2", "delivered bulletin 2")
    expect Peers.received.keys() == [(1, 0), (2, 0)]
    expect Peers.received.values()
      == ["METAR EGXX 010900Z AUTO 27008KT 9999 SCT025=", "SPECI EGXX 010900Z 27008KT 0300 BKN002="]

    expect answers(program, "release cloud", "Z cloud is no longer held: released\n")
    expect answers(program, "release cloud", "Z refused: that element isn't held\n")
  })
}
