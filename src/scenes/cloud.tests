// Which sky a bulletin has, and which of its layers.
import server/scenarios { Peers, becomes_true, wait, write_file }
import ./office { Limits, Office, write_config }
import ./running { answers, says, start_and_settle, start_keeper, with_office }
import ./world { Layers, World, set_quiet_day }

with scenarios, Peers = World {}

const five_layers: Layers = [(8, 8000), (1, 300), (6, 1200), (3, 700), (7, 2500)]

fn thin_layers_under(ceiling_feet: Int) -> Layers {
  [(1, 100), (2, 200), (3, 300), (6, ceiling_feet)]
}

fn cloud_office(most_cloud_layers: Int? = none, take ceiling_feet: List<Int> = []) -> Office {
  Office { limits: Limits { ceiling_feet }, most_cloud_layers, routine_every: 1m, amend_time: 10s }
}

// The sensors show 27008KT and 9999 under this sky.
fn set_sky(layers: Layers) {
  set_quiet_day(20_000)
  Peers.skies = [layers]
}

test "a bulletin has the middle one of the window's skies, wherever the window starts" {
  // Each sky is read that many times in a row.
  (runs, cloud): (List<(Size, Layers)>, Str) = each(
    ([(1, []), (6, [(4, 300)]), (5, [(5, 300)])], "SCT003"),
    ([(11, [(8, 600)]), (1, [(5, 600)])], "OVC006"),
    ([(11, [(4, 300)]), (1, [])], "SCT003"),
    ([(11, []), (1, [(1, 300)])], "NCD"),
    ([(6, []), (6, [(1, 300)])], "FEW003"),
    ([(1, [(2, 1000)]), (1, [(2, 1000), (3, 2000)])], "FEW010 SCT020"),
    ([(1, [(1, 200), (5, 600)]), (1, [(8, 600)]), (1, [(5, 900)])], "OVC006"),
  )

  skies = runs.flat_map(((count, layers)) => List.filled(count, layers))
  with_office(Office { routine_every: 15s, cloud_window: 1s * skies.size }, () => {
    set_quiet_day(20_000)
    Peers.skies = skies
    Peers.cloud_readings = each(0..skies.size)
    expect says(start_keeper(), 17s, "issued 2: METAR EGXX 010900Z AUTO 27008KT 9999 {cloud}=")
  })
}

test "a bulletin has the sensor's lowest layers" {
  tied: Layers = [(1, 500), (2, 1000), (2, 2000), (4, 2050)]
  (layers, most, cloud): (Layers, Int?, Str) = each(
    (five_layers, none, "FEW003 SCT007 BKN012"),
    (five_layers, 2, "FEW003 BKN012"),
    (five_layers, 4, "FEW003 SCT007 BKN012 BKN025"),
    (five_layers, 5, "FEW003 SCT007 BKN012 BKN025 OVC080"),
    (five_layers, 6, "FEW003 SCT007 BKN012 BKN025 OVC080"),
    (tied, none, "FEW005 FEW010 SCT020"),
    (tied, 1, "FEW005"),
    ([], 1, "NCD"),
  )

  with_office(cloud_office(most), () => {
    set_sky(layers)
    _program = start_and_settle()
    expect Peers.received.values() == ["METAR EGXX 010900Z AUTO 27008KT 9999 {cloud}="]
  })
}

test "a bulletin keeps its ceiling, whatever the limits" {
  (layers, most, cloud): (Layers, Int?, Str) = each(
    ([(1, 100), (1, 120), (2, 150), (8, 500)], none, "FEW001 FEW001 OVC005"),
    ([(1, 100), (2, 200), (3, 300), (8, 400)], none, "FEW001 FEW002 OVC004"),
    ([(1, 100), (2, 200), (3, 300), (8, 400)], 1, "OVC004"),
    (
      [(1, 500), (2, 800), (3, 1200), (6, 1500), (8, 1550), (8, 3000)],
      none,
      "FEW005 FEW008 OVC015",
    ),
    ([(1, 300), (5, 700), (3, 900), (8, 2000)], none, "FEW003 BKN007 SCT009"),
  )

  ceiling_feet: List<Int> = each([], [500])
  with_office(cloud_office(most, ceiling_feet), () => {
    set_sky(layers)
    _program = start_and_settle()
    expect Peers.received.values() == ["METAR EGXX 010900Z AUTO 27008KT 9999 {cloud}="]
  })
}

test "a bulletin and its correction keep their layers after a restart with a lower number" {
  with_office(cloud_office(most_cloud_layers: 5), () => {
    set_sky(five_layers)
    start_and_settle().signal(:kill)
    write_config(cloud_office(most_cloud_layers: 3))
    program = start_keeper()
    expect not says(program, 5s, "draft")
    expect answers(program, "correct 1 8000", "delivered correction 1")
    expect says(program, 1m, "draft 2")
    expect answers(program, "hold 1h FEW004 SCT008 BKN012 OVC030", "is held at")
    expect says(program, 75s, "delivered bulletin 3")
    expect Peers.received.values()[1..] == [
      "METAR COR EGXX 010900Z 27008KT 8000 FEW003 SCT007 BKN012 BKN025 OVC080 RMK COR1=",
      "METAR EGXX 010901Z AUTO 27008KT 9999 FEW003 SCT007 BKN012=",
      "METAR EGXX 010902Z 27008KT 9999 FEW004 SCT008 BKN012 OVC030=",
    ]
  })
}

test "a waiting draft keeps its layers after a restart with a lower number, and an amendment" {
  with_office(cloud_office(most_cloud_layers: 4), () => {
    set_sky(five_layers)
    first = start_keeper()
    expect says(first, 2s, "draft 1")
    first.signal(:kill)
    write_config(cloud_office(most_cloud_layers: 1))
    second = start_keeper()
    expect answers(second, "amend 1 28010KT", "draft 1")
    expect not says(second, 15s, "draft 2")
    expect Peers.received.values()
      == ["METAR EGXX 010900Z 28010KT 9999 FEW003 SCT007 BKN012 BKN025="]
  })
}

test "cloud that the observer types goes out whole" {
  command = each("amend 1", "send 1\ncorrect 1", "hold 1h")
  typed = "FEW001 FEW002 SCT003 SCT004 BKN005 BKN006 OVC007"
  with_office(cloud_office(most_cloud_layers: 1), () => {
    set_sky(five_layers)
    program = start_keeper()
    expect says(program, 2s, "draft 1") and answers(program, "{command} {typed}", typed)
    expect becomes_true(75s, () => Peers.received.values().any(text => text.contains(typed)))
  })
}

test "the sensor's cloud is shortened while something else is held" {
  with_office(cloud_office(), () => {
    set_sky(five_layers)
    expect answers(start_and_settle(), "hold 1h 0300", "Z 27008KT 0300 FEW003 SCT007 BKN012=")
  })
}

test "a ceiling above the lowest layers gets one special as it crosses a limit, and one as it clears" {
  with_office(cloud_office(ceiling_feet: [500, 1000]), () => {
    set_sky(thin_layers_under(2500))
    _program = start_and_settle()
    for feet in [900, 400, 2500] {
      Peers.skies = [thin_layers_under(feet)]
      wait(16s)
    }

    expect Peers.received.values() == [
      "METAR EGXX 010900Z AUTO 27008KT 9999 FEW001 FEW002 BKN025=",
      "SPECI EGXX 010900Z AUTO 27008KT 9999 FEW001 FEW002 BKN009=",
      "SPECI EGXX 010900Z AUTO 27008KT 9999 FEW001 FEW002 BKN004=",
      "SPECI EGXX 010900Z AUTO 27008KT 9999 FEW001 FEW002 BKN025=",
    ]
  })
}

test "a ceiling above the lowest layers ends a hold as it crosses a limit" {
  with_office(cloud_office(ceiling_feet: [500]), () => {
    set_sky(thin_layers_under(2500))
    program = start_and_settle()
    expect answers(program, "hold 1h NCD", "is held at")
    Peers.skies = [thin_layers_under(400)]
    expect says(program, 3s, "cloud is no longer held: the sensors show worse")
    expect program.stdout().ends_with("AUTO 27008KT 9999 FEW001 FEW002 BKN004=\n")
  })
}

test "a ceiling that an earlier version left out of a waiting draft is drafted at once under a limit" {
  layers =
    `{"cover": "few", "base": 1}, {"cover": "few", "base": 2}, {"cover": "scattered", "base": 3}`
  shown = "\{\"sky\": \{\"layers\": [{layers}]\}\}"
  with_office(cloud_office(ceiling_feet: [500]), () => {
    set_sky(thin_layers_under(400))
    write_file(
      "data/ledger.json",
      `{"last_number": 1, "last_routine": "2027-03-01T09:00:00Z", "drafts": [`
        + `{"bulletin": {"station": "EGXX", "number": 1, "kind": "routine", "weather": `
        + shown
        + `, "observed_at": "2027-03-01T09:00:00Z"}, "measured": `
        + shown
        + `, "due": "2027-03-01T09:00:10Z"}]}`,
    )

    expect says(start_keeper(), 1s, "SPECI EGXX 010900Z AUTO 27008KT 9999 FEW001 FEW002 BKN004=")
  })
}

test "a ceiling above the lowest layers withdraws good news, even once its limit is gone" {
  with_office(cloud_office(ceiling_feet: [500]), () => {
    set_sky(thin_layers_under(400))
    first = start_and_settle()
    Peers.skies = [thin_layers_under(2500)]
    expect says(first, 6s, "draft 2")
    first.signal(:kill)
    write_config(cloud_office(ceiling_feet: []))
    Peers.skies = [thin_layers_under(400)]
    expect says(start_keeper(), 1s, "withdrawn 2")
  })
}
