# Airfield Weather Bulletin Keeper

A worker that reads wind, visibility and cloud sensors, and drafts routine bulletins (METAR) on
schedule and special ones (SPECI) when the weather crosses the office's limits. The observer has a
short time to amend each draft. Then it goes out regardless, and delivery is retried.

## Running it

    stet build
    python3 demo/airfield.py & sleep 1    # two minutes of pretend fog and failing sensors
    tmp/main demo/office.json data

The arguments are the config and a folder for what it keeps between runs, which mustn't hold the
config. Ctrl-C or SIGTERM stops it with 0. It exits with 2 for a bad config, and 1 if the folder is in
use or can't be read. With no observer, add `< /dev/null`.

It prints each draft with its number, and the observer types:

| Command | What it does |
|-|-|
| `amend 1 8000 SCT020` | changes a draft, which still goes out at the same time |
| `send 1` | issues a draft now, after any earlier ones |
| `correct 1 27015G28KT` | issues the bulletin's next numbered correction |
| `status` | shows the sensors in use, the last bulletin, the drafts and the backlog |

Values are METAR groups: wind (`27015KT`, `VRB02KT`, `00000KT`), visibility in metres (`0800`) and
cloud (`FEW003 BKN005`, or `NCD` for none). `/////KT`, `////` and `//////` mark each one missing.

## The config
[demo/office.json](demo/office.json) is an example, with short times.

| Field | Meaning | Default |
|-|-|-|
| `station` | the airfield's four-character code | |
| `deliver_to` | the receiver's URL | |
| `wind`, `visibility`, `cloud` | `sensors`, the URLs of the main one and then its backups, and the summary's `window` | a `window` of `2m` |
| `limits` | lists of `wind_knots` and `gust_knots`, crossed at or above, and of `visibility_metres` and `ceiling_feet`, crossed below | each list is empty |
| `routine_every`, `routine_offset` | the schedule, in UTC: `30m` and `20m` mean :20 and :50 | `30m`, `0s` |
| `amend_time` | how long a draft waits for the observer | `2m` |
| `improvement_time` | how long an improvement has to last | `10m` |
| `poll_every`, `stale_after` | the pause between readings, and the age at which one is stale | `10s`, `1m` |

A sensor answers a GET with its latest reading, and the time that it took it:

    {"at": "2027-03-01T09:00:00Z", "degrees": 268, "knots": 12.4}
    {"at": "2027-03-01T09:00:00Z", "metres": 8000}
    {"at": "2027-03-01T09:00:00Z", "layers": [{"oktas": 6, "feet": 2500}]}

The receiver gets a POST. It may get one twice, with the same `Idempotency-Key` header.

    {"station": "EGXX", "number": 1, "correction": 2,
     "text": "METAR COR EGXX 010900Z 27012KT 8000 BKN025 RMK COR2="}

## What's proved, and what's tested
Proved, of the functions that decide:
- A routine bulletin is drafted whenever a scheduled time has come since the last one. No draft stays
  once the keeper has seen its time pass, and amending doesn't extend that time.
- After each look at the weather, every limit that's crossed is also crossed in what the sensors
  showed for the newest draft, or with no draft, in the last bulletin issued. Just where a wind or
  visibility limit counts as crossed is only tested.
- A special needs a newly crossed limit, or an improvement whose timer has run for the set time. A
  relapse or a missing value stops that timer. That a lasting improvement does get its special is
  only tested.
- A measured value is missing exactly when none of its sensors is fresh, and the samples that are
  summarized are those of the first fresh one.
- Drafts get rising numbers, and a correction gets the number after its bulletin's last one.
- Issuing and correcting only add to the outbox. The bulletin that's picked for delivery is the first
  in the outbox as last saved, and it counts as answered only after a 2xx, a 400 or a 422.

Only tested: the summaries, the bulletin's text, reading the config, sensors and commands, and the
loop that joins it all up. The whole program is run in simulation with failing sensors, a failing
receiver, kills, power cuts and a bad disk, and the built one with a week's backlog and a console that
nobody reads. The config's ranges and the saved bulletins' numbering are checked at each start.

[NOTES.md](NOTES.md) has the open questions and the finer rules.
