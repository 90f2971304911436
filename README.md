# Airfield Weather Bulletin Keeper

This program keeps an airfield's weather bulletins going out, even when its observer is busy or a sensor
fails. It reads wind, visibility and cloud sensors over HTTP, and uses a backup while a main sensor's readings
are stale. It drafts a routine bulletin (a METAR) on schedule. It drafts a special one (a SPECI) as soon as the
weather worsens past one of the office's limits, or once an improvement has lasted. The observer has a short
time to amend each draft. Then the keeper issues it, and posts it to a receiver until that answers.

## Try it
Run these from the project's folder. The second line starts a pretend airfield, which lasts for two minutes and
has a passing fog, failing sensors and an unreliable receiver.

    stet build
    python3 demo/airfield.py & sleep 1
    tmp/main demo/office.json data

Here are some of the lines from one run. Your times, winds and failed deliveries will differ, and a routine
bulletin is also drafted at each even minute. Press Ctrl-C to stop.

    2027-01-08T06:08:42Z visibility comes from sensor 1
    2027-01-08T06:08:42Z draft 1, open until 06:08:52: METAR EGXX 080608Z AUTO 28006KT 9999 SCT025=
    2027-01-08T06:08:52Z issued 1: METAR EGXX 080608Z AUTO 28006KT 9999 SCT025=
    2027-01-08T06:08:52Z bulletin 1 isn't delivered yet, next try in 1s: answered 503
    2027-01-08T06:08:55Z delivered bulletin 1
    2027-01-08T06:09:04Z draft 2, open until 06:09:14: SPECI EGXX 080609Z AUTO 27006KT 0400 OVC001=
    2027-01-08T06:09:14Z issued 2: SPECI EGXX 080609Z AUTO 27006KT 0400 OVC001=
    2027-01-08T06:09:17Z visibility sensor 1 is failing: it answered 503
    2027-01-08T06:09:17Z delivered bulletin 2
    2027-01-08T06:09:20Z visibility comes from sensor 2
    2027-01-08T06:09:49Z draft 3, open until 06:09:59: SPECI EGXX 080609Z AUTO 27006KT 9999 SCT025=

Bulletin 2 reports the fog. Each of its words is called a *group*, and the `=` ends it.

| Group | What it says |
|-|-|
| `SPECI` | This is a special bulletin. |
| `EGXX` | This is the airfield's code. |
| `080609Z` | It was drafted on the 8th of the month, at 06:09 UTC. |
| `AUTO` | It has no value that the observer held by hand, and the observer didn't amend, send or correct it. |
| `27006KT` | The wind is from 270° at 6 knots. `27015G28KT` would add gusts of 28 knots, `VRB02KT` is a variable wind, and `00000KT` is calm. |
| `0400` | The visibility is 400 m. `9999` means 10 km or more. |
| `OVC001` | The sky is overcast at 100 ft. Each layer of cloud has a group, as in `FEW003 BKN005`, and `NCD` means that there's none. |

Cloud cover is measured in *oktas*, or eighths of the sky: FEW is 1 or 2, SCT is 3 or 4, BKN is 5 to 7 and OVC
is 8. The *ceiling* is the height of the lowest BKN or OVC layer. A missing wind is written as `/////KT`, a
missing visibility as `////` and missing cloud as `//////`.

## Setting up an office
The program takes a config file, and a folder for what it keeps between runs. The folder mustn't hold the
config. If there's no observer, add `< /dev/null` to the command.

Ctrl-C or SIGTERM stops it with exit code 0, and closing its terminal kills it. It exits with 2 for a bad
config, and with 1 if the folder is in use or can't be read.

The config is JSON. You can start from [demo/office.json](demo/office.json), but its times are much shorter than
a real office's.

| Field | Meaning | Default |
|-|-|-|
| `station` | the airfield's four-character code | |
| `deliver_to` | the receiver's URL | |
| `wind`, `visibility`, `cloud` | `sensors`, the URLs of the main one and then its backups, and the summary's `window` | a `window` of `2m` |
| `limits` | lists of `wind_knots` and `gust_knots`, crossed at or above, and of `visibility_metres` and `ceiling_feet`, crossed below | each list is empty |
| `most_cloud_layers` | the most layers that are drafted from a sensor, from 1 to 6 | 3 |
| `routine_every`, `routine_offset` | the schedule, in UTC: `30m` and `20m` mean :20 and :50 | `30m`, `0s` |
| `amend_time` | how long a draft waits for the observer | `2m` |
| `improvement_time` | how long an improvement has to last | `10m` |
| `longest_hold` | the most time that `hold` accepts, from `1s` to `24h` | `2h` |
| `poll_every`, `stale_after` | the pause between readings, and the age at which one is stale | `10s`, `1m` |

Each value in a bulletin summarizes one sensor's readings over its `window`, as a mean for wind and a median
for the others. A routine bulletin is drafted at its scheduled time, and so goes out `amend_time` later.

A sensor has to answer a GET with its latest reading, and the time that it took it. A reading is *fresh* if
it's no older than `stale_after`, and is dated at most 5 s ahead. Here is one of each kind:

    {"at": "2027-03-01T09:00:00Z", "degrees": 268, "knots": 12.4}
    {"at": "2027-03-01T09:00:00Z", "metres": 8000}
    {"at": "2027-03-01T09:00:00Z", "layers": [{"oktas": 6, "feet": 2500}]}

The receiver gets each bulletin as a POST. It may get one twice, with the same `Idempotency-Key` header, and it
has to answer a repeat with a 2xx. A 400, 413 or 422 rejects the bulletin for good. Any other failure, even a
409, is retried without end, and later bulletins wait behind it. Withdrawn drafts leave gaps in the numbers.

    {"station": "EGXX", "number": 1, "correction": 2,
     "text": "METAR COR EGXX 010900Z 27012KT 8000 BKN025 RMK COR2="}

## The observer's commands
The observer types these into the running program, giving values as groups.

| Command | What it does |
|-|-|
| `amend 1 8000 SCT020` | It changes draft 1, which still goes out at the same time. |
| `send 1` | It issues draft 1 now, after any earlier ones. |
| `correct 1 27015G28KT` | It issues the next numbered correction to bulletin 1. |
| `out visibility 1` | It takes that sensor out of service, so the next one is used, or the value is missing. |
| `in visibility 1` | It brings the sensor back, with none of its earlier readings. |
| `hold 20m 0300 BKN002` | It holds those values in place of the sensors', for a whole number of `s`, `m` or `h`. |
| `release visibility` | It ends that hold. |
| `status` | It shows the sensors in use, what's out or held, the last bulletin, the drafts and the backlog. |

If the weather relapses while a special waits with nothing but an improvement, and the observer hasn't
amended it, the console says `withdrawn 2: the improvement didn't hold`. The receiver never gets that
number, and the commands refuse it.

A draft has just the lowest `most_cloud_layers` of a sensor's layers, and at one height those with more
cover. If that would leave out the ceiling, it takes the last place, as OVC if BKN and OVC share its
height. Cloud that the observer types is never shortened.

The three *elements*, `wind`, `visibility` and `cloud`, are each held separately. A held value is drafted and
judged as a sensor's would be. A hold *overrules* the limits that the sensors were crossing when it was typed,
until the sensors are clear of them. It ends when its time is up, when it's released, or when the sensors show
worse, by crossing a limit that the held value doesn't cross and the hold doesn't overrule.

When an `out` leaves its element with no fresh sensor in service, that element's hold goes on, but
overrules nothing from then. So a sensor that comes back still dirty ends the hold, just as real fog does.

Holds and sensors out of service survive a restart, and the console repeats them at each start and with
each routine draft. Such a sensor is known by its URL, which is saved in the folder. So are its
answers while it's out, so that a repeat of one doesn't count once it's back.

[NOTES.md](NOTES.md) has the finer rules.

## What's proved
Stet's prover checks the functions that make the decisions, for any weather and time that they could be given.
The proofs stop at those functions, and none spans a restart. They start from readings that are already
rounded, with wind to the nearest knot and cloud down to 100 ft. A *look* is one check of the weather, which
the keeper makes about once a second.

- **The config.** The limits that are watched are exactly the config's, and its schedule, windows,
  number of cloud layers and times to amend, improve, hold and go stale are the ones used.
- **The schedule.** A routine bulletin is drafted if there has been none, or if a scheduled time has
  come since the last one. There's no other, unless the clock is set back by more than a period.
- **Drafts.** A draft has the weather of its drafting, with a sensor's cloud shortened. It stops waiting
  at the first look after its time is up. It doesn't go out by itself sooner, unless a later one is due or
  the clock is set back.
- **Cloud layers.** A sky that's held, or has no more than `most_cloud_layers`, is drafted whole. Any
  other is drafted with exactly that many of the sensor's layers: the lowest, and at one height those with
  more cover. The last may instead be the ceiling. The draft always has the whole sky's ceiling, and so
  is past exactly the same limits.
- **Limits.** Wind and gusts cross a limit by reaching it, and visibility and ceiling by falling below
  it. A measured wind is past a gust limit exactly when its peak reaches it. 9999 is below no limit,
  and a missing value is neither past a limit nor clear of it.
- **Specials.** Unless a routine bulletin is drafted, a look at the weather drafts a special exactly
  when a limit is newly crossed or an improvement has lasted. Both are judged against the last
  bulletin issued or, while drafts wait, against the newest as it's been amended. A worsening that
  the observer has amended out of that draft doesn't count until the draft is issued.
- **Improvements.** One is timed from the first look that's clear of the limit. A relapse, a missing
  value, a step back of the clock or over 30 s between looks starts that again. It has lasted once the set
  time has passed for every limit that its measure has cleared. A bulletin that's drafted for another
  reason shows the improvement even if it hasn't lasted.
- **Withdrawals.** Only a special that was drafted for improvements alone is ever withdrawn. That happens
  when it's unamended and one of their limits is crossed again, even if its time is up. The exception is
  one that's the only report of a worsening, which is kept. A withdrawn draft isn't issued, and its
  improvements are timed afresh. Other drafts are unchanged, even if they repeat its good news.
- **Sensors.** A reading joins its own sensor's window exactly when it's fresh, unless the next rule keeps
  it out. It stays for the window's length, unless the clock is set back, or the sensor is taken out or
  gives another for the same moment. A measured value is missing exactly when none of its sensors is
  fresh. Otherwise it's the first fresh one's mean wind speed and gust, rounded median visibility or
  a sky with the median ceiling, from just the readings since that sensor's last gap of more than
  `stale_after`. A sky that over half of those show is the one chosen, and NCD needs over half to be clear.
- **Out of service.** Such a sensor has no readings, and is never the one in use. Its last 1,000
  different answers from that time are remembered, and none of those ever joins its window, however it's
  dated and whatever the clock says.
- **Holds.** One is refused exactly for a bad time or a missing value, and replaces just its own element's.
  A draft has the held value, or else the measured one. A hold overrules only the limits that the sensors
  were crossing when it was typed, and none once a look is clear of it. A look ends the hold exactly when
  it's outside its time, or would hide any other limit that they cross. After any look, each limit that they
  cross and no hold overrules has been put in the newest draft, or else the last bulletin.
- **The observer.** Any draft can be amended or sent, and any bulletin that's still kept can be
  corrected to say something else. Amending and correcting change the given groups of that bulletin
  and no others, and amending doesn't extend its time. Sending issues the drafts up to that one, as
  they stand. A refusal changes nothing.
- **Numbers.** Drafts get rising numbers, and a correction gets the number after its bulletin's last.
- **Delivery.** Whatever is issued or corrected joins the end of the backlog. The bulletin that's picked
  for delivery is the first in the backlog as last saved, and it counts as answered only after a 2xx, a
  400, a 413 or a 422.

## What's only tested
- Tests alone cover the loop that gives those functions the time, the readings and the commands, and that
  hands bulletins over to be delivered and retried.
- They cover reading the config, the sensors' replies and the commands, and rounding the readings.
- They check what the saved file holds, and so that a restart keeps the bulletins and their numbers, the holds,
  the sensors that are out and what those answered. They check that a draft can be withdrawn after one.
- They check that a second copy is kept out of the folder, that a failing or hung disk holds up no draft, and
  that the observer is warned of what isn't saved.
- They check that `out` and `in` reach the sensor that they name, and that a hold stops overruling when an
  `out` leaves no fresh sensor.
- They check which of the skies with the median ceiling is chosen, if none is in over half of the readings.
- They check that shortened cloud keeps its order and repeats no layer, how identical layers are treated, and
  that the ceiling displaces a lower layer only when it would otherwise be left out.
- They cover the wind's direction, what the console says, and the bulletin's text, including that it shows
  each gust that counts.

The whole program is run in simulation across each kind of limit, and with failing sensors, a failing
receiver, kills, power cuts and a bad disk. Its drafts are compared with a model's, over generated runs
of visibility readings, holds, sensors going out and in, and restarts. The built one is run with a week's
backlog and a console that nobody reads. If strace is installed, it's also run with a hang in each kind of call
that a save makes, and in the console's file. The config's ranges and the saved bulletins' numbering are
checked at each start. That an answer is for the first bulletin in the backlog is checked each time.

## Known limits

### Sensors and their readings
- A sensor that reads once a minute needs a `stale_after` above the default. Otherwise it's stale for a few
  seconds of each minute, which can leave its value out of a bulletin, and starts an improvement's time again.
- A layer of 0 or 9 oktas fails the whole reading, though 9 is the usual code for an obscured sky.
- The mean wind can be a knot off, because each reading is rounded first. Readings of 23.6 kt and 24.6 kt
  make 25 kt, and so draft a special for a limit of 25 that neither reached.
- A wind of which exactly half cancels out is variable (VRB) from only some directions. Two readings of 20 kt
  make `VRB20KT` from 30° and 150°, but `21020KT` from 150° and 270°.
- Only a sensor's last 1,000 different answers from while it was out of service are remembered. An older one
  can count if the sensor goes back to it while it's fresh, and it's dated after `in` or the clock has been
  set back.

### Restarts, pauses and the clock
- A restart can end a hold although the sensors show nothing new. It empties their windows, so the keeper
  starts with one reading from each. If that's a lull between gusts, the hold stops overruling the gust
  limit. The next gust then ends it, and is drafted.
- A routine bulletin that's drafted just after the program was suspended can have every value missing,
  because the sensors haven't been read again yet.
- After the clock is set back, a dead sensor's last reading can be fresh again. It then displaces the working
  backup, and can go out in a special.
- If a bulletin is drafted and issued while the clock is days ahead, those before it can no longer be
  corrected, even once the clock is put right.

### Delivery and the folder
- The receiver has 10 s to answer, and that can't be set. One that always takes longer gets the first
  bulletin over and over, and no other.
- A failing disk holds up the delivery even of bulletins that are already saved.
- A stop that loses what's unsaved still exits with 0.
- If the folder is replaced while it's in use, as in restoring a backup, a second copy of the program can
  start on it. The two can then send different texts under one number, with one `Idempotency-Key`.

## Working on the code
A change has to pass `stet prove --thorough`, and then `stet test --thorough --scripts`.

Start reading at src/keeper.stet, which is the main loop. threads.stet starts it, along with the tasks that
poll, deliver, save and print. clerk.stet takes each look and carries out each command, by the rules in
desk.stet, holds.stet and ledger.stet. airfield.stet has the live sensors, and explains how being out of
service is saved.

A module's tests are beside it. src/scenes/ tests the whole program in simulation, with a file for each
subject, and the scripts in test/ run the built one.
