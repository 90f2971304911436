# Reviews

## 2027-01-08, of 97a2c5e
I ran the built program in real time, against pretend sensors and a pretend receiver. Unless a case
says otherwise, the sensors show `27008KT 9999 SCT025`, and the limits are a wind of 25 kt, a gust of
35 kt, 800 m, 1500 m and a ceiling of 500 ft.

### Bugs, worst first
Bugs 1 to 3 were seen with the config's default times and windows.

**1. What a sensor answered while it was out of service goes out in a special, if its clock is fast.**
- Input: visibility sensor 1 takes a reading once a minute, and its clock is 20 s fast. It and its
  backup read 20000 m, and METAR 1 is sent. Type `out visibility 1`. While it's cleaned it reads 50 m,
  and gives that answer to a poll. Five seconds later, type `in visibility 1`. It repeats that reading,
  with the same `at`, until its next, which is 20000 m.
- Right: nothing is drafted. NOTES.md's rule 10 says "Nothing that a sensor answers while it's out of
  service ever reaches a bulletin". With the sensor's clock right, the same run drafts nothing.
- Seen: 16 s after `in`, it drafted `SPECI EGXX 080336Z AUTO 27008KT 0050 SCT025=`, and delivered it
  two minutes later. A reading that was dated 12 s ahead did the same, and one 5 s ahead didn't.

**2. A restart ends a hold although the sensors show nothing new, and the overruled wind goes out.**
- Input: a faulty wind sensor reads 8 kt, but 40 kt at every fourth poll. That drafts SPECI 2 with
  `27019G40KT`. Type `hold 1h 27008KT`, `amend 2 27008KT` and `send 2`. A minute later, while the
  sensor reads 8 kt, stop the program with SIGTERM and start it again at once.
- Right: the hold stays, and nothing is drafted. README.md says that holds survive a restart, and the
  ticket for them says that a hold keeps "what it overrules". The sensor reached the gust limit in every
  two-minute window. With no restart, the same run keeps the hold and drafts nothing.
- Seen: the start says `wind is held at 27008KT`. At the next 40 kt, 20 s later, it says `wind is no
  longer held: the sensors show worse`, and `SPECI EGXX 080337Z AUTO 27019G40KT 9999 SCT025=` is drafted
  and then delivered.

**3. The mean wind can be a knot too high, which drafts a special for a limit that wasn't reached.**
- Input: the wind sensor reads 23.6 kt and 24.6 kt by turns.
- Right: `27024KT`, and no special. NOTES.md says "Wind is the mean over the window", which is 24.1 kt.
  No reading reaches 25 kt either.
- Seen: at the second reading it drafted `SPECI EGXX 080336Z AUTO 27025KT 9999 SCT025=`, and then
  delivered it.

**4. If the folder is replaced while it's in use, two copies share it, and one number gets two texts.**
- Input: once METAR 1 is delivered, and with the program still running, move `data` aside and put a
  copy of it in its place, as in restoring a backup. Start a second copy on `data`. Type
  `correct 1 8000` in the second, and then `correct 1 7000` in the first.
- Right: only one copy issues from the folder. README.md says that it exits with 1 "if the folder is in
  use", and rule 6 says that "no number is used for two texts".
- Seen: both run with no warning. Both post number 1, correction 1, with the same `Idempotency-Key`,
  one with 8000 and one with 7000, and both say `delivered`. A receiver that drops repeats would lose
  the second.

### Named gaps, for the owner to decide
Each was seen, and agrees with NOTES.md, but could hurt a user.
- **An overcast sky can go out with no ceiling.** The layers 1/100, 1/120, 2/150 and 8/500 (oktas/feet)
  went out as `FEW001 FEW001 FEW001`. That was a special which followed `FEW001 FEW002 BKN004`, so a
  ceiling that rose by 100 ft looks as if it has gone. This is NOTES.md's open question. Identical
  layers make it worse, since each takes a place.
- **Clear air can go out after the fog is back.** A special for a rising wind caught two seconds of
  9999 (with a 1 s window), and was issued 9 s after the fog returned. A special for a falling wind also
  went out with 9999, after the special for that very improvement had been withdrawn. Each was followed
  by a special for the fog.
- **A rejected special isn't replaced.** After a 422 for `0400`, the receiver was left with `9999`.
  Only the console says so, and there may be no observer.
- **Losing a value drafts nothing.** A cloud sensor that gave 9 oktas, the usual code for an obscured
  sky, counted as failing, and the receiver was left with `SCT025`. A layer of 0 oktas also spoils the
  whole reading, even beside one of 8/100.
- **A stop loses what isn't saved, and still exits with 0.** With the folder moved away, SPECI 2 with
  `0400` was shown as issued, with its warning. After a stop, and a start with the folder back, number 2
  went to a special with `1000`. The receiver got only that one.
- **Limits are judged after rounding.** A ceiling of 290 ft crossed a limit of 250 ft, so its fall to
  200 ft drafted nothing. A wind of 34.5 kt crossed a gust limit of 35.

### Tried, with no bug found
- Cloud: 20 random skies with many ties against a model, a ceiling on each side of its limit,
  `most_cloud_layers` of 1, and four layers typed with `correct` and `hold`.
- Commands: huge times and numbers, accents, bytes that aren't UTF-8, CRLF, a flood of blank lines, and
  the console piped into its own input.
- Configs: bad values of `most_cloud_layers`, misspelled fields, a huge limit and a fractional period.
- Sensors: the years 0 and 9999, nulls, deep nesting, and 100 that trickle their replies ahead of a
  good backup.
- The receiver: four kinds of redirect, and a 200 whose body never finishes.
- Restarts: three holds over a kill, and a backlog of 1,500 over repeated kills, which all came in order.
- The folder: a ledger that's cut short, empty or a link out of the folder, a second copy through a
  link, and the folder deleted and made again.

I didn't try a change of the keeper's own clock, a power cut or HTTPS.
