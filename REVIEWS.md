# Reviews
Bugs 2, 3, 4, 7, 9 and 10 are open. Bugs 1, 5, 6 and 8 have been fixed, and so have two of the gaps: the
overcast sky with no ceiling, and the hold that hid fog once its sensor was clean.

## 2027-01-08, of 97a2c5e
I ran the built program in real time, against pretend sensors and a pretend receiver. Unless a case
says otherwise, the sensors show `27008KT 9999 SCT025`, and the limits are a wind of 25 kt, a gust of
35 kt, 800 m, 1500 m and a ceiling of 500 ft.

### Bugs, worst first
Bugs 1 to 3 were seen with the config's default times and windows.

**1. What a sensor answered while it was out of service goes out in a special, if its clock is fast.**
- Input: visibility sensor 1 takes a reading once a minute, and its clock is 20 s fast. It and its
  backup read 20000 m, and METAR 1 is sent. Type `out visibility 1`. While it's cleaned it reads 50 m,
  and gives that answer to a poll. Five seconds later, type `in visibility 1`. It repeats that reading,
  with the same `at`, until its next, which is 20000 m.
- Right: nothing is drafted. NOTES.md's rule 10 says "Nothing that a sensor answers while it's out of
  service ever reaches a bulletin". With the sensor's clock right, the same run drafts nothing.
- Seen: 16 s after `in`, it drafted `SPECI EGXX 080336Z AUTO 27008KT 0050 SCT025=`, and delivered it
  two minutes later. A reading that was dated 12 s ahead did the same, and one 5 s ahead didn't.

**2. A restart ends a hold although the sensors show nothing new, and the overruled wind goes out.**
- Input: a faulty wind sensor reads 8 kt, but 40 kt at every fourth poll. That drafts SPECI 2 with
  `27019G40KT`. Type `hold 1h 27008KT`, `amend 2 27008KT` and `send 2`. A minute later, while the
  sensor reads 8 kt, stop the program with SIGTERM and start it again at once.
- Right: the hold stays, and nothing is drafted. README.md says that holds survive a restart, and the
  ticket for them says that a hold keeps "what it overrules". The sensor reached the gust limit in every
  two-minute window. With no restart, the same run keeps the hold and drafts nothing.
- Seen: the start says `wind is held at 27008KT`. At the next 40 kt, 20 s later, it says `wind is no
  longer held: the sensors show worse`, and `SPECI EGXX 080337Z AUTO 27019G40KT 9999 SCT025=` is drafted
  and then delivered.

**3. The mean wind can be a knot too high, which drafts a special for a limit that wasn't reached.**
- Input: the wind sensor reads 23.6 kt and 24.6 kt by turns.
- Right: `27024KT`, and no special. NOTES.md says "Wind is the mean over the window", which is 24.1 kt.
  No reading reaches 25 kt either.
- Seen: at the second reading it drafted `SPECI EGXX 080336Z AUTO 27025KT 9999 SCT025=`, and then
  delivered it.

**4. If the folder is replaced while it's in use, two copies share it, and one number gets two texts.**
- Input: once METAR 1 is delivered, and with the program still running, move `data` aside and put a
  copy of it in its place, as in restoring a backup. Start a second copy on `data`. Type
  `correct 1 8000` in the second, and then `correct 1 7000` in the first.
- Right: only one copy issues from the folder. README.md says that it exits with 1 "if the folder is in
  use", and rule 6 says that "no number is used for two texts".
- Seen: both run with no warning. Both post number 1, correction 1, with the same `Idempotency-Key`,
  one with 8000 and one with 7000, and both say `delivered`. A receiver that drops repeats would lose
  the second.

### Named gaps, for the owner to decide
Each was seen, and agrees with NOTES.md, but could hurt a user.
- **An overcast sky can go out with no ceiling.** The layers 1/100, 1/120, 2/150 and 8/500 (oktas/feet)
  went out as `FEW001 FEW001 FEW001`. That was a special which followed `FEW001 FEW002 BKN004`, so a
  ceiling that rose by 100 ft looks as if it has gone. This is NOTES.md's open question. Identical
  layers make it worse, since each takes a place.
- **Clear air can go out after the fog is back.** A special for a rising wind caught two seconds of
  9999 (with a 1 s window), and was issued 9 s after the fog returned. A special for a falling wind also
  went out with 9999, after the special for that very improvement had been withdrawn. Each was followed
  by a special for the fog.
- **A rejected special isn't replaced.** After a 422 for `0400`, the receiver was left with `9999`.
  Only the console says so, and there may be no observer.
- **Losing a value drafts nothing.** A cloud sensor that gave 9 oktas, the usual code for an obscured
  sky, counted as failing, and the receiver was left with `SCT025`. A layer of 0 oktas also spoils the
  whole reading, even beside one of 8/100.
- **A stop loses what isn't saved, and still exits with 0.** With the folder moved away, SPECI 2 with
  `0400` was shown as issued, with its warning. After a stop, and a start with the folder back, number 2
  went to a special with `1000`. The receiver got only that one.
- **Limits are judged after rounding.** A ceiling of 290 ft crossed a limit of 250 ft, so its fall to
  200 ft drafted nothing. A wind of 34.5 kt crossed a gust limit of 35.

### Tried, with no bug found
- Cloud: 20 random skies with many ties against a model, a ceiling on each side of its limit,
  `most_cloud_layers` of 1, and four layers typed with `correct` and `hold`.
- Commands: huge times and numbers, accents, bytes that aren't UTF-8, CRLF, a flood of blank lines, and
  the console piped into its own input.
- Configs: bad values of `most_cloud_layers`, misspelled fields, a huge limit and a fractional period.
- Sensors: the years 0 and 9999, nulls, deep nesting, and 100 that trickle their replies ahead of a
  good backup.
- The receiver: four kinds of redirect, and a 200 whose body never finishes.
- Restarts: three holds over a kill, and a backlog of 1,500 over repeated kills, which all came in order.
- The folder: a ledger that's cut short, empty or a link out of the folder, a second copy through a
  link, and the folder deleted and made again.

I didn't try a change of the keeper's own clock, a power cut or HTTPS.

## 2027-01-08, of 9565935
This is a second review of the same code, so its bugs are numbered on from the first's. I looked at the
keeper's own clock, a disk that hangs, HTTPS, and the summaries of weather that changes within a window.
The sensors and limits are as above, and the times are the defaults. "Short times" means `poll_every` 1s,
`stale_after` 3s, windows of 1s, `amend_time` 2s and `improvement_time` 4s. To change the keeper's clock,
I ran the built program under a small tracer that offsets the time of day that it reads.

### Bugs, worst first
**5. A disk that hangs in a rename stops everything, with no warning.**
- Input: run it under `strace -f -e trace=renameat -e inject=renameat:delay_enter=150s:when=2`, which
  holds up the second save for 150 s. Type `send 1`. Three seconds later the visibility falls to 400 m,
  and a minute after the start a routine bulletin is due.
- Right: both are drafted on time. NOTES.md says that if a save takes over 2 s, "it's shown with a
  warning, and drafting and issuing go on", and README.md says that a hung disk holds up no draft. With
  the same delay in `fsync`, that's what happens.
- Seen: for 150 s it printed nothing, drafted nothing and answered no command. Then it drafted
  `METAR EGXX 080425Z AUTO /////KT //// //////=`, 93 s late, and the fog's special, 143 s late and with
  its cloud missing. Both were delivered. Every sensor was working throughout.

**6. A bulletin says that there's no cloud, when 11 of 12 readings show it at 300 ft.**
- Input: the cloud sensor lists no layers once, then 4/300 (oktas/feet) six times, and then 5/300 five
  times. A routine bulletin then falls due.
- Right: `SCT003`. NOTES.md says "Cloud is the reading with the median ceiling" and "A tie goes to the
  worse". Seven readings tie with no ceiling, and six of those are `SCT003`. The clear one is both the
  best and the oldest in the window.
- Seen: `METAR EGXX 080425Z AUTO 27008KT 9999 NCD=` was delivered. It was also `NCD` when the sixth of
  twelve readings was clear and all the rest were 4/300. Likewise one 5/600, sixth among readings of
  8/600, gave `BKN006` and not `OVC006`.

**7. After the clock is set back, a dead sensor's last reading displaces the working backup.**
- Input, with short times: visibility sensor 1 reads 400 m, and then answers 500 for good. Its backup
  reads 20000 m, so SPECI 2 goes out with 9999. Forty seconds after the failure, set the keeper's clock
  and the sensors' back by 60 s.
- Right: the backup stays in use, and nothing is drafted. SPEC.md says that it "switches to backups when
  readings go stale", and sensor 1 has given none since it went stale.
- Seen: 14 s later it said `visibility comes from sensor 1`, and then delivered
  `SPECI EGXX 080428Z AUTO 27008KT 0400 SCT025=`, from a reading that was over 50 s old. Another special
  with 9999 followed.

**8. After the clock is set back, what a sensor answered while out of service goes out in a special.**
- Input: the keeper's clock is 20 s fast, and the sensors' are right. Both visibility sensors read
  20000 m, and METAR 1 is sent. Type `out visibility 1`. That sensor reads 50 m, and repeats the reading,
  with the same `at`, for nearly a minute. Three seconds after a poll gets it, type `in visibility 1`.
  Three seconds after that, put the keeper's clock right.
- Right: nothing is drafted, by rule 10. With the clock left alone, the same run drafts nothing. Unlike
  in bug 1, the reading is never dated ahead. README.md names this case as one that isn't proved.
- Seen: at the next poll it drafted `SPECI EGXX 080423Z AUTO 27008KT 0050 SCT025=`, and then delivered it.

**9. A clock that's briefly days ahead loses the bulletins that could be corrected.**
- Input, with short times: once METAR 1 is delivered, set the keeper's clock two days ahead for 6 s, and
  then put it right. Type `correct 1 8000`.
- Right: the correction goes out. NOTES.md says "A bulletin can be corrected for at least 24 hours from
  its drafting", and this one is 17 s old. After a jump of 23 hours it does go out.
- Seen: `refused: there's no such bulletin from the last 24 hours`.

**10. A wind of which exactly half cancels out is VRB from only some directions.**
- Input: the wind's window has two readings of 20 kt, from 150° and 270°.
- Right: `VRB20KT`. NOTES.md says "It's VRB if half of it cancels out", and 30° with 150° does give that.
- Seen: `21020KT`. Four of seven pairs that were 120° apart got a direction.

### Named gaps, for the owner to decide
Each was seen, and agrees with the written rules, but could hurt a user.
- **A sensor that reads once a minute doesn't work with the default times.** One that read on the minute
  was stale for the first 7 s of each, which is just when routine bulletins are drafted. With
  `routine_every` 1m, all four scheduled ones had `////` in fog, each followed by a special. Those gaps
  also restart an improvement's time: with `improvement_time` 70s, four minutes of clear air drafted nothing.
- **A receiver that takes over 10 s to answer gets only the first bulletin.** One that answered 200 to
  everything after 11 s got METAR 1 six times in 100 s, and never the fog's special. That limit isn't in
  README.md or NOTES.md, and can't be set.
- **After a pause, the routine bulletin has every value missing.** Suspended for 70 s over a scheduled
  time (SIGSTOP and SIGCONT), it drafted `AUTO /////KT //// //////`. The sensors answered within the same
  second, but it went out two minutes later. Values that come back past no limit draft nothing, so it
  would stand until the next routine. A stop and a start over the same 70 s gave the full weather.
- **A clock that's wrong silences every sensor.** With the keeper's 7 s slow, every new reading was
  refused, and a fog drafted nothing. With it 5 minutes fast for 6 s, a routine went out early with every
  value missing, and none was drafted at the true time. Both had short times.
- **A hold for a dirty sensor can hide real fog once it's clean.** The only sensor read 50 m, so the
  observer typed `hold 2h 9999` and `out visibility 1`. It read 20000 m while it was out, and then 100 m.
  After `in visibility 1` the hold stayed, and the receiver was left with 9999.
- **A failing disk holds up even the bulletins that are saved.** Three were saved while the receiver was
  down. With the folder then moved away and the receiver back, it got only the first, with 9999, and
  not the specials for 1000 m and 400 m. The console did warn.

### Tried, with no bug found
- Eight random runs of commands and fog, with 153 stops and kills, and a receiver that sometimes answered
  429 or hung up. All that was shown as issued arrived, in order, with one text for each number.
- HTTPS: a trusted sensor and receiver, an untrusted backup, and the TLS helper killed while in use.
- The console: a terminal paused by Ctrl-S for 100 s, closed input, closed output and output to a full disk.
- Sensors: replies that are chunked, have no length or follow a 103, one URL for all three elements,
  extra fields, and times with an offset or nanoseconds.
- Wind from around north, and from opposite sides. The clock set to 1970 and back while drafts waited.
- A new nested folder with a space and an accent in its name, and a folder that holds the config.

I didn't cut the power, but a trace showed the ledger and its folder synced before the bulletin was posted.
