# Notes

## Rules that must always hold
README.md's known limits say where the program falls short of these, and of the other rules.

1. A routine bulletin is drafted at each scheduled time, and no draft waits for the observer beyond
   the time to amend it.
2. Weather that worsens past a limit, against the last bulletin, is drafted at once.
3. An improvement drafts a special only when it has lasted the set time without a break.
4. A drafted value is the one being held, or else comes from the first fresh sensor in service, or else
   is marked missing. No hold outlasts its time.
5. An issued bulletin is never lost, even in a power cut. It's sent, in order, until the receiver
   accepts or rejects it.
6. A bulletin never changes silently: each correction has the next number, and no number is used for
   two texts.
7. No summary mixes a sensor's readings from before and after an outage.
8. A measured wind is past a gust limit exactly when its peak reaches that limit, and the draft's text
   shows it.
9. Only an unamended special whose improvement has relapsed is ever withdrawn, and no worsening goes
   unreported because of it.
10. Nothing that a sensor answers while it's out of service ever reaches a bulletin.
11. A hold never hides a limit that the sensors have newly crossed.
12. A sensor's cloud is drafted with at most `most_cloud_layers` layers, each of them one that the sensor
    gave, and with its ceiling unchanged. Cloud that the observer typed goes out whole.
13. A sky that over half of the window's readings show is the one chosen, whatever their order.
14. A hung disk never delays a draft.

## Other rules

### Readings
- A reading is ignored if it's out of range (such as over 300 kt), or takes more than 5 s to come. Each
  start waits until every sensor has answered or failed.
- An outage is a gap of more than `stale_after` between two successive readings of a sensor, by their
  own times. Only those after it are summarized, even if that's one. A fresh reading that comes out of
  turn counts along with the newer ones, and can close the gap.
- A URL that's listed twice for one element is one sensor. It's polled once, and goes out and in as one.
  The console names it under each of its numbers.

### Summaries
- Limits are judged on the summaries as a bulletin would report them. So a sudden fog takes up to half
  of its window to count, and a limit on visibility that's above 9999 acts as 10 km.
- Wind is the mean over the window. It has a gust if the peak is 10 kt or more above that, or reaches
  a gust limit that the mean doesn't. It's VRB if half of it cancels out. A wind that the observer types
  is judged on its gust, or on its mean if it has none. A change of direction alone drafts nothing.
- Visibility is the median, rounded down to 50 m below 800, to 100 m below 5000 and to 1 km above.
  Cloud is the middle reading, from worst to best. For both, it's the worse of the middle two.
- A sky with a lower ceiling is worse, and having none is best. Between those with the same ceiling, or
  with none, the first layer that's written differently decides. The lower is worse, and at one height
  the one with more cover. A sky that runs out of layers first is the better.
- Cloud is shortened once, as it's drafted, so a later change of `most_cloud_layers` affects only new
  drafts. Among layers of one reported height, cover ranks as OVC, BKN, SCT and FEW, whatever the oktas,
  and then the first that was listed is kept.

### Drafts
- Changes are judged against the newest waiting draft, or else the last bulletin, with its amendments
  and corrections, and even if the receiver rejected it. So a further worsening gets a draft of its own,
  and one that the observer has taken out of a bulletin is drafted again once that bulletin is issued.
- Losing a value is no special: the observer is told, and may fill it in. A value that comes back past a
  limit is a worsening.
- At the first start, or after scheduled times were missed, one routine bulletin is drafted at once.
  A draft that was left from before goes out with its own time, and an improvement's time starts again.
- A waiting special is withdrawn by the limits that it was drafted for, even after a restart with others.
  One that an earlier version saved without them never is, and a missing value withdraws nothing. It's kept
  as the only report of a worsening if the observer took that out of the bulletin before it, and it has
  since gone or is missing. The relapse's own special then follows.

### Sensors out of service, and holds
- A sensor that's out is polled, and its failures are told. Once it's back, a reading is ignored if it was
  asked for before then, or has the date and the rounded value of one that it gave while it was out. So is
  one that's dated before then, or is no newer than a fresh one that it gave while it was out, unless the
  clock has been set back. So a sensor whose clock is slow comes back later by that much.
- What a sensor answers while it's out is saved within about a second, and with `in` and at a stop. If a kill
  comes sooner, that answer is known only if the sensor gives it again before `in`.
- For a hold, the sensors show what a bulletin would report without it. So one that's typed while the
  value is missing overrules nothing, and a new hold doesn't inherit what the old one overruled.
- An `out` ends what its element's hold overrules even if the sensors had all failed before it. A sensor
  that only fails doesn't, even if it's the last one in service.
- After a restart, a hold keeps its end time even if `longest_hold` is now shorter, and doesn't overrule a
  limit that's new. If its time is up and the sensors show worse at once, the reason given is its time.

### Corrections, delivery and saving
- A bulletin can be corrected for at least 24 hours from its drafting. A correction goes out at once,
  and is refused if it changes nothing.
- The pauses between tries at delivery double from 1 s to 30 s. After a rejection, the observer is told,
  and the next bulletin goes ahead.
- The observer is shown a change once it's saved. If the save fails or takes over 2 s, it's shown with
  a warning, and drafting and issuing go on. A stop tries one more save, for up to 5 s. What's still
  unsaved is lost, which is the one exception to rule 5.

### The clock and the console
- If the clock is set back to more than a period before the last routine bulletin, another is drafted
  at once. A step back to before a draft was made issues it at once, and a smaller one gives the observer
  that much longer.
- If the console is a file on a disk that hangs, the bulletins go on. A stop then takes 5 s, and exits with
  101, for the output that's lost.
- Once 10,000 messages on the console are unread, further ones are dropped.
