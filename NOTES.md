# Notes

## Open questions
- **Must every answer from out of service be remembered for good?** The ticket says that a repeat never counts.
  But a sensor can be out for months, with a new reading at each poll, and the ledger is saved whole. A sensor
  answers with its latest reading, so this is taken as no: each one's last 1,000 different answers are kept.
  An older one would count only if the sensor went back to it, and it was fresh then, and either it was dated
  after `in` or the clock has been set back. The alternative is a ledger that grows without limit.

## Rules that must always hold
1. A routine bulletin is drafted at each scheduled time, and no draft waits for the observer beyond
   the time to amend it.
2. Weather that worsens past a limit, against the last bulletin, is drafted at once.
3. An improvement drafts a special only when it has lasted the set time without a break.
4. A drafted value is the one being held, or else comes from the first fresh sensor in service, or else
   is marked missing. No hold outlasts its time.
5. An issued bulletin is never lost, even in a power cut. It's sent, in order, until the receiver
   accepts or rejects it.
6. A bulletin never changes silently: each correction has the next number, and no number is used for
   two texts.
7. No summary mixes a sensor's readings from before and after an outage.
8. A measured wind is past a gust limit exactly when its peak reaches that limit, and the draft's text
   shows it.
9. Only an unamended special whose improvement has relapsed is ever withdrawn, and no worsening goes
   unreported because of it.
10. Nothing that a sensor answers while it's out of service ever reaches a bulletin.
11. A hold never hides a limit that the sensors have newly crossed.
12. Cloud from a sensor is never drafted with more than `most_cloud_layers` layers, and each of them is
    one that the sensor gave.
13. Cloud that the observer typed goes out whole.
14. A sky that over half of the window's readings show is the one chosen, whatever their order, and
    shortening never changes its ceiling.
15. A hung disk never delays a draft.

## Other rules
- Limits are judged on the summaries as a bulletin would report them, about once a second. So a
  sudden fog takes up to half of its window to count.
- Wind is the mean over the window. It has a gust if the peak is 10 kt or more above that, or reaches
  a gust limit that the mean doesn't. It's VRB if half of it cancels out. A wind that the observer types
  is judged on its gust, or on its mean if it has none. A change of direction alone drafts nothing.
- Visibility is the median, rounded down to 50 m below 800, to 100 m below 5000 and to 1 km above.
  Cloud is the middle reading, from worst to best. For both, it's the worse of the middle two.
- A sky with a lower ceiling (5 oktas or more) is worse, and having none is best. Between those with the same
  ceiling, or with none, the first layer that's written differently decides, before any shortening. The lower
  is worse, and at one height the one with more cover. A sky that runs out of layers first is the better.
- A new draft has the sensor's lowest layers, in their usual order. Among those of one reported height,
  more cover is kept first (OVC, BKN, SCT, FEW, whatever the oktas), and then the first that was listed.
  Holding the wind or the visibility doesn't stop the cloud from being shortened.
- Cloud is shortened only as it's drafted. So a waiting draft or an issued bulletin keeps its layers after
  a restart with a lower `most_cloud_layers`, even if its wind or visibility is then amended or corrected.
- A visibility of 9999 means 10 km or more, and is below no limit. So a higher limit acts as 10 km.
- A reading is ignored if it's out of range (such as over 300 kt), more than 5 s in the future, or
  takes more than 5 s to come. The main sensor is used again as soon as it's fresh. A fresh reading
  that's older than its sensor's last one counts, and so do the newer ones.
- An outage is a gap of more than `stale_after` between two successive readings of a sensor, by their
  own times. Only those after it are summarized, even if that's one. A late reading can close the gap.
- A sensor that's out of service is still polled, and its failures are still told. Once it's back, a
  reading is ignored if it was asked for before then, or has the date and the rounded value of one that it gave
  while it was out. So is one that's dated before then, or is no newer than a fresh one that it gave while it was
  out, unless the clock has been set back. So a sensor whose clock is slow comes back later by that much.
- What a sensor answers while it's out is saved within about a second, and with `in` and at a stop. If a kill
  comes sooner, that answer is known only if the sensor gives it again before `in`.
- A URL that's listed twice for one element is one sensor. It's polled once, and goes out and in as one.
- A held value takes the sensors' place in all of the rules below. So it can withdraw good news, and a
  held worsening that the observer has amended out of a waiting draft waits for that one to be issued.
- For a hold, the sensors show what a bulletin would report without it. So one that's typed while the
  value is missing overrules nothing, and a new hold doesn't inherit what the old one overruled.
- An `out` ends what its element's hold overrules even if the sensors had all failed before it. A sensor
  that only fails doesn't, even if it's the last one in service.
- After a restart, a hold keeps its end time even if `longest_hold` is now shorter, and doesn't overrule a
  limit that's new. If its time is up and the sensors show worse at once, the reason given is its time.
- A draft holds the weather and the time of its drafting. While it waits, changes are judged against
  it, with its amendments, so a further worsening gets a draft of its own. A worsening that the observer
  has amended out of it isn't drafted again until it has been issued.
- A waiting special is withdrawn at the first look that crosses any limit whose lasting improvement it
  was drafted for, even if its time is up then, or after a restart with other limits. A routine draft,
  one that was also drafted for a worsening and one that's been amended never are. Nor is one that was
  saved without those limits, by an earlier version. A missing value withdraws nothing.
- A relapsed special still goes out if it's the only report of a worsening: one that the observer took out
  of the bulletin before it, and that has since gone or is missing. The relapse's own special follows.
- After a withdrawal the other drafts stay as they are, even if they repeat the good news. Changes are
  judged against the newest, or else the last bulletin, and the withdrawn improvements are timed afresh.
- An improvement past several limits of one measure has to have lasted past all of them. But any
  bulletin reports all of the current weather, including an improvement that's still being timed.
- A restart, or a jump of the clock that's backward or over 30 s, starts an improvement's time again.
- Changes are judged against the last bulletin with its amendments and corrections. So a fresh sensor
  that the observer has overruled drafts again once that bulletin is out.
- The observer may fill in a missing value. Losing a value is no special: the observer is told, and the
  next bulletin marks it missing. A value that comes back past a limit is a worsening.
- "On time" means drafted at the scheduled minute. It goes out when the time to amend it is over.
- If a routine and a special fall due together, only the routine is drafted.
- Each start waits for every sensor to answer or fail, which takes up to 5 s.
- At the first start, or after scheduled times were missed, one routine bulletin is drafted at once.
  A draft that was left from before goes out with its own time.
- If the clock is set back to more than a period before the last routine bulletin, another is drafted
  at once. After a smaller step back, the scheduled times that had already passed aren't repeated.
  A step back to before a draft was made issues it at once, and a smaller one gives the observer that
  much longer.
- A bulletin says AUTO unless it was drafted with a held value, or the observer amended, sent or
  corrected it.
- A bulletin can be corrected for at least 24 hours from its drafting. A correction goes out at once,
  and is refused if it changes nothing.
- Delivery is retried without end, at pauses that double from 1 s to 30 s. After a rejection, the
  observer is told, and the next bulletin goes ahead. A rejected bulletin counts as issued, so its news
  isn't drafted again.
- The observer is shown a change once it's saved. If the save fails or takes over 2 s, it's shown with
  a warning, and drafting and issuing go on. Nothing is delivered until it's saved. A stop tries
  one more save, for up to 5 s. What's still unsaved is lost, which is the one exception to rule 5.
- If the console is a file on a disk that hangs, the bulletins go on. A stop then takes 5 s, and exits with
  101, for the output that's lost.
- Once 10,000 messages on the console are unread, further ones are dropped.
