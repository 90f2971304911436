# Notes

## Open questions
- **Should the observer's word outlast a sensor that disagrees?** Changes are judged against the last
  bulletin as it was issued, with its amendments and corrections. So if the observer reports 9999
  while the sensor still reads 400 m, a special with the sensor's value is drafted as soon as that
  bulletin is out. That's the safe reading, but a sensor that is fresh and wrong has to be taken out
  of the config.
- **May the observer fill in a value that has no fresh sensor?** Taken as yes. The program itself
  never does.
- **Is losing a value worth a special?** Taken as no, since no limit is crossed. The observer is told,
  and the next bulletin marks it missing. A value that comes back past a limit is a worsening.
- **Does "on time" mean drafted or sent at the scheduled minute?** Taken as drafted. It goes out when
  the time to amend it is over.

## Rules that must always hold
1. A routine bulletin is drafted at each scheduled time, and no draft waits for the observer beyond
   the time to amend it.
2. Weather that worsens past a limit, against the last bulletin, is drafted at once.
3. An improvement drafts a special only when it has lasted the set time without a break.
4. A value comes from the first sensor in the list that's fresh. If none is, it's marked missing.
5. An issued bulletin is never lost, even in a power cut. It's sent, in order, until the receiver
   accepts or rejects it.
6. A bulletin never changes silently: each correction has the next number, and no number is used for
   two texts.
