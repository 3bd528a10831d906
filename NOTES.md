# Notes

## Rules that must always hold
1. An alarm is never postponed or skipped: if the watch is on, it starts when it's due.
2. Every other job is counted exactly once, as run, waiting or expired, on added days too. A skipped job is expired at once.
3. A rule for postponing or skipping work acts only on what the watch could measure.
4. Lost capacity never returns.
5. Charge balances: what the cell began with and was given equals what it gave, lost and still holds.
6. A pulse that pulls the voltage under the cutoff shuts the watch down, however brief it is, and nothing else does but an empty cell.
7. A month lives another round exactly when its last one fell short and another fits in 31 days. Only a trial that did so is said to have added days.
8. A margin is never kinder than the truth. The worst-case load is never less than the real one, and no unexpected shutdown comes before the trial's first moment at risk.
9. Margins change nothing in a trial. No rule sees them, and every other figure stays the same. Without `--margins`, none is worked out or reported.
10. A job that uses no listed feature is never skipped, so a rule with no `skips`, or an empty list, only postpones work.
11. Every report says when a trial stopped early, or fell short with 16 to 30 days listed.

## Other rules that a user would notice

### Days, months and aging
- A watch starts new and on the wrist. Its charge, its temperature and its waiting jobs carry over from day to day and month to month.
- The sample days go round in a circle: what runs past the last one's midnight also appears in the first, even in month 1.
- A round is judged on its own figures, whether or not the watch shut down in it. A watch that's off draws nothing, so a round that it spends mostly off may not fall short, and then ends the month.
- A month ages the cell by a twelfth of 365 days, however many it lived, and the cell is aged between months. So the capacity "at end" is that of the last month.
- Aging leaves the state of charge as it was. The charge in the lost capacity is booked as "lost with capacity".

### The cell and the sensors
- Where activities overlap, the greatest exposure counts, and the charger's temperature overrides it.
- The cell's temperature moves once a minute, toward what's around it as that minute ends. So an exposure of seconds counts as a whole minute or as none. It moves in whole thousandths of a degree, and so stops up to `thermal_minutes` thousandths short.
- The voltage in every millisecond counts for the cutoff, for a dip and for "lowest volts". It's rounded down to a millivolt, and a value that's read off a curve is rounded down to three places.
- On the charger, the charger powers the watch, and there are no shutdowns.
- A watch that has shut down stays off until it's next put on the charger.
- The gauge and the thermometer are read once a minute, in whole percent and whole degrees. The gauge shows the charge at which a new cell would give the same voltage under the same load, so it reads low when an old cell is under load. If several charges fit, it stays with its last reading or moves to the first that it meets.
- The gauge and the thermometer go on reading while the watch is off. So after a charge of under a minute, a rule may act on a reading that was taken while it was off.

### Jobs
- Background jobs run one at a time, oldest first. Of those due together, yesterday's bookings come first, and then the order is `timers`, `every_day` and the day's own. One that has started is never interrupted by a rule, so a foreground job can still land on top of it.
- A background job has to start less than `expires_after_s` after it's due. It goes on waiting while the watch is off. A foreground job that's due then expires at once.
- An alarm is counted as missed if it's due while the watch is off, or a shutdown cuts it short. Any other job that's cut short is counted as expired, and isn't tried again.
- A skipped job never runs, so it doesn't make the watch busy.
- A job that's still running when a day ends is reported as waiting.

### Margins
- The moment between two stretches of steady load has a margin in each, as it has a voltage in each for "lowest volts". A booking that opens then counts only in the later one, so it doesn't meet a pulse that has just ended. One that closes then counts in neither. So midnight has a margin in both days, and is written `24:00:00` in the day that it ends.
- The rule isn't asked again because a booking closes, or because a hold has lasted as long as a job. So a dip begins a hold only once a job is next due or ends, an activity begins or ends, or the minute turns.
- A job is left out of the worst case from the very millisecond in which the hold has lasted for its `ms`. A hold that begins with the trial is timed from then, like any other.
- A watch that runs down to its cutoff shuts down in the last millisecond that it can carry. If that's unexpected, the moment is at risk though its margin may be zero or more, and its story then shows a voltage that isn't under the cutoff.

### Checking a study
- Curves are never extended, so a study is refused if the cell could reach a temperature outside them.
- A kind of day that isn't in `sample_days` isn't checked for unknown names, though its ranges are, such as that of `every_s`, and so is an `until` that's later in the same millisecond as its `at`. The same goes for a wearer that `--wearer` leaves out.
- Every rule's `skips` is checked for unknown names, even if `--rule` picks another. A name may be repeated, or be one that no job uses.

### Reports
- Runtime includes time on the charger, so a watch that lasts from one charge to the next scores 24 hours.
- "Lowest volts" includes the voltage that a fatal pulse would have pulled the cell to.
- The summary's "Earliest" and "Earliest at risk" go by month alone. Of trials that tie, they take the first in the table.
- Figures in reports are rounded down, so the parts of a total may add up to slightly less.
