# Reviews

## 2027-01-09, at 6ae8db2

One small bug, in a report. No fault was found in the simulation. Inputs below are changes to examples/study.json.

### What was tried
- 600 random studies through the built program, against a separate model of README.md and NOTES.md. They had skips, margins, jagged and flat curves, and times that meet at midnight, at a minute's turn and at the charger. 203 had unexpected shutdowns. Every figure of every day agreed.
- Studies that are empty, cut short, doubled, not UTF-8 or reached by a link, and ones with repeated keys, odd numbers, odd times, or names that hold control characters or formulas. Also wrong options, a full disk, and the program piped into itself.
- Large studies: 240 months of 31 days in 24 trials with margins (31 s), 17,280 activities a day (15 s), 10,000 bookings a day (2 s), and 30 wearers with a job every second (4 s, 1 GB).

### Bug: the days report doesn't say when a trial stops early
- **Input:** end `loss_by_days` at `[1500, 8]`, and run with `--wearer runner --rule none --report days`.
- **Right answer:** some notice that the trials stopped before month 48. NOTES.md says that "a trial stops, with a note, when it outlives an aging curve", and the other two reports give one.
- **What it did:** it exits with 0, with no note in the CSV or on standard error. The rows just end, after month 20 at ceiling 100, month 29 at 90 and month 37 at 80. So `unexpected_shutdowns` adds up to 0, 9 and 25 over different spans, and ceiling 100 looks as if it never shuts down. With the whole curve, it does in month 24.

### For the owner to decide
Each of these follows README.md or NOTES.md, but could mislead the power team. The worst is first.

1. **Should month 1 be judged on a watch that starts full at midnight?** Give the runner `"sample_days": ["long run"]`, and run with `--wearer runner --ceiling 72 --rule none`. The first shutdown is in **month 11**. List that day twice, and it's in **month 1**, on the second morning. The first morning has more charge than the routine ever leaves it, and the round doesn't fall short, so January ends there. It's the symptom that the undercharging ticket called a fault, with no note this time, but rules 7 and 8 require it.
2. **Should margins cover jobs that are booked once?** Move the sync timer to `00:00:01`, and run with `--wearer runner --ceiling 100 --rule none --margins`. It's first at risk in month 13, with a lowest margin of -0.627 V. Write the same repeats out as single bookings, as a log of a real day would, and that becomes month 37 and -0.043 V. The report doesn't say that no booking was open.
3. **Should each month weigh the same in the summary's average runtime?** It's taken over the days lived, and a month ends early once the watch is mostly off. Remove the runner's charging, set `months` to 12, and run at ceiling 100. With `"rest"` as the only sample day the average is 3:29, and with it listed 31 times it's 0:08.
4. **Is "somewhat slowly" enough warning for a list of 16 to 30 days?** Give the runner only `"run"` days, end the charge at `10:18:30`, and run at ceiling 100 with rule `none`. Listed once or 31 times, the first shutdown is in month 2. Listed 16 times, it's in month 10, with no note that its rounds fell short.
5. **Should `skips` silence an alarm?** This is the open question in NOTES.md, and it can change the verdict. Under README.md's `quiet` rule at ceiling 100, the runner has no shutdown. Add an alarm at `08:00` to `"long run"`, and its motor shuts the watch down in month 37, at 28%.
6. **Should an `every_s` that doesn't divide a day be refused or noted?** A timer at `00:00` with `every_s` of 82,800, which is 23 hours, comes due twice every day, so its load is nearly double what was meant.
