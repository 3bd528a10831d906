# Reviews

## 2027-01-09, at 6ae8db2

One small bug, in a report. No fault was found in the simulation. Inputs below are changes to examples/study.json.

### What was tried
- 600 random studies through the built program, against a separate model of README.md and NOTES.md. They had skips, margins, jagged and flat curves, and times that meet at midnight, at a minute's turn and at the charger. 203 had unexpected shutdowns. Every figure of every day agreed.
- Studies that are empty, cut short, doubled, not UTF-8 or reached by a link, and ones with repeated keys, odd numbers, odd times, or names that hold control characters or formulas. Also wrong options, a full disk, and the program piped into itself.
- Large studies: 240 months of 31 days in 24 trials with margins (31 s), 17,280 activities a day (15 s), 10,000 bookings a day (2 s), and 30 wearers with a job every second (4 s, 1 GB).

### Bug: the days report doesn't say when a trial stops early
- **Input:** end `loss_by_days` at `[1500, 8]`, and run with `--wearer runner --rule none --report days`.
- **Right answer:** some notice that the trials stopped before month 48. NOTES.md says that "a trial stops, with a note, when it outlives an aging curve", and the other two reports give one.
- **What it did:** it exits with 0, with no note in the CSV or on standard error. The rows just end, after month 20 at ceiling 100, month 29 at 90 and month 37 at 80. So `unexpected_shutdowns` adds up to 0, 9 and 25 over different spans, and ceiling 100 looks as if it never shuts down. With the whole curve, it does in month 24.

### For the owner to decide
Each of these follows README.md or NOTES.md, but could mislead the power team. The worst is first.

1. **Should month 1 be judged on a watch that starts full at midnight?** Give the runner `"sample_days": ["long run"]`, and run with `--wearer runner --ceiling 72 --rule none`. The first shutdown is in **month 11**. List that day twice, and it's in **month 1**, on the second morning. The first morning has more charge than the routine ever leaves it, and the round doesn't fall short, so January ends there. It's the symptom that the undercharging ticket called a fault, with no note this time, but rules 7 and 8 require it.
2. **Should margins cover jobs that are booked once?** Move the sync timer to `00:00:01`, and run with `--wearer runner --ceiling 100 --rule none --margins`. It's first at risk in month 13, with a lowest margin of -0.627 V. Write the same repeats out as single bookings, as a log of a real day would, and that becomes month 37 and -0.043 V. The report doesn't say that no booking was open.
3. **Should each month weigh the same in the summary's average runtime?** It's taken over the days lived, and a month ends early once the watch is mostly off. Remove the runner's charging, set `months` to 12, and run at ceiling 100. With `"rest"` as the only sample day the average is 3:29, and with it listed 31 times it's 0:08.
4. **Is "somewhat slowly" enough warning for a list of 16 to 30 days?** Give the runner only `"run"` days, end the charge at `10:18:30`, and run at ceiling 100 with rule `none`. Listed once or 31 times, the first shutdown is in month 2. Listed 16 times, it's in month 10, with no note that its rounds fell short.
5. **Should `skips` silence an alarm?** This is the open question in NOTES.md, and it can change the verdict. Under README.md's `quiet` rule at ceiling 100, the runner has no shutdown. Add an alarm at `08:00` to `"long run"`, and its motor shuts the watch down in month 37, at 28%.
6. **Should an `every_s` that doesn't divide a day be refused or noted?** A timer at `00:00` with `every_s` of 82,800, which is 23 hours, comes due twice every day, so its load is nearly double what was meant.

## 2027-01-09, second review, at 47804aa

Two small bugs, both on input that's written from a log of a real watch. No fault was found in the summary or the monthly report. The code is as the review above saw it, so its bug and questions still stand. Inputs below are changes to examples/study.json, run with `--wearer runner --ceiling 100 --rule none` unless they say otherwise.

### What was tried
- The text reports of 300 random studies, or 2,400 trials, against their own CSV. The tables, the notes, the choice of the earliest shutdown and the numbers due in the books agreed. So did 3,156 stories, whose currents and voltages were also checked against the cell's curves. The trials had added days, curves that run out, alarms still ringing at the end and voltages below zero.
- The same studies said another way, with `timers` and `every_day` moved into each day, activities doubled and features reordered. They were also cut to fewer months and narrowed to one trial. No figure changed. The example gives the same CSV on one core as on all.
- Whether margins keep their promise: with the example's sync timer moved 70 times, under seven rules, no shutdown came before the month that the unmoved study called first at risk. Question 1 below is a case where one does.
- 21 routines with short charges, each listed once and 31 times. The first shutdown's month was the same both ways.
- Ceilings from 0 up, names with dashes, commas, quotes and wide letters, `null` fields, and times finer than a millisecond.
- Other large shapes: 2,448 trials (55 s), 500 features with margins (15 s), 600 jobs running at once for 12 months (32 s), and 8,640 activities on each of 31 days (4 s). 1,000 wearers with one trial each were stopped after 100 s, which is about what 1,000 separate runs would take.

### Bug 1: an activity of under a millisecond can last 24 hours
- **Input:** add `{ "at": "12:00:00.0001", "until": "12:00:00.0009", "uses": ["radio"] }` to the activities of the runner's `"run"` day. That's a radio burst of 0.8 ms.
- **Right answer:** the example's own, a first shutdown in month 24 and an average runtime of 23:46, or else a refusal. Its `until` is later than its `at`, so by README.md it doesn't end on the next day. NOTES.md says that times are cut to the millisecond, but nobody would want that to turn a burst into a day. One from `12:00:00.0009` to `12:00:00.0011` does give month 24.
- **What it did:** it exits with 0 and no warning, and keeps the radio on for a day. The first shutdown is in **month 1**, the average runtime is 17:34, and 124 alarms are missed. A booking with those two times and an `every_s` of 1 likewise repeats for 24 hours, where it should be due once at most.

### Bug 2: a log with a job for each pulse takes minutes
- **Input:** give the runner 31 different sample days in place of its own, each with 3,000 single bookings, 28.8 s apart. Each is a foreground radio pulse of 20 to 319 ms. A booking can't give a length, so give each pulse its own entry in `jobs`, as a script that converts a log might. That's 93,000 jobs, in 11 MB.
- **Right answer:** a report in seconds. With pulses of equal length sharing a job, the same study takes 1.5 s and prints the same bytes.
- **What it did:** it takes **149 s** for that one trial. With 1,000 pulses a day it takes 14.5 s, so three times the log costs ten times the wait.

### For the owner to decide
Both follow README.md, but let `--margins` call a trial safe because of how its times happen to fall.

1. **Should the worst case keep a background job that could have begun just before the rule held work back?** README.md does that for `while_busy` alone, and its list of limits doesn't name this one. Set `months` to 30 and the backup's `ms` to 600,000, and use README.md's `hold` rule with `--margins`. With the backup timer at `06:38`, the runner is **never at risk**, and the lowest margin is 0.022 V. With it at `06:36`, the watch really **shuts down in month 25**, at 39%, when a lap lands on the backup.
2. **Should the report warn that a dip rule's margin hangs on a coincidence?** README.md says so, but the table doesn't. Run the example as it is, with `--wearer commuter --ceiling 100 --rule after-dip --margins`. It's never at risk, with 0.108 V to spare, and so looks like the one safe rule at that ceiling. Move the sync timer to `00:00:01`, and it's at risk in month 36, at -0.261 V, just as with no rule.
