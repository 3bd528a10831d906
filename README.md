# watch-aging

Ages a smartwatch's battery through years of its wearers' routines, and finds the first month in which a brief power peak shuts down a watch that isn't empty. It compares charge ceilings, and rules for postponing background work and skipping other jobs.

Each month, the watch lives through a few sample days, with every pulse timed to the millisecond, and goes through them again if they charge less than they use. The cell is then aged as if the whole month had gone that way. Nothing is random, so a study always gives the same answer.

## Running it

`stet build` writes the program to tmp/main. examples/study.json is a whole study to start from.

    tmp/main examples/study.json
    tmp/main examples/study.json --report months --wearer runner --ceiling 100 --rule none
    tmp/main examples/study.json --report days > days.csv
    tmp/main examples/study.json --margins

The first prints a table for each wearer. Narrowed by `--wearer runner --ceiling 100`, it's:

```
Wearer runner, over 48 months
                     first unexpected  average    worst  capacity    jobs     jobs     jobs  alarms
ceiling  rule        shutdown          runtime  runtime    at end     run  waiting  expired  missed
   100%  none        month 24, at 40%    23:46    21:15     78.1%  93,072        0    1,056       0
   100%  take-turns  month 37, at 28%    23:57    21:45     77.9%  93,990        0      138       0
   100%  under-35    month 37, at 50%    23:58    21:15     77.9%  93,720        0      408       0
   100%  after-dip   month 37, at 50%    23:55    21:15     78.0%  93,299        0      829       0

Earliest, with ceiling 100% and rule none:
  Month 24, sample day 6 (long run), at 07:30:00.
  The cell was 40.7% full, at 4.7 °C.
  253 mA for radio + motor + gps + heart pulled it from 3.794 V to 2.964 V.
  The gauge last showed 27%.
```

`months` follows each trial month by month, and ends with its books for charge and jobs. `days` is a CSV file with a row for each sample day. Runtime is the time in a day for which the watch is on, in hours and minutes. Counts are for the sample days alone, with any that were added. `--ceiling` may be any percent, and `-` reads the study from standard input.

Every report warns of a trial that stops early because its aging curves run out, or that falls short with 16 to 30 days listed. `days` does so on standard error, before the CSV, and still exits with 0:

    watch-aging: wearer runner, with ceiling 100% and rule none: the aging curves run out after month 20, so the trial stops there.

The program exits with 1 for a mistake in the study or a name that isn't in it, 2 for a wrong option or a file that can't be read, and 3 if output was lost.

## Margins

A shutdown hangs on whether booked times happen to coincide: moving the example's sync timer by one second moves that first shutdown from month 24 to 37. `--margins` also reports when pulses that *could* meet would shut the watch down, which is month 13 either way, and how close a safe trial came. It changes nothing in a trial, and the example takes two to three times as long.

```
Wearer runner, over 48 months
                     first unexpected  first     lowest  average    worst  capacity    jobs     jobs     jobs  alarms
ceiling  rule        shutdown          at risk   margin  runtime  runtime    at end     run  waiting  expired  missed
   100%  none        month 24, at 40%  month 13  -0.278    23:46    21:15     78.1%  93,072        0    1,056       0
   100%  take-turns  month 37, at 28%  month 13  -0.627    23:57    21:45     77.9%  93,990        0      138       0
   100%  under-35    month 37, at 50%  month 24  -0.115    23:58    21:15     77.9%  93,720        0      408       0
   100%  after-dip   month 37, at 50%  month 36  -0.286    23:55    21:15     78.0%  93,299        0      829       0

…

Earliest at risk, with ceiling 100% and rule none:
  Month 13, sample day 6 (long run), at 07:48:50.171.
  The cell was 38.8% full, at 3.2 °C.
  278 mA for radio + motor + screen + gps + heart would pull it from 3.785 V to 2.999 V.
  The gauge last showed 30%.
```

A booking with `every_s` is **open** from its `at` until just before its `until`, or else midnight, and runs into the next day as its jobs do. Other bookings are never open. A job is open while one of its bookings is. The **worst-case load** is the idle current plus these features, each once:
- those of the activities under way;
- those of every alarm and foreground job that's running or open;
- those of the one background job, running or open, that adds the most current. Of equals, it's the first in `jobs`.

A **hold** begins when the rule is asked off the charger, and postpones work because of the gauge, the thermometer or a dip. It ends on the charger, or when the rule is asked and none of those holds. Midnight, a new month and a change of reason don't end it.

A background job that's open but not running is left out once the hold has lasted for that job's `ms`, and so is a foreground job that the rule would skip. Until then it counts, since it could have begun just before the hold. It does so even if its booking opened during the hold. `while_busy` leaves nothing out, since a pulse can land on work that has begun.

The **margin** is the voltage that this load would give, less the cutoff. Every moment that the watch runs on its cell has one, while the cell holds more than `empty_percent`. A moment is **at risk** if its margin is below zero, or if the watch shuts down unexpectedly then.

| Report | What `--margins` adds |
|-|-|
| `summary` | Each trial's first month at risk and lowest margin, and the story of the earliest at risk |
| `months` | Each month's lowest margin and days at risk, and the story of the first moment at risk |
| `days` | `margin_volts`, the day's lowest, and `first_risk_at` |

Margins are in volts. Where there's none, a table shows `-` and the CSV an empty cell. They have limits:
- The charge, the temperature and the readings are those of the trial as booked. The worst case draws no charge and causes no dip, so a rule that waits for a dip still depends on real coincidences.
- A watch that's off has no margin. So a trial that shuts down can show a better lowest margin than one that carries on, as `none` does beside `take-turns` above.
- A job that isn't open counts only while it really runs. That goes for one that's booked once, and for one that's still waiting after its booking has closed.

## Skipping jobs

Once a rule holds the radio back, it's the motor that shuts an old watch down. A rule's `skips` tries a low-power mode that does without such pulses. It's a list of names from `features_ma`, and any other name is a mistake in the study.

    "hold": { "below_percent": 35, "below_celsius": 15 },
    "quiet": { "below_percent": 35, "below_celsius": 15, "skips": ["motor"] }

With these rules, the example's runner gives up about a thousand jobs, and has no shutdown:

```
                first unexpected  average    worst  capacity    jobs     jobs     jobs  alarms
ceiling  rule   shutdown          runtime  runtime    at end     run  waiting  expired  missed
   100%  hold   month 48, at 30%    23:59    22:10     77.9%  93,789        0      339       0
   100%  quiet  none                24:00    24:00     77.9%  92,713        0    1,415       0
```

While the rule postpones work because of the gauge, the thermometer or a dip, a foreground job that comes due and uses any listed feature is **skipped**. It draws nothing, not even for its other features, counts as expired at once, and isn't tried again.
- An alarm is never skipped, so its motor can still shut the watch down. Background jobs go on waiting, whatever they use.
- The readings at the moment that the job is due decide. A reading taken as that minute turns counts. A dip from a pulse that starts in that same millisecond doesn't.
- `while_busy` skips nothing, and nothing is skipped on the charger.
- A job that has begun finishes, and activities keep all their features.

## Writing a study

A study is one JSON object. Numbers have up to three decimal places, and an unknown field is refused. A curve is a list of `[x, y]` points, joined by straight lines. Fields marked ? may be left out.

| Field | What it gives |
|-|-|
| `months` | How long to run, from 1 to 240 |
| `ceilings_percent` | The levels at which charging stops |
| `rules` | Rules by name. A rule postpones background work while any of its conditions holds, so `{}` never does. It may also have `skips`?, as above |
| `wearers` | Wearers by name. Each is tried at every ceiling under every rule |
| `cell`, `aging`, `watch` | See below |

| A rule's condition | It holds while |
|-|-|
| `while_busy`? | an alarm or a foreground job is running, if this is true |
| `below_percent`? | the gauge shows less than this |
| `below_celsius`? | the thermometer shows less than this |
| `after_dip_below_volts`? | the voltage has been under this since the watch was last on the charger |

| In `cell` | What it gives |
|-|-|
| `capacity_mah`, `resistance_ohms` | The new cell, from 0.1 to 100,000 mAh, and up to 100 ohms |
| `volts_by_charge` | Resting voltage, from 0 to 100 percent. It can't fall |
| `resistance_by_charge`, `resistance_by_celsius` | Factors on the resistance. Every factor is from 0 to 100 |

| In `aging` | What it gives |
|-|-|
| `loss_by_days`, `loss_by_cycles` | Percent of capacity lost. They start at `[0, 0]`, can't fall, and are added. A cycle is the new cell's capacity |
| `pace_by_charge`, `pace_by_celsius` | Factors on how fast the days of `loss_by_days` pass |
| `resistance_by_loss` | A factor on the resistance, by percent lost. It starts at `[0, 1]`, and can't fall |

| In `watch` | What it gives |
|-|-|
| `cutoff_volts` | The watch shuts down when its resting voltage, less current times resistance, is under this |
| `empty_percent` | A shutdown with more charge than this is unexpected |
| `idle_ma`, `features_ma` | The current that's always drawn, and each feature's by name. Together they can be 10,000 at most |
| `charger_ma` | The charging current |
| `thermal_minutes` | With n here, the cell moves 1/n of the way to the temperature around it each minute |
| `jobs` | Pulses by name. Each has a `kind` (`alarm`, `foreground` or `background`), the features that it `uses`, and its length in `ms`, up to ten minutes. A background job also has `expires_after_s`, up to a week |
| `timers`? | Bookings that the firmware makes every day, for every wearer |

| In a wearer | What it gives |
|-|-|
| `wrist_celsius`, `charger_celsius` | The temperature on the wrist and on the charger |
| `outdoor_celsius` | Twelve temperatures, starting with month 1 |
| `days` | Kinds of day by name, each with `activities`? and `jobs`?, which is a list of bookings |
| `every_day`? | The same, added to every kind of day |
| `sample_days` | The 1 to 31 days, by name, that stand for each month |

- An **activity** has `at` and `until`, such as `"06:30"` or `"06:30:00.250"`, the features that it `uses`?, `charging`?, and `exposure_percent`?, which is how far it takes the watch from wrist to outdoor temperature.
- A **booking** has a `job` and `at`. With `every_s`?, from 1 to 86,400, the job repeats until just before `until`?, or else midnight. It starts afresh each day, so put a weekly job on one of seven sample days.
- An `until` that isn't later than its `at` is on the next day.
- Times are cut to the millisecond. So an `until` that's later than its `at` as written, but in the same millisecond, is a mistake in the study.

One pass through `sample_days` is a **round**. It falls short when the charge drawn from the cell is more than `charger_ma` times all of its time on the charger, even at the ceiling. The month then lives another whole round, unless that would take it past 31 days. Added days are sample days in every way: they have the month's weather and cell, are numbered on from the last, and count in every report and in the month's aging. The summary and `months` say how many a trial had, as in `Note: the routine charges less than it uses, which adds 29 days.`

A list of 16 to 30 days can't go round again, so if it charges less than it uses, the watch runs down too slowly. If any of a trial's rounds falls short, the reports then warn of it, as in `Note: the routine charges less than it uses, but 16 days can't go round again, so a shutdown may come months sooner.` A list of 31 is a whole month, and gets neither note.

The cell is a voltage behind a resistance, and loads are steady currents. Slow polarization, self-heating and a charger's taper aren't modeled. NOTES.md has the smaller rules.

## What's proved and what's tested

These are proved for every run that finishes. Each ends with where its proof stops.

- **Timetables.** A job or an alarm is due once for each time that a booking asks for it, in that millisecond, even past midnight. The numbers counted as due, for each day and for the whole trial, match. A booking's first repeat never comes sooner than `every_s`, though a later one can, when the booking starts afresh the next day. The order of jobs that are due together, and turning activities into features, exposure and charging, are only tested.
- **Rounds.** A month is whole rounds of the sample days. A round has another after it exactly when it fell short and another fits in 31 days. A trial is marked for the warning exactly when it lists 16 to 30 days and a round fell short. Each day's charge drawn and time on the charger are counted exactly, and the days' charge adds up to that in the books. Passing that time on to the round, giving added days the month's weather and cell, counting them for the reports' note, and writing the warning are only tested.
- **Alarms.** An alarm never waits. If the watch is on when one is due, it starts in that millisecond, under any rule. None is missed on a day when the watch stays on throughout. Nothing says that the cell can carry it.
- **Other jobs.** The number that came due always equals those run, plus those waiting, plus those expired. Splitting those three among the days is only tested.
- **Rules.** A rule postpones work exactly when one of its conditions holds off the charger. While the watch is on, the rule is asked before each stretch of steady load. The oldest waiting background job that hasn't expired then starts, unless the rule postpones it or another is running. None starts in any other way. That jobs keep their place in line past midnight, and aren't expired early then, is only tested.
- **Skipping.** A job that comes due is skipped exactly when it's a foreground job that uses a listed feature, and the gauge, the thermometer or a dip holds work back off the charger. It's then counted as expired, and the running and waiting jobs stay as they were. If the watch is on, a foreground job that uses no listed feature starts in the millisecond that it's due. Which readings the watch has in that millisecond is only tested, and so is that a rule with no `skips` gives the same reports as one with an empty list.
- **What a rule sees.** It gets only the sensors' readings, whether the watch is busy or charging, and a job's kind and features. The sensors get only the voltage at the terminals and its lowest dip, the current, the temperature, whether the watch is on the charger, and a new cell's curves. A new way to feed them would need its own claim.
- **The gauge.** It shows a charge at which the voltage that it expects of a new cell matches the measured one, and holds still while its measurements do. Working out that expected voltage, and so the percent shown, is only tested.
- **Charge.** The cell's first charge plus what it was given equals, exactly, what it gave, lost with capacity and still holds. It never holds less than nothing or more than its capacity. While the watch runs on its cell, it draws the idle current plus each feature in use, once, and at other times nothing. The charger gives its whole current until the ceiling, and nothing past it.
- **Aging.** No month has more capacity, or less resistance, than the one before. Resistance follows the capacity lost. Aging leaves the state of charge as it was, to a thousandth of a percent, and books just the lost capacity's share of the charge. That each month does age the cell, by how much, and that a trial only stops early when its curves run out, are only tested.
- **Shutdowns.** A watch that stays on was at or above the cutoff in every millisecond on its cell. One that shuts down couldn't carry its load then, or a millisecond later. The voltage is the resting voltage less current times resistance, rounded down once. Working out the temperature is only tested.
- **Runtime.** A day's runtime is 24 hours, less the time from each shutdown to the next charge or midnight, and less the wait for a charge if the day began with the watch off. The average and the worst runtime are worked out correctly. Gathering the days for them is only tested.
- **Unexpected shutdowns.** A shutdown is marked unexpected exactly when the true charge, rounded down to a thousandth of a percent, is above `empty_percent`. The month and day that are picked as a trial's first are the earliest with one. Picking the earliest among trials is only tested.
- **Margins.** The worst-case load is never less than the real one, so no moment's margin is better than the real voltage less the cutoff. No unexpected shutdown comes before the trial's first moment at risk. Each time that the rule is asked, a hold begins, goes on or ends as described above. The list of jobs that could be running has every open job that the hold hasn't yet lasted as long as. That margins warn of pulses that *could* meet is only tested: it also depends on when bookings are open, on carrying a hold from one asking to the next, and on turning that list into a load. So a margin's exact value and the exact first moment at risk are only tested, as is that a trial's other figures are the same with margins as without.

Reading a study, reading a value off a curve, giving each trial its wearer, ceiling and rule, and writing the reports are only tested. So is keeping track of the lowest charge, lowest volts and lowest margin that the reports show. A study's ranges, and an `until` in the same millisecond as its `at`, are checked as it's read. Overflow, a timetable's order and staying within a curve are checked at run time.

Two slow models, which call none of the program's code, test the whole simulation:
- src/model.tests ticks through a few crowded minutes of a new cell.
- src/life_model.tests follows a whole trial to the millisecond, through midnights, months and aging. Every figure of every sample day is compared with it, on over 500 random studies of two to four fast-aging months, each run with and without margins, and on over 300 with `skips`. Its cells' voltage never rises under a steady load, so the cases where it does have tests of their own.
