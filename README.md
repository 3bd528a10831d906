# watch-aging

An old smartwatch can die at thirty percent when its radio and its motor fire together. This program finds out when that starts to happen. It ages a watch's battery through years of its wearers' routines, and reports the first month with an **unexpected shutdown**, which is one that comes while the cell isn't empty.

It's for a power team that has two choices to make. One is the **ceiling**, the level at which charging stops. The other is the **rule** by which the watch postpones or skips work.

You describe the cell, the watch, its wearers and the choices in a JSON file, called a **study**. The program runs one **trial** for each wearer, at each ceiling, under each rule. In each month of a trial, the watch lives through the wearer's **sample days**, with every pulse of current timed to the millisecond. The cell is then aged as if the whole month had gone that way. Nothing is random, so a study always gives the same answer.

## Running it

Build the program, and run the example study for one wearer and one ceiling:

    stet build
    tmp/main examples/study.json --wearer runner --ceiling 100

It prints a row for each trial, and then the story of the earliest unexpected shutdown:

```
Wearer runner, over 48 months
                     first unexpected  average    worst  capacity    jobs     jobs     jobs  alarms
ceiling  rule        shutdown          runtime  runtime    at end     run  waiting  expired  missed
   100%  none        month 24, at 40%    23:46    21:15     78.1%  93,072        0    1,056       0
   100%  take-turns  month 37, at 28%    23:57    21:45     77.9%  93,990        0      138       0
   100%  under-35    month 37, at 50%    23:58    21:15     77.9%  93,720        0      408       0
   100%  after-dip   month 37, at 50%    23:55    21:15     78.0%  93,299        0      829       0

Earliest, with ceiling 100% and rule none:
  Month 24, sample day 6 (long run), at 07:30:00.
  The cell was 40.7% full, at 4.7 °C.
  253 mA for radio + motor + gps + heart pulled it from 3.794 V to 2.964 V.
  The gauge last showed 27%.
```

So with no rule, the runner's watch first dies in month 24 while it's still 40% full, and each of the other rules puts that off until month 37. Runtime is the time in a day for which the watch is on, in hours and minutes. Jobs and alarms are counted over the days that were lived, and aren't scaled up to whole months.

| Option | What it does |
|-|-|
| `--wearer NAME`, `--rule NAME` | It tries only that wearer or rule. |
| `--ceiling PERCENT` | It tries only that ceiling, which needn't be one of the study's. |
| `--report summary` | It prints a table like the one above for each wearer. This is the default. |
| `--report months` | It follows each trial month by month, and ends with its books for charge and jobs. |
| `--report days` | It prints CSV, with a row for each day that was lived. |
| `--margins` | It also says how near each trial came to a shutdown. See [Margins](#margins). |

Give `-` in place of the file to read the study from standard input. The program exits with 1 for a mistake in the study or a name that isn't in it, 2 for a wrong option or a file that can't be read, and 3 if output was lost.

## Writing a study

Start from a copy of examples/study.json. A study is one JSON object. Numbers have up to three decimal places, and an unknown field is refused. A curve is a list of `[x, y]` points, joined by straight lines. Fields marked ? may be left out.

| Field | What it gives |
|-|-|
| `months` | How long to run, from 1 to 240 |
| `ceilings_percent` | The ceilings to try |
| `cell`, `aging`, `watch` | The new cell, how it ages, and the watch, as below |
| `wearers` | Wearers by name, as below |
| `rules` | Rules by name, as under [Rules](#rules) |

| In `cell` | What it gives |
|-|-|
| `capacity_mah`, `resistance_ohms` | The new cell, from 0.1 to 100,000 mAh, and up to 100 ohms |
| `volts_by_charge` | Resting voltage, from 0 to 100 percent. It can't fall |
| `resistance_by_charge`, `resistance_by_celsius` | Factors on the resistance. Every factor is from 0 to 100 |

| In `aging` | What it gives |
|-|-|
| `loss_by_days`, `loss_by_cycles` | Percent of capacity lost. They start at `[0, 0]`, can't fall, and are added. A cycle is the new cell's capacity |
| `pace_by_charge`, `pace_by_celsius` | Factors on how fast the days of `loss_by_days` pass |
| `resistance_by_loss` | A factor on the resistance, by percent lost. It starts at `[0, 1]`, and can't fall |

| In `watch` | What it gives |
|-|-|
| `cutoff_volts` | The watch shuts down when its resting voltage, less current times resistance, is under this |
| `empty_percent` | A shutdown is unexpected if the cell holds more than this share of its present capacity. The charge is first rounded down to a thousandth of a percent |
| `idle_ma`, `features_ma` | The current that's always drawn, and each feature's by name. Together they can be 10,000 at most. A feature draws its current once, however many things use it |
| `charger_ma` | The charging current |
| `thermal_minutes` | With n here, the cell moves 1/n of the way to the temperature around it each minute |
| `jobs` | Pulses by name. Each has a `kind` (`alarm`, `foreground` or `background`), the features that it `uses`, and its length in `ms`, up to ten minutes. A background job also has `expires_after_s`, up to a week |
| `timers`? | Bookings that the firmware makes every day, for every wearer |

| In a wearer | What it gives |
|-|-|
| `wrist_celsius`, `charger_celsius` | The temperature on the wrist and on the charger |
| `outdoor_celsius` | Twelve temperatures, starting with month 1 |
| `days` | Kinds of day by name, each with `activities`? and `jobs`?, which is a list of bookings |
| `every_day`? | The same, added to every kind of day |
| `sample_days` | The 1 to 31 days, by name, that stand for each month |

- An **activity** is something that goes on for a while. It has `at` and `until`, such as `"06:30"` or `"06:30:00.250"`, the features that it `uses`?, `charging`?, and `exposure_percent`?, which is how far it takes the watch from wrist to outdoor temperature.
- A **booking** says when a job is due. It has a `job` and `at`. With `every_s`?, from 1 to 86,400, the job repeats until just before `until`?, or else midnight. Put a weekly job on one of seven sample days.
- An `until` that isn't later than its `at` is on the next day.
- Times are cut to the millisecond. So an `until` that's later than its `at` as written, but in the same millisecond, is a mistake in the study.

### Rules

An alarm or a foreground job starts when it's due, but a background job can wait. Off the charger, a rule postpones background work while any of its conditions holds, so `{}` never does. It goes by the watch's own fuel gauge and thermometer, and can't see the true charge.

| A rule's condition | It holds while |
|-|-|
| `while_busy`? | an alarm or a foreground job is running, if this is true |
| `below_percent`? | the gauge shows less than this |
| `below_celsius`? | the thermometer shows less than this |
| `after_dip_below_volts`? | the voltage has been under this since the watch was last on the charger, which is called a dip |

### Skipping jobs

Once a rule holds the radio back, it's the motor that shuts an old watch down. A rule's `skips`? tries a low-power mode that does without such pulses. It's a list of names from `features_ma`, and any other name is a mistake in the study.

    "hold": { "below_percent": 35, "below_celsius": 15 },
    "quiet": { "below_percent": 35, "below_celsius": 15, "skips": ["motor"] }

With these rules, the example's runner gives up about a thousand jobs, and has no shutdown:

```
                first unexpected  average    worst  capacity    jobs     jobs     jobs  alarms
ceiling  rule   shutdown          runtime  runtime    at end     run  waiting  expired  missed
   100%  hold   month 48, at 30%    23:59    22:10     77.9%  93,789        0      339       0
   100%  quiet  none                24:00    24:00     77.9%  92,713        0    1,415       0
```

A foreground job is **skipped** if it uses any listed feature, and the gauge, the thermometer or a dip holds work back as it comes due. It draws nothing, not even for its other features, counts as expired at once, and isn't tried again.
- An alarm is never skipped, so its motor can still shut the watch down. Background jobs go on waiting, whatever they use.
- The readings at the moment that the job is due decide. A reading taken as that minute turns counts. A dip from a pulse that starts in that same millisecond doesn't.
- `while_busy` skips nothing, and nothing is skipped on the charger.
- A job that has begun finishes, and activities keep all their features.

## Added days and warnings

One pass through `sample_days` is a **round**. A round **falls short** when the charge drawn from the cell is more than `charger_ma` times all of its time on the charger, even at the ceiling. The days after it would start lower, so the month lives another whole round, unless that would take it past 31 days.

Added days are sample days in every way. They have the month's weather and cell, are numbered on from the last, and count in every report and in the month's aging. The summary and `months`, though not `days`, have a note that says how many a trial had:

    Note: the routine charges less than it uses, which adds 29 days.

A list of 16 to 30 days can't go round again, so if it charges less than it uses, the watch runs down too slowly. If any round of such a trial falls short, every report warns of it. A list of 31 is a whole month, and gets neither the note nor the warning.

    Note: the routine charges less than it uses, but 16 days can't go round again, so a shutdown may come months sooner.

Every report also warns of a trial that stops early because its aging curves run out. `days` gives both warnings on standard error, before the CSV, and still exits with 0:

    watch-aging: wearer runner, with ceiling 100% and rule none: the aging curves run out after month 20, so the trial stops there.

## Margins

A shutdown hangs on whether booked times happen to coincide. Moving the example's sync timer by one second moves its first shutdown from month 24 to 37. `--margins` also reports when pulses that *could* meet would shut the watch down, which is month 13 either way, and how close a safe trial came. It changes nothing in a trial, and the example takes two to three times as long.

    tmp/main examples/study.json --wearer runner --ceiling 100 --margins

```
Wearer runner, over 48 months
                     first unexpected  first     lowest  average    worst  capacity    jobs     jobs     jobs  alarms
ceiling  rule        shutdown          at risk   margin  runtime  runtime    at end     run  waiting  expired  missed
   100%  none        month 24, at 40%  month 13  -0.278    23:46    21:15     78.1%  93,072        0    1,056       0
   100%  take-turns  month 37, at 28%  month 13  -0.627    23:57    21:45     77.9%  93,990        0      138       0
   100%  under-35    month 37, at 50%  month 24  -0.115    23:58    21:15     77.9%  93,720        0      408       0
   100%  after-dip   month 37, at 50%  month 36  -0.286    23:55    21:15     78.0%  93,299        0      829       0

Earliest, with ceiling 100% and rule none:
  Month 24, sample day 6 (long run), at 07:30:00.
  The cell was 40.7% full, at 4.7 °C.
  253 mA for radio + motor + gps + heart pulled it from 3.794 V to 2.964 V.
  The gauge last showed 27%.

Earliest at risk, with ceiling 100% and rule none:
  Month 13, sample day 6 (long run), at 07:48:50.171.
  The cell was 38.8% full, at 3.2 °C.
  278 mA for radio + motor + screen + gps + heart would pull it from 3.785 V to 2.999 V.
  The gauge last showed 30%.
```

A booking with `every_s` is **open** from its `at` until just before its `until`, or else midnight, and runs into the next day as its jobs do. Other bookings are never open. A job is open while one of its bookings is. The **worst-case load** is the idle current plus these features, each once:
- those of the activities under way;
- those of every alarm and foreground job that's running or open;
- those of the one background job, running or open, that adds the most current. Of equals, it's the first in `jobs`.

The rule is asked before each stretch of steady load. A **hold** begins when it's asked off the charger, and postpones work because of the gauge, the thermometer or a dip. It ends on the charger, or when the rule is asked and none of those holds. Midnight, a new month and a change of reason don't end it.

A background job that's open but not running is left out once the hold has lasted for that job's `ms`, and so is a foreground job that the rule would skip. Until then it counts, since it could have begun just before the hold. It does so even if its booking opened during the hold. `while_busy` leaves nothing out, since a pulse can land on work that has begun.

The **margin** is the voltage that this load would give, less the cutoff. Every moment that the watch runs on its cell has one, while the cell holds more than `empty_percent`. A moment is **at risk** if its margin is below zero, or if the watch shuts down unexpectedly then.

| Report | What `--margins` adds |
|-|-|
| `summary` | Each trial's first month at risk and lowest margin, and the story of the earliest at risk |
| `months` | Each month's lowest margin and days at risk, and the story of the first moment at risk |
| `days` | `margin_volts`, the day's lowest, and `first_risk_at` |

Margins are in volts. Where there's none, a table shows `-` and the CSV an empty cell. They have limits:
- The charge, the temperature and the readings are those of the trial as booked. The worst case draws no charge and causes no dip, so a rule that waits for a dip still depends on real coincidences.
- A watch that's off has no margin. So a trial that shuts down can show a better lowest margin than one that carries on, as `none` does beside `take-turns` above.
- A job that isn't open counts only while it really runs. That goes for one that's booked once, and for one that's still waiting after its booking has closed.

## Limits

- A watch starts at its ceiling at midnight, so a list of one day can miss a shutdown in month 1. At ceiling 72 with rule `none`, the runner's "long run" listed once first shuts down in month 11, and listed twice, in month 1.
- The summary's average runtime goes by the days lived, so months don't weigh the same. One with added days counts for more.
- A booking starts afresh each day, so a timer at `00:00` that repeats every 23 hours is due twice a day.
- The cell is a voltage behind a resistance, and loads are steady currents. Slow polarization, self-heating and a charger's taper aren't modeled.

NOTES.md has the smaller rules.

## What's proved

These hold for every run that finishes. They're about the simulation, and not about how the reports print it.

- **Timetables.** A job or an alarm comes due once for each time that a booking asks for it, in that millisecond, and is counted once.
- **Alarms.** If the watch is on when an alarm is due, it starts then, under any rule. None is missed on a day when the watch stays on.
- **Other jobs.** The number that came due equals those run, plus those waiting, plus those expired.
- **Rules.** While the watch is on, the oldest waiting job that hasn't expired starts, unless the rule postpones it or another background job is running. Off the charger, a rule postpones work exactly when the watch's readings, or its being busy, meet one of the rule's conditions. On the charger it never does.
- **Skipping.** A job that comes due is skipped exactly when it's a foreground job that uses a listed feature, and the watch's readings hold work back.
- **What a rule sees.** It gets only the sensors' readings, whether the watch is busy or charging, and a job's kind and features. The sensors are never given the cell's true charge or age.
- **Charge.** The cell's first charge plus what it was given equals what it gave, lost with capacity and still holds. On its cell, the watch draws the idle current plus each feature in use. The charger gives its whole current until the ceiling, and nothing past it.
- **Aging.** No month has more capacity, or less resistance, than the one before.
- **Shutdowns.** The watch never runs on its cell under the cutoff, and only shuts down if the cell can't carry its load then or a millisecond later. A shutdown is marked unexpected exactly when the charge, rounded down, is above `empty_percent`, and a trial's first is taken from the earliest day that has one.
- **Runtime.** A day's runtime is 24 hours, less the time that the watch is off, which lasts from a shutdown to the next charge.
- **Rounds.** A round has another after it exactly when it fell short and another fits. A trial records the right number of added days, and is marked for the warning exactly when it lists 16 to 30 days and a round fell short.
- **Margins.** No margin is better than the real voltage less the cutoff, and no unexpected shutdown comes before the trial's first moment at risk.

## What's only tested

No proof covers the following, and some of the proofs above take them as given.

- **Studies.** Tests check reading a study, reading a value off a curve, and giving each trial its wearer, ceiling and rule.
- **Activities.** Tests check how they turn into features, exposure and charging, that each day has its month's weather, and the cell's temperature.
- **Readings.** Tests check the percent that the gauge shows, and which readings the watch has in the millisecond that a job is due.
- **Jobs.** Tests check the order of jobs that are due together, that jobs keep their place in line past midnight and aren't expired early then, and how those run, waiting and expired are split among the days.
- **Aging.** Tests check that each month ages the cell, by how much, and that a trial only stops early when its curves run out.
- **Rounds.** Tests check that each day's time on the charger is passed on to its round.
- **Margins.** Tests check a margin's exact value, the exact first moment at risk, that margins warn of pulses that *could* meet, and that they change no other figure.
- **Reports.** Tests check what they print. That includes the notes, the lowest figures, which days go into the average and worst runtime, and which trial is the earliest.

Overflow, a timetable's order and staying within a curve are checked as the program runs.

Two slow models, which call none of the program's code, test the whole simulation. src/model.tests ticks through a few crowded minutes of a new cell. src/life_model.tests follows a whole trial to the millisecond, and every figure of every day is compared with it on 800 random studies, with and without margins. It needs a cell whose voltage never rises under a steady load, so other cells have tests of their own.

## Changing the program

Run `stet prove --thorough` and `stet test --thorough --scripts` before a change lands.

Each report has a module in src/, with its tests beside it: summary, monthly and daily. src/notes.stet decides which notes a trial gets, and src/notes.tests checks them in all three reports. src/main.tests tests the command line. The helpers that tests share are in src/samples.tests for single days, src/sample_studies.tests for whole studies, and src/tool.tests for running the command.
