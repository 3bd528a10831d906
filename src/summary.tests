// Tests of the summary. Its notes are tested with the other reports', in notes.tests.
import server/scenarios { CommandResult, run_command }
import ./device { JobType }
import ./sample_studies {
  bare_study, example, hurried_runner, mixed, near_miss, run_down_study, summary_of, walk,
}
import ./samples { clock, outdoors, repeating }
import ./shedding { Rule }
import ./tool { with_tool }

// In the cold of month 2, 1% is lost and the resistance is 3.3 ohms. From 60%, 7 mAh leaves 52.9%.
// The watch is then off from 07:00 until it goes on the charger at 20:00.
const walk_summary = """
  Wearer ann, over 3 months
                  first unexpected  average    worst  capacity  jobs     jobs     jobs  alarms
  ceiling  rule   shutdown          runtime  runtime    at end   run  waiting  expired  missed
     100%  none   none                24:00    24:00     98.0%     3        0        0       0
     100%  turns  none                24:00    24:00     98.0%     3        0        0       0
      60%  none   month 2, at 52%     19:40    11:00     98.0%     2        0        1       1
      60%  turns  none                24:00    24:00     98.0%     3        0        0       0

  Earliest, with ceiling 60% and rule none:
    Month 2, sample day 1 (walk), at 07:00:00.
    The cell was 52.9% full, at 0.0 °C.
    201 mA for radio + motor pulled it from 3.529 V to 2.865 V.
    The gauge last showed 52%.

  """

test "the summary compares ceilings and rules" with scenarios {
  with_tool(() => {
    expect run_command("walk") == CommandResult { stdout: walk_summary }
    expect run_command("-", input: walk) == CommandResult { stdout: walk_summary }
  })
}

// The hike draws 20 mA from noon. New, the cell has 72 mAh left above its cutoff, which lasts until
// 15:36. In month 2 it has 62.4 mAh, which lasts until 15:07:12. That month is cold, so the alarm
// shuts the watch down at 07:00, and again at 08:00 after a charge that began at 07:10.
const mixed_summary = """
  Wearer bo, over 2 months
                 first unexpected  average    worst  capacity  jobs     jobs     jobs  alarms
  ceiling  rule  shutdown          runtime  runtime    at end   run  waiting  expired  missed
      80%  low   month 2, at 57%     15:38     7:50     90.0%    66        4       26       5

  Earliest, with ceiling 80% and rule low:
    Month 2, sample day 1 (outdoors), at 07:00:00.
    The cell was 57.7% full, at 0.0 °C.
    151 mA for motor pulled it from 3.577 V to 2.671 V.
    The gauge last showed 51%.

  """

test "the summary puts each figure in its own place" with scenarios {
  with_tool(() => {
    expect run_command("-", input: mixed) == CommandResult { stdout: mixed_summary }
  })
}

const runner_summary = """
  Wearer runner, over 12 months
                 first unexpected  average    worst  capacity    jobs     jobs     jobs  alarms
  ceiling  rule  shutdown          runtime  runtime    at end     run  waiting  expired  missed
     100%  none  month 1, at 8%      21:43    21:15     94.8%  10,374        0    1,270       0

  Earliest, with ceiling 100% and rule none:
    Month 1, sample day 6 (run), at 07:15:00.
    The cell was 8.8% full, at 3.3 °C.
    253 mA for radio + motor + gps + heart pulled it from 3.626 V to 2.887 V.
    The gauge last showed 8%.
  With ceiling 100% and rule none, the routine charges less than it uses, which adds 29 days.

  """

test "the summary counts the added days, and says how many the whole trial had" {
  expect summary_of(hurried_runner(1)) == runner_summary
}

const near_miss_summary = """
  Wearer pat, over 8 months
                       first unexpected  first    lowest  average    worst  capacity  jobs     jobs     jobs  alarms
  ceiling  rule        shutdown          at risk  margin  runtime  runtime    at end   run  waiting  expired  missed
     100%  none        month 5, at 80%   month 3  -1.554    17:35    11:10     86.0%   684        0      276       0
     100%  take-turns  month 5, at 80%   month 3  -1.554    17:35    11:10     86.0%   684        0      276       0
     100%  warm-only   month 5, at 80%   month 3  -1.542    17:35    11:10     86.0%   684        0      276       0

  Earliest, with ceiling 100% and rule none:
    Month 5, sample day 1 (work), at 07:10:00.
    The cell was 80.7% full, at 0.0 °C.
    150 mA for motor + screen + gps pulled it from 3.884 V to 2.984 V.
    The gauge last showed 57%.

  Earliest at risk, with ceiling 100% and rule none:
    Month 3, sample day 1 (work), at 07:01:00.
    The cell was 83.3% full, at 0.0 °C.
    270 mA for radio + motor + screen + gps would pull it from 3.900 V to 2.820 V.
    The gauge last showed 71%.

  """

test "--margins adds two columns and a story to the summary" with scenarios {
  with_tool(() => {
    expect run_command("- --margins", input: near_miss)
      == CommandResult { stdout: near_miss_summary }
  })
}

const run_down_summary = """
  Wearer pat, over 3 months
                 first unexpected  first            lowest  average    worst  capacity   jobs     jobs     jobs  alarms
  ceiling  rule  shutdown          at risk          margin  runtime  runtime    at end    run  waiting  expired  missed
     100%  none  month 2, at 24%   month 2          -0.182    22:59    15:10    100.0%  2,856        0      120       0
       5%  none  none by month 2   none by month 2       -     0:25     0:20    100.0%      4        1       91       0

  Earliest, with ceiling 100% and rule none:
    Month 2, sample day 24 (work), at 13:10:00.
    The cell was 24.9% full, at 30.0 °C.
    125 mA for radio pulled it from 3.249 V to 2.999 V.
    The gauge last showed 24%.

  Earliest at risk, with ceiling 100% and rule none:
    Month 2, sample day 10 (work), at 18:11:26.401.
    The cell was 42.9% full, at 30.0 °C.
    215 mA for radio + motor would pull it from 3.429 V to 2.999 V.
    The gauge last showed 43%.
  With ceiling 100% and rule none, the aging curves run out after month 2, so the trial stops there.
  With ceiling 5% and rule none, the aging curves run out after month 2, so the trial stops there.
  With ceiling 100% and rule none, the routine charges less than it uses, which adds 60 days.

  """

test "an added day can be at risk, and a cell that's never above empty has no margin" {
  expect summary_of(run_down_study(), with_margins: true) == run_down_summary
}

const rivals_summary = """
  Wearer pat, over 1 month
                 first unexpected  first    lowest  average    worst  capacity  jobs     jobs     jobs  alarms
  ceiling  rule  shutdown          at risk  margin  runtime  runtime    at end   run  waiting  expired  missed
     100%  none  none              none      0.000    24:00    24:00    100.0%    59        0        0       0

  Wearer sam, over 1 month
                 first unexpected  first    lowest  average    worst  capacity  jobs     jobs     jobs  alarms
  ceiling  rule  shutdown          at risk  margin  runtime  runtime    at end   run  waiting  expired  missed
     100%  none  none              month 1  -0.060    24:00    24:00    100.0%    59        0        0       0

  Earliest at risk, with ceiling 100% and rule none:
    Month 1, sample day 1 (work), at 14:01:00.
    The cell was 76.2% full, at 20.0 °C.
    240 mA for motor + screen + wifi would pull it from 3.600 V to 2.940 V.
    The gauge last showed 100%.

  """

test "the first of the background jobs that add the most counts, and a margin of zero is safe" {
  var chosen = bare_study(300, 2.5, [(0, 3.6), (100, 3.6)])
  chosen.cell.resistance_by_celsius = [(0, 1.3), (30, 1), (50, 1)]
  chosen.watch.features_ma["wifi"] = 120
  chosen.watch.features_ma["flash"] = 40
  sync = chosen.watch.jobs["sync"]
  chosen.watch.jobs = Map.of_pairs([
    ("message", JobType { kind: :foreground, uses: ["motor", "screen"], ms: 400 }),
    ("preview", JobType { ..sync, uses: ["motor", "screen", "flash"] }),
    ("upload", JobType { ..sync, uses: ["wifi"] }),
    ("sync", sync),
  ])

  chosen.watch.timers = [
    repeating("sync", "09:05", every_s: 3600),
    repeating("upload", "09:10", every_s: 3600),
    repeating("preview", "09:15", every_s: 3600),
    repeating("message", "10:20", every_s: 3600),
  ]

  var sam = chosen.wearers["pat"]
  sam.outdoor_celsius = List.filled_by(12, _ => 20)
  sam.days["work"].activities = [outdoors("14:00", "14:30")]
  chosen.wearers["sam"] = sam
  expect summary_of(chosen, with_margins: true) == rivals_summary
}

const late_sync_summary = """
  Wearer runner, over 38 months
                       first unexpected  first     lowest  average    worst  capacity    jobs     jobs     jobs  alarms
  ceiling  rule        shutdown          at risk   margin  runtime  runtime    at end     run  waiting  expired  missed
     100%  none        month 37, at 28%  month 13  -0.582    23:59    22:30     81.9%  74,486        0       32       0
     100%  take-turns  month 37, at 28%  month 13  -0.582    23:59    22:30     81.9%  74,486        0       32       0
     100%  under-35    none              month 24  -0.136    24:00    24:00     81.9%  74,402        0      116       0

  Earliest, with ceiling 100% and rule none:
    Month 37, sample day 6 (long run), at 08:00:01.
    The cell was 28.4% full, at 3.2 °C.
    163 mA for radio + gps + heart pulled it from 3.749 V to 2.969 V.
    The gauge last showed 10%.

  Earliest at risk, with ceiling 100% and rule none:
    Month 13, sample day 6 (long run), at 07:48:50.171.
    The cell was 38.8% full, at 3.2 °C.
    278 mA for radio + motor + screen + gps + heart would pull it from 3.785 V to 2.999 V.
    The gauge last showed 30%.

  """

test "a sync that's a second later moves the first shutdown, but not the first month at risk" {
  var chosen = study.parse(example).narrowed("runner", 100, none)
  chosen.months = 38
  chosen.rules.retain((name, _) => name != "after-dip")
  as_booked = chosen.narrowed(none, none, "none").run(with_margins: true)
  life = as_booked.wearers[0].trials[0].life
  expect (life.first_unexpected()?.month, life.first_risk()?.month) == (24, 13)

  chosen.watch.timers[0].at = clock("00:00:01")
  expect summary_of(chosen, with_margins: true) == late_sync_summary
}

const late_backup_summary = """
  Wearer runner, over 30 months
                 first unexpected  first     lowest  average    worst  capacity    jobs     jobs     jobs  alarms
  ceiling  rule  shutdown          at risk   margin  runtime  runtime    at end     run  waiting  expired  missed
     100%  hold  none              month 25  -0.038    24:00    24:00     84.0%  58,204        0      626       0

  Earliest at risk, with ceiling 100% and rule hold:
    Month 25, sample day 2 (run), at 06:45:00.
    The cell was 46.1% full, at 6.9 °C.
    278 mA for radio + motor + screen + gps + heart would pull it from 3.823 V to 2.987 V.
    The gauge last showed 34%.

  """

test "a backup that's held back is a risk, since two minutes earlier it shuts the watch down" {
  var chosen = study.parse(example).narrowed("runner", 100, none)
  chosen.months = 30
  chosen.rules = Map.of_pairs([("hold", Rule { below_percent: 35, below_celsius: 15 })])
  chosen.watch.jobs["backup"].ms = 600_000
  chosen.watch.timers[1].at = clock("06:36")
  expect chosen.run().wearers[0].trials[0].life.first_unexpected()?.month == 25

  chosen.watch.timers[1].at = clock("06:38")
  expect summary_of(chosen, with_margins: true) == late_backup_summary
}

fn four_rules_summary(with_margins: Bool) -> Text {
  var chosen = study.parse(near_miss)
  chosen.rules = Map.of_pairs([
    ("cold", Rule { below_celsius: 10 }),
    ("cold-quiet", Rule { below_celsius: 10, skips: ["motor"] }),
    ("cold-empty", Rule { below_celsius: 10, skips: [] }),
    ("busy-quiet", Rule { while_busy: true, skips: ["motor"] }),
  ])

  summary_of(chosen, with_margins)
}

const quiet_summary = """
  Wearer pat, over 8 months
                       first unexpected  average    worst  capacity  jobs     jobs     jobs  alarms
  ceiling  rule        shutdown          runtime  runtime    at end   run  waiting  expired  missed
     100%  cold        month 5, at 80%     17:35    11:10     86.0%   684        0      276       0
     100%  cold-quiet  none                24:00    24:00     86.0%   944        0       16       0
     100%  cold-empty  month 5, at 80%     17:35    11:10     86.0%   684        0      276       0
     100%  busy-quiet  month 5, at 80%     17:35    11:10     86.0%   684        0      276       0

  Earliest, with ceiling 100% and rule cold:
    Month 5, sample day 1 (work), at 07:10:00.
    The cell was 80.7% full, at 0.0 °C.
    150 mA for motor + screen + gps pulled it from 3.884 V to 2.984 V.
    The gauge last showed 57%.

  """

test "skipping the motor in the cold saves the watch, and an empty list or while_busy doesn't" {
  expect four_rules_summary(with_margins: false) == quiet_summary
}

const quiet_margins = """
  Wearer pat, over 8 months
                       first unexpected  first    lowest  average    worst  capacity  jobs     jobs     jobs  alarms
  ceiling  rule        shutdown          at risk  margin  runtime  runtime    at end   run  waiting  expired  missed
     100%  cold        month 5, at 80%   month 3  -1.542    17:35    11:10     86.0%   684        0      276       0
     100%  cold-quiet  none              month 3  -1.542    24:00    24:00     86.0%   944        0       16       0
     100%  cold-empty  month 5, at 80%   month 3  -1.542    17:35    11:10     86.0%   684        0      276       0
     100%  busy-quiet  month 5, at 80%   month 3  -1.554    17:35    11:10     86.0%   684        0      276       0

  Earliest, with ceiling 100% and rule cold:
    Month 5, sample day 1 (work), at 07:10:00.
    The cell was 80.7% full, at 0.0 °C.
    150 mA for motor + screen + gps pulled it from 3.884 V to 2.984 V.
    The gauge last showed 57%.

  Earliest at risk, with ceiling 100% and rule cold:
    Month 3, sample day 1 (work), at 07:01:00.
    The cell was 83.3% full, at 0.0 °C.
    270 mA for radio + motor + screen + gps would pull it from 3.900 V to 2.820 V.
    The gauge last showed 71%.

  """

test "a watch that skips the motor is still at risk as its thermometer first shows the cold" {
  expect four_rules_summary(with_margins: true) == quiet_margins
}
