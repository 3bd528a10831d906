// Tests of the reports with --margins.
import ./cell { MilliampHours, Ohms, Percent, VoltageCurve }
import ./device { Booking, JobType }
import ./routine { Activity, Habits }
import ./samples { clock, docked, once, outdoors, repeating, using }
import ./shedding { Rule }
import ./studies { csv_margins_header, days_of, example, months_of, near_miss, summary_of }
import ./study { Study }

// One month with nothing booked, on a cell that doesn't age or feel the cold.
fn bare_study(capacity_mah: MilliampHours, ohms: Ohms, volts: VoltageCurve) -> Study {
  var chosen = study.parse(near_miss).narrowed(none, none, "none")
  chosen.months = 1
  chosen.cell.capacity_mah = capacity_mah
  chosen.cell.resistance_ohms = ohms
  chosen.cell.volts_by_charge = volts
  chosen.cell.resistance_by_celsius = [(-20, 1), (50, 1)]
  chosen.aging.loss_by_days = [(0, 0), (3650, 0)]
  chosen.watch.jobs["message"].uses = ["motor"]
  chosen.watch.timers = []
  chosen.wearers["pat"].days["work"] = Habits {}
  chosen
}

const rivals_summary = """
  Wearer pat, over 1 month
                 first unexpected  first    lowest  average    worst  capacity  jobs     jobs     jobs  alarms
  ceiling  rule  shutdown          at risk  margin  runtime  runtime    at end   run  waiting  expired  missed
     100%  none  none              none      0.000    24:00    24:00    100.0%    59        0        0       0

  Wearer sam, over 1 month
                 first unexpected  first    lowest  average    worst  capacity  jobs     jobs     jobs  alarms
  ceiling  rule  shutdown          at risk  margin  runtime  runtime    at end   run  waiting  expired  missed
     100%  none  none              month 1  -0.060    24:00    24:00    100.0%    59        0        0       0

  Earliest at risk, with ceiling 100% and rule none:
    Month 1, sample day 1 (work), at 14:01:00.
    The cell was 76.2% full, at 20.0 °C.
    240 mA for motor + screen + wifi would pull it from 3.600 V to 2.940 V.
    The gauge last showed 100%.

  """

test "the first of the background jobs that add the most counts, and a margin of zero is safe" {
  var chosen = bare_study(300, 2.5, [(0, 3.6), (100, 3.6)])
  chosen.cell.resistance_by_celsius = [(0, 1.3), (30, 1), (50, 1)]
  chosen.watch.features_ma["wifi"] = 120
  chosen.watch.features_ma["flash"] = 40
  sync = chosen.watch.jobs["sync"]
  chosen.watch.jobs = Map.of_pairs([
    ("message", JobType { kind: :foreground, uses: ["motor", "screen"], ms: 400 }),
    ("preview", JobType { ..sync, uses: ["motor", "screen", "flash"] }),
    ("upload", JobType { ..sync, uses: ["wifi"] }),
    ("sync", sync),
  ])

  chosen.watch.timers = [
    repeating("sync", "09:05", every_s: 3600),
    repeating("upload", "09:10", every_s: 3600),
    repeating("preview", "09:15", every_s: 3600),
    repeating("message", "10:20", every_s: 3600),
  ]

  var sam = chosen.wearers["pat"]
  sam.outdoor_celsius = List.filled_by(12, _ => 20)
  sam.days["work"].activities = [outdoors("14:00", "14:30")]
  chosen.wearers["sam"] = sam
  expect summary_of(chosen, with_margins: true) == rivals_summary
}

const run_down_summary = """
  Wearer pat, over 3 months
                 first unexpected  first            lowest  average    worst  capacity   jobs     jobs     jobs  alarms
  ceiling  rule  shutdown          at risk          margin  runtime  runtime    at end    run  waiting  expired  missed
     100%  none  month 2, at 24%   month 2          -0.182    22:59    15:10    100.0%  2,856        0      120       0
       5%  none  none by month 2   none by month 2       -     0:25     0:20    100.0%      4        1       91       0

  Earliest, with ceiling 100% and rule none:
    Month 2, sample day 24 (work), at 13:10:00.
    The cell was 24.9% full, at 30.0 °C.
    125 mA for radio pulled it from 3.249 V to 2.999 V.
    The gauge last showed 24%.

  Earliest at risk, with ceiling 100% and rule none:
    Month 2, sample day 10 (work), at 18:11:26.401.
    The cell was 42.9% full, at 30.0 °C.
    215 mA for radio + motor would pull it from 3.429 V to 2.999 V.
    The gauge last showed 43%.
  With ceiling 100% and rule none, the aging curves run out after month 2, so the trial stops there.
  With ceiling 5% and rule none, the aging curves run out after month 2, so the trial stops there.
  With ceiling 100% and rule none, the routine charges less than it uses, which adds 60 days.

  """

test "an added day can be at risk, and a cell that's never above empty has no margin" {
  var chosen = bare_study(3000, 2, [(0, 3), (100, 4)])
  chosen.months = 3
  chosen.ceilings_percent = [100, 5]
  chosen.aging.loss_by_days = [(0, 0), (40, 0)]
  chosen.watch.timers = [
    repeating("sync", "00:10", every_s: 3600),
    repeating("message", "00:20", every_s: 3600),
  ]
  chosen.wearers["pat"].every_day.activities[0].until = clock("20:16")
  expect summary_of(chosen, with_margins: true) == run_down_summary

  // Month 2 is at risk from its tenth day to its last.
  (ceiling, cells): (Percent, Str) = each((100, "-0.182 22"), (5, "- 0"))
  months = months_of(chosen.narrowed(none, ceiling, none), with_margins: true)
  expect months.lines()[4].words().list()[7..9].join(" ") == cells
}

const late_sync_summary = """
  Wearer runner, over 38 months
                       first unexpected  first     lowest  average    worst  capacity    jobs     jobs     jobs  alarms
  ceiling  rule        shutdown          at risk   margin  runtime  runtime    at end     run  waiting  expired  missed
     100%  none        month 37, at 28%  month 13  -0.582    23:59    22:30     81.9%  74,486        0       32       0
     100%  take-turns  month 37, at 28%  month 13  -0.582    23:59    22:30     81.9%  74,486        0       32       0
     100%  under-35    none              month 24  -0.136    24:00    24:00     81.9%  74,402        0      116       0

  Earliest, with ceiling 100% and rule none:
    Month 37, sample day 6 (long run), at 08:00:01.
    The cell was 28.4% full, at 3.2 °C.
    163 mA for radio + gps + heart pulled it from 3.749 V to 2.969 V.
    The gauge last showed 10%.

  Earliest at risk, with ceiling 100% and rule none:
    Month 13, sample day 6 (long run), at 07:48:50.171.
    The cell was 38.8% full, at 3.2 °C.
    278 mA for radio + motor + screen + gps + heart would pull it from 3.785 V to 2.999 V.
    The gauge last showed 30%.

  """

test "a sync that's a second later moves the first shutdown, but not the first month at risk" {
  var chosen = study.parse(example).narrowed("runner", 100, none)
  chosen.months = 38
  chosen.rules.retain((name, _) => name != "after-dip")
  as_booked = chosen.narrowed(none, none, "none").run(with_margins: true)
  life = as_booked[0].trials[0].life
  expect (life.first_unexpected()?.month, life.first_risk()?.month) == (24, 13)

  chosen.watch.timers[0].at = clock("00:00:01")
  expect summary_of(chosen, with_margins: true) == late_sync_summary
}

const open_days = """
  {csv_margins_header}
  pat,100,none,1,1,after late,300.000,1.000,86400.000,66.615,3.225,0,0,,4,4,0,0,0,0,0,-0.045,01:30:00
  pat,100,none,1,2,end to end,300.000,1.000,86400.000,63.231,3.225,0,0,,8,8,0,0,0,0,0,0.225,
  pat,100,none,1,3,overlap,300.000,1.000,86400.000,63.231,3.225,0,0,,8,8,0,0,0,0,0,-0.045,12:00:00
  pat,100,none,1,4,once each,300.000,1.000,86400.000,63.277,3.225,0,0,,1,1,0,0,1,1,0,0.225,
  pat,100,none,1,5,alarm,300.000,1.000,86400.000,63.277,3.225,0,0,,1,1,0,0,1,1,0,-0.045,06:20:00
  pat,100,none,1,6,docked,300.000,1.000,86400.000,96.666,,0,0,,32,32,0,0,0,0,0,,
  pat,100,none,1,7,late,300.000,1.000,86400.000,66.666,3.315,0,0,,1,1,0,0,0,0,0,0.315,

  """

test "a job counts while it's open or running, to the millisecond and past midnight" {
  var chosen = bare_study(300, 3, [(0, 3.6), (100, 3.6)])
  chosen.watch.jobs["wake"] = JobType { kind: :alarm, uses: ["motor"], ms: 4000 }
  afternoon_sync = repeating("sync", "12:00", "16:00", every_s: 3600)
  bookings: List<(Text, List<Booking>)> = [
    ("after late", [repeating("sync", "01:30", "03:00", every_s: 3600)]),
    ("end to end", [repeating("message", "08:00", "12:00", every_s: 3600), afternoon_sync]),
    ("overlap", [repeating("message", "08:10", "12:00:00.001", every_s: 3600), afternoon_sync]),
    ("once each", [once("wake", "06:00"), once("sync", "06:00:04")]),
    ("alarm", [once("wake", "06:20"), repeating("sync", "06:00", "07:00", every_s: 3600)]),
    (
      "docked",
      [repeating("message", "08:00", every_s: 3600), repeating("sync", "08:30", every_s: 3600)],
    ),
    ("late", [repeating("message", "23:00", "02:00", every_s: 3600)]),
  ]

  edit pat = chosen.wearers["pat"]
  pat.days = Map.of(bookings, ((name, jobs)) => (name, Habits { jobs }))
  pat.days["docked"].activities = [docked("00:00")]
  pat.sample_days = pat.days.keys()
  expect days_of(chosen, with_margins: true) == open_days
}

const held_days = """
  {csv_margins_header}
  pat,100,none,1,1,work,100.000,1.000,75544.800,0.000,3.090,0,1,19:59:04.800,2,2,0,0,0,0,0,-0.280,13:23:04.801
  pat,100,under-50,1,1,work,100.000,1.000,75544.800,0.000,3.090,0,1,19:59:04.800,2,2,0,0,0,0,0,-0.040,18:11:04.801

  """

test "a rule that holds work back puts off the first moment at risk" {
  var chosen = bare_study(100, 2, [(0, 3.1), (100, 4.1)])
  chosen.rules["under-50"] = Rule { below_percent: 50 }
  chosen.watch.timers = [repeating("sync", "00:10"), repeating("message", "00:20")]

  chosen.wearers["pat"].every_day.activities = [docked("23:00")]
  expect days_of(chosen, with_margins: true) == held_days
}

const late_backup_summary = """
  Wearer runner, over 30 months
                 first unexpected  first     lowest  average    worst  capacity    jobs     jobs     jobs  alarms
  ceiling  rule  shutdown          at risk   margin  runtime  runtime    at end     run  waiting  expired  missed
     100%  hold  none              month 25  -0.038    24:00    24:00     84.0%  58,204        0      626       0

  Earliest at risk, with ceiling 100% and rule hold:
    Month 25, sample day 2 (run), at 06:45:00.
    The cell was 46.1% full, at 6.9 °C.
    278 mA for radio + motor + screen + gps + heart would pull it from 3.823 V to 2.987 V.
    The gauge last showed 34%.

  """

test "a backup that's held back is a risk, since two minutes earlier it shuts the watch down" {
  var chosen = study.parse(example).narrowed("runner", 100, none)
  chosen.months = 30
  chosen.rules = Map.of_pairs([("hold", Rule { below_percent: 35, below_celsius: 15 })])
  chosen.watch.jobs["backup"].ms = 600_000
  chosen.watch.timers[1].at = clock("06:36")
  expect chosen.run()[0].trials[0].life.first_unexpected()?.month == 25

  chosen.watch.timers[1].at = clock("06:38")
  expect summary_of(chosen, with_margins: true) == late_backup_summary
}

// One month of these days, on a cell of 3 ohms that has 6 in the cold.
fn cold_study(rule_name: Text, rule: Rule, days: [(Text, List<Activity>)]) -> Study {
  var chosen = study.parse(near_miss)
  chosen.months = 1
  chosen.rules = Map.of_pairs([(rule_name, rule)])
  chosen.cell.resistance_ohms = 3
  edit pat = chosen.wearers["pat"]
  pat.days = Map.of(days, ((name, activities)) => (name, Habits { activities }))
  pat.sample_days = pat.days.keys()
  chosen
}

const backup_days = """
  {csv_margins_header}
  pat,100,cold,1,1,just inside,300.000,1.000,86400.000,59.830,3.583,0,0,,1,1,0,0,0,0,0,-0.042,07:10:59
  pat,100,cold,1,2,just outside,300.000,1.000,86400.000,56.502,3.563,0,0,,1,1,0,0,0,0,0,0.118,
  pat,100,cold,1,3,charger breaks it,300.000,1.000,86400.000,56.824,3.563,0,0,,1,1,0,0,0,0,0,-0.064,07:30:15
  pat,100,cold,1,4,warmth breaks it,300.000,1.000,86400.000,56.416,3.563,0,0,,1,1,0,0,0,0,0,-0.066,07:31:30
  pat,100,cold,1,5,late walk,300.000,1.000,86400.000,56.666,3.563,0,0,,1,1,0,0,0,0,0,0.231,
  pat,100,cold,1,6,midnight does not,300.000,1.000,86400.000,63.166,3.763,0,0,,1,0,0,1,0,0,0,0.403,

  """

test "an open background job counts until one unbroken hold has lasted as long as it does" {
  walk = outdoors("07:00", "08:00")
  top_up = docked("07:20:10", "07:20:20")
  var chosen = cold_study("cold", Rule { below_celsius: 10 }, [
    ("just inside", [walk, using("gps", "07:10:59", "07:12")]),
    ("just outside", [walk, using("gps", "07:11:01", "07:12")]),
    ("charger breaks it", [walk, top_up, using("gps", "07:30:15", "07:31")]),
    (
      "warmth breaks it",
      [outdoors("07:00", "07:20"), outdoors("07:21", "08:00"), using("gps", "07:31:30", "07:33")],
    ),
    ("late walk", [outdoors("23:40", "00:30")]),
    ("midnight does not", [using("gps", "00:02", "00:03")]),
  ])

  chosen.watch.jobs["backup"] = JobType {
    kind: :background,
    uses: ["radio"],
    ms: 600_000,
    expires_after_s: 60,
  }

  chosen.watch.timers = [repeating("backup", "00:00")]
  expect days_of(chosen, with_margins: true) == backup_days
}

const ring_days = """
  {csv_margins_header}
  pat,100,quiet,1,1,just inside,300.000,1.000,86400.000,66.404,3.558,0,0,,2,2,0,0,0,0,0,0.029,
  pat,100,quiet,1,2,just outside,300.000,1.000,86400.000,63.076,3.538,0,0,,2,2,0,0,0,0,0,0.189,

  """

test "an open job that would be skipped counts until the hold has lasted as long as it does" {
  var chosen = cold_study("quiet", Rule { below_celsius: 10, skips: ["motor"] }, [
    ("just inside", [outdoors("07:00", "07:30"), using("gps", "07:01:04", "07:02")]),
    ("just outside", [outdoors("07:00", "07:30"), using("gps", "07:01:06", "07:02")]),
  ])

  chosen.watch.jobs["ring"] = JobType { kind: :foreground, uses: ["motor", "screen"], ms: 5000 }
  chosen.watch.timers = [repeating("ring", "06:00", "09:00", every_s: 7200)]
  expect days_of(chosen, with_margins: true) == ring_days
}
