// Tests of margins: first of single days in round numbers, and then of whole studies, whose days
// they read as CSV.
import ./cell { Cell, Percent }
import ./device { Booking, Design, JobType }
import ./jobs { Kind }
import ./life
import ./routine { Activity, Habits, day_ms }
import ./sample_studies { bare_study, csv_margins_header, days_of, near_miss }
import ./samples {
  docked, hardware_of, hour, once, one_day, outdoors, plain_cell, plain_design, repeating, time_at,
  using, wearer_with,
}
import ./shedding { Rule }
import ./study { Study }
import ./watch { DayLog, Policy }

// The log of one day, with its margins. Each percent is 10 mV, and each milliamp costs 1 mV.
fn log_of(
  jobs: List<Booking>,
  ceiling: Percent,
  rule: Rule = Rule {},
  design: Design = plain_design(),
  activities: List<Activity> = [],
  cell: Cell = plain_cell(),
) -> DayLog {
  one_day(Habits { activities, jobs }, ceiling, rule, design, cell, with_margins: true).1
}

test "pulses that could meet are a risk, though they never do" {
  log = log_of([repeating("sync", "00:00", "02:00"), once("wake", "01:00")], 20)
  risk = log.first_risk else panic("it is at risk")
  expect (risk.at, risk.features, risk.loaded_millivolts) == (hour, ["radio", "motor"], 2988)
  expect log.lowest_margin == -12
  expect not log.shutdowns.any(shutdown => shutdown.is_unexpected)
}

test "a booking doesn't meet a pulse that ends as it opens, or starts as it closes" {
  (at, first_risk): (Str, Int?) = each(
    ("00:59:59.500", none),
    ("00:59:59.501", hour),
    ("01:59:59.999", 2 * hour - 1),
    ("02:00", none),
  )
  expect log_of([repeating("sync", "01:00", "02:00"), once("wake", at)], 20).first_risk?.at
    == first_risk
}

// The two jobs take as much as two minutes of idling, so 21.1% is down to 20.1% at 00:58.
test "a margin of zero is safe, and a booking can close between two steps" {
  (until, lowest, first_risk): (Str, Int, Int?) =
    each(("00:58:00.001", 0, none), ("00:58:00.002", -1, 58 * 60_000 + 1))

  log = log_of([repeating("sync", "00:00", "02:00"), repeating("buzz", "00:10", until)], 21.1)
  expect (log.lowest_margin, log.first_risk?.at) == (lowest, first_risk)
}

test "every condition but while_busy leaves out a background job that isn't running" {
  rule = each(
    Rule { while_busy: true },
    Rule { below_percent: 50 },
    Rule { below_celsius: 40 },
    Rule { after_dip_below_volts: 3.15 },
  )
  log = log_of([repeating("sync", "00:00", "02:00"), once("wake", "01:00")], 20, rule)
  expect (log.first_risk is not none) == rule.while_busy
}

test "a background job that has begun counts, though its own dip now holds work back" {
  jobs = [once("sync", "00:00"), repeating("buzz", "00:00:00.500", "01:00")]
  expect log_of(jobs, 50, Rule { after_dip_below_volts: 3.45 }, activities: [
    docked("01:00"),
  ]).lowest_margin == 298
}

test "skips leaves out an open foreground job that uses a listed feature, and never an alarm" {
  (job, skipped, is_at_risk): (Str, Text, Bool) =
    each(("buzz", "motor", false), ("buzz", "gps", true), ("wake", "motor", true))

  // The job is due at 20%, and the radio is on at 19%, which is too little for both at once.
  call = using("radio", "01:00", "01:00:01")
  rule = Rule { below_percent: 50, skips: [skipped] }
  log = log_of([repeating(job, "00:00", "02:00")], 20, rule, activities: [call, docked("02:00")])
  expect (log.first_risk is not none) == is_at_risk
}

test "a dip only leaves a job out once the rule has been asked again" {
  // The rule sees the call's dip as the minute turns, at 3.489 V. Until 200 ms later, the motor
  // could add its 100 mA. Had it counted to the end of the call, the margin would be 8 mV less.
  call = using("radio", "00:59:59", "01:00:30")
  rule = Rule { after_dip_below_volts: 3.39, skips: ["motor"] }
  log = log_of([repeating("buzz", "00:00", "02:00")], 50, rule, activities: [call, docked("02:00")])
  expect log.lowest_margin == 288
}

// The hold begins at 01:00, at 39% and 3 ohms. That's enough for the radio or the motor, not both.
test "a held job counts for exactly its length, even if its booking opened during the hold" {
  (at, first_risk): (Str, Int?) = each(("01:00:00.999", hour + 999), ("01:00:01", none))
  jobs = [repeating("sync", each("00:00", "01:00:00.500"), "01:10"), once("wake", at)]
  activities = [outdoors("00:59", "01:30"), docked("01:30")]
  log = log_of(jobs, 40, Rule { below_celsius: 10 }, activities: activities)
  expect log.first_risk?.at == first_risk
}

test "a hold goes on when the gauge takes over from the thermometer" {
  // The gauge first shows 18% at 01:00. The thermometer shows the warmth a minute after the door.
  (indoors_at, first_risk): (Str, Int?) = each(("00:59", none), ("00:58", hour + 500))
  jobs = [repeating("sync", "00:30", "02:00"), once("wake", "01:00:00.500")]
  activities = [outdoors("00:10", indoors_at), docked("02:00")]
  rule = Rule { below_celsius: 10, below_percent: 19 }
  log = log_of(jobs, 19.99, rule, Design { ..plain_design(), cutoff_volts: 2.99 }, activities)
  expect log.first_risk?.at == first_risk
}

test "a hold goes on into a new month" {
  top_up = docked("01:00", "02:00")
  wearer =
    wearer_with([Habits { jobs: [repeating("sync", "00:00", "00:00")], activities: [top_up] }])
  policy = Policy { ceiling: 100, rule: Rule { below_celsius: 40 } }
  days = wearer.plan(plain_design(), "test")
  lived = life.live(hardware_of(plain_design()), policy, wearer, days, 2, with_margins: true)

  // The radio counts just after the top-up, and not at midnight, when the cell is 22% lower.
  log = lived.months[1].days[0].log
  expect log.lowest_margin == log.lowest_millivolts.map(millivolts => millivolts - 3000)
}

// The watch is cold from 01:00. A job and a burst of GPS are tried at every tick around then. The
// cell's voltage doesn't depend on its charge, so moving the job changes nothing else.
test "wherever an open job is really due, the voltage is no lower than the margin warned" {
  (kind, tick_ms) = (each(Kind.all), each(1, 200_000))
  (ms, due, burst) = (each(1..4) * tick_ms, each(-3..4) * tick_ms, each(-3..4) * tick_ms)
  var design = plain_design()
  expires_after_s: device.Seconds? = if kind is :background { 3600 } else { none }
  design.jobs["ping"] = JobType { kind, uses: ["radio"], ms, expires_after_s }
  activities = [
    outdoors("00:59", "01:30"),
    Activity { at: time_at(hour + burst), until: time_at(hour + burst + tick_ms), uses: ["gps"] },
  ]

  cell = Cell { ..plain_cell(), capacity_mah: 100_000, volts_by_charge: [(0, 4), (100, 4)] }
  rule = Rule { below_celsius: 10, skips: ["radio"] }
  warned = log_of([repeating("ping", "00:00", "00:00")], 90, rule, design, activities, cell)
  moved =
    log_of([Booking { job: "ping", at: time_at(hour + due) }], 90, rule, design, activities, cell)
  expect warned.lowest_margin is some(margin)
    and moved.lowest_millivolts is some(millivolts)
    and margin <= millivolts - 3000
}

test "running down to the cutoff is a risk, though the margin is still zero" {
  log = log_of([], 30, design: Design { ..plain_design(), cutoff_volts: 3.199 })
  expect log.lowest_margin == 0
  shutdown = log.shutdowns[0]
  expect log.first_risk == shutdown.snapshot
  expect shutdown.is_unexpected and shutdown.snapshot.at == 10 * hour
}

test "margins stop at empty_percent, so running flat is no risk" {
  log = log_of([], 10)
  expect (log.lowest_margin, log.first_risk, log.shutdowns.size) == (49, none, 1)
  expect log_of([], 5.001).lowest_margin == 49
  expect log_of([], 5).lowest_margin is none
}

test "there's no margin on the charger" {
  expect log_of([once("wake", "01:00")], 50, activities: [docked("00:00")]).lowest_margin is none
}

test "the midnight that ends a day can be its first moment at risk" {
  // The day takes 24% and 200 ms of the motor, which leaves a crumb under 20.1%.
  var design = plain_design()
  design.features_ma["motor"] = 18.001
  design.cutoff_volts = 3.181
  expect log_of([repeating("buzz", "23:00", "01:00")], 44.101, design: design).first_risk?.at
    == day_ms
}

const open_days = """
  {csv_margins_header}
  pat,100,none,1,1,after late,300.000,1.000,86400.000,66.615,3.225,0,0,,4,4,0,0,0,0,0,-0.045,01:30:00
  pat,100,none,1,2,end to end,300.000,1.000,86400.000,63.231,3.225,0,0,,8,8,0,0,0,0,0,0.225,
  pat,100,none,1,3,overlap,300.000,1.000,86400.000,63.231,3.225,0,0,,8,8,0,0,0,0,0,-0.045,12:00:00
  pat,100,none,1,4,once each,300.000,1.000,86400.000,63.277,3.225,0,0,,1,1,0,0,1,1,0,0.225,
  pat,100,none,1,5,alarm,300.000,1.000,86400.000,63.277,3.225,0,0,,1,1,0,0,1,1,0,-0.045,06:20:00
  pat,100,none,1,6,docked,300.000,1.000,86400.000,96.666,,0,0,,32,32,0,0,0,0,0,,
  pat,100,none,1,7,late,300.000,1.000,86400.000,66.666,3.315,0,0,,1,1,0,0,0,0,0,0.315,

  """

test "a job counts while it's open or running, to the millisecond and past midnight" {
  var chosen = bare_study(300, 3, [(0, 3.6), (100, 3.6)])
  chosen.watch.jobs["wake"] = JobType { kind: :alarm, uses: ["motor"], ms: 4000 }
  afternoon_sync = repeating("sync", "12:00", "16:00", every_s: 3600)
  bookings: List<(Text, List<Booking>)> = [
    ("after late", [repeating("sync", "01:30", "03:00", every_s: 3600)]),
    ("end to end", [repeating("message", "08:00", "12:00", every_s: 3600), afternoon_sync]),
    ("overlap", [repeating("message", "08:10", "12:00:00.001", every_s: 3600), afternoon_sync]),
    ("once each", [once("wake", "06:00"), once("sync", "06:00:04")]),
    ("alarm", [once("wake", "06:20"), repeating("sync", "06:00", "07:00", every_s: 3600)]),
    (
      "docked",
      [repeating("message", "08:00", every_s: 3600), repeating("sync", "08:30", every_s: 3600)],
    ),
    ("late", [repeating("message", "23:00", "02:00", every_s: 3600)]),
  ]

  edit pat = chosen.wearers["pat"]
  pat.days = Map.of(bookings, ((name, jobs)) => (name, Habits { jobs }))
  pat.days["docked"].activities = [docked("00:00")]
  pat.sample_days = pat.days.keys()
  expect days_of(chosen, with_margins: true) == open_days
}

const held_days = """
  {csv_margins_header}
  pat,100,none,1,1,work,100.000,1.000,75544.800,0.000,3.090,0,1,19:59:04.800,2,2,0,0,0,0,0,-0.280,13:23:04.801
  pat,100,under-50,1,1,work,100.000,1.000,75544.800,0.000,3.090,0,1,19:59:04.800,2,2,0,0,0,0,0,-0.040,18:11:04.801

  """

test "a rule that holds work back puts off the first moment at risk" {
  var chosen = bare_study(100, 2, [(0, 3.1), (100, 4.1)])
  chosen.rules["under-50"] = Rule { below_percent: 50 }
  chosen.watch.timers = [repeating("sync", "00:10"), repeating("message", "00:20")]

  chosen.wearers["pat"].every_day.activities = [docked("23:00")]
  expect days_of(chosen, with_margins: true) == held_days
}

// One month of these days, on a cell of 3 ohms that has 6 in the cold.
fn cold_study(rule_name: Text, rule: Rule, days: [(Text, List<Activity>)]) -> Study {
  var chosen = study.parse(near_miss)
  chosen.months = 1
  chosen.rules = Map.of_pairs([(rule_name, rule)])
  chosen.cell.resistance_ohms = 3
  edit pat = chosen.wearers["pat"]
  pat.days = Map.of(days, ((name, activities)) => (name, Habits { activities }))
  pat.sample_days = pat.days.keys()
  chosen
}

const backup_days = """
  {csv_margins_header}
  pat,100,cold,1,1,just inside,300.000,1.000,86400.000,59.830,3.583,0,0,,1,1,0,0,0,0,0,-0.042,07:10:59
  pat,100,cold,1,2,just outside,300.000,1.000,86400.000,56.502,3.563,0,0,,1,1,0,0,0,0,0,0.118,
  pat,100,cold,1,3,charger breaks it,300.000,1.000,86400.000,56.824,3.563,0,0,,1,1,0,0,0,0,0,-0.064,07:30:15
  pat,100,cold,1,4,warmth breaks it,300.000,1.000,86400.000,56.416,3.563,0,0,,1,1,0,0,0,0,0,-0.066,07:31:30
  pat,100,cold,1,5,late walk,300.000,1.000,86400.000,56.666,3.563,0,0,,1,1,0,0,0,0,0,0.231,
  pat,100,cold,1,6,midnight does not,300.000,1.000,86400.000,63.166,3.763,0,0,,1,0,0,1,0,0,0,0.403,

  """

test "an open background job counts until one unbroken hold has lasted as long as it does" {
  walk = outdoors("07:00", "08:00")
  top_up = docked("07:20:10", "07:20:20")
  var chosen = cold_study("cold", Rule { below_celsius: 10 }, [
    ("just inside", [walk, using("gps", "07:10:59", "07:12")]),
    ("just outside", [walk, using("gps", "07:11:01", "07:12")]),
    ("charger breaks it", [walk, top_up, using("gps", "07:30:15", "07:31")]),
    (
      "warmth breaks it",
      [outdoors("07:00", "07:20"), outdoors("07:21", "08:00"), using("gps", "07:31:30", "07:33")],
    ),
    ("late walk", [outdoors("23:40", "00:30")]),
    ("midnight does not", [using("gps", "00:02", "00:03")]),
  ])

  chosen.watch.jobs["backup"] = JobType {
    kind: :background,
    uses: ["radio"],
    ms: 600_000,
    expires_after_s: 60,
  }

  chosen.watch.timers = [repeating("backup", "00:00")]
  expect days_of(chosen, with_margins: true) == backup_days
}

const ring_days = """
  {csv_margins_header}
  pat,100,quiet,1,1,just inside,300.000,1.000,86400.000,66.404,3.558,0,0,,2,2,0,0,0,0,0,0.029,
  pat,100,quiet,1,2,just outside,300.000,1.000,86400.000,63.076,3.538,0,0,,2,2,0,0,0,0,0,0.189,

  """

test "an open job that would be skipped counts until the hold has lasted as long as it does" {
  var chosen = cold_study("quiet", Rule { below_celsius: 10, skips: ["motor"] }, [
    ("just inside", [outdoors("07:00", "07:30"), using("gps", "07:01:04", "07:02")]),
    ("just outside", [outdoors("07:00", "07:30"), using("gps", "07:01:06", "07:02")]),
  ])

  chosen.watch.jobs["ring"] = JobType { kind: :foreground, uses: ["motor", "screen"], ms: 5000 }
  chosen.watch.timers = [repeating("ring", "06:00", "09:00", every_s: 7200)]
  expect days_of(chosen, with_margins: true) == ring_days
}
