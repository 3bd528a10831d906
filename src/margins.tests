// Tests of the margins of single days, in round numbers.
import ./cell { Cell, Percent }
import ./device { Booking, Design, JobType }
import ./jobs { Kind }
import ./life
import ./routine { Activity, Habits, day_ms }
import ./samples {
  docked, hardware_of, hour, once, one_day, outdoors, plain_cell, plain_design, repeating, time_at,
  using, wearer_with,
}
import ./shedding { Rule }
import ./watch { DayLog, Policy }

// The log of one day, with its margins. Each percent is 10 mV, and each milliamp costs 1 mV.
fn log_of(
  jobs: List<Booking>,
  ceiling: Percent,
  rule: Rule = Rule {},
  design: Design = plain_design(),
  activities: List<Activity> = [],
  cell: Cell = plain_cell(),
) -> DayLog {
  one_day(Habits { activities, jobs }, ceiling, rule, design, cell, with_margins: true).1
}

test "pulses that could meet are a risk, though they never do" {
  log = log_of([repeating("sync", "00:00", "02:00"), once("wake", "01:00")], 20)
  risk = log.first_risk else panic("it is at risk")
  expect (risk.at, risk.features, risk.loaded_millivolts) == (hour, ["radio", "motor"], 2988)
  expect log.lowest_margin == -12
  expect not log.shutdowns.any(shutdown => shutdown.is_unexpected)
}

test "a booking doesn't meet a pulse that ends as it opens, or starts as it closes" {
  (at, first_risk): (Str, Int?) = each(
    ("00:59:59.500", none),
    ("00:59:59.501", hour),
    ("01:59:59.999", 2 * hour - 1),
    ("02:00", none),
  )
  expect log_of([repeating("sync", "01:00", "02:00"), once("wake", at)], 20).first_risk?.at
    == first_risk
}

// The two jobs take as much as two minutes of idling, so 21.1% is down to 20.1% at 00:58.
test "a margin of zero is safe, and a booking can close between two steps" {
  (until, lowest, first_risk): (Str, Int, Int?) =
    each(("00:58:00.001", 0, none), ("00:58:00.002", -1, 58 * 60_000 + 1))

  log = log_of([repeating("sync", "00:00", "02:00"), repeating("buzz", "00:10", until)], 21.1)
  expect (log.lowest_margin, log.first_risk?.at) == (lowest, first_risk)
}

test "every condition but while_busy leaves out a background job that isn't running" {
  rule = each(
    Rule { while_busy: true },
    Rule { below_percent: 50 },
    Rule { below_celsius: 40 },
    Rule { after_dip_below_volts: 3.15 },
  )
  log = log_of([repeating("sync", "00:00", "02:00"), once("wake", "01:00")], 20, rule)
  expect (log.first_risk is not none) == rule.while_busy
}

test "a background job that has begun counts, though its own dip now holds work back" {
  jobs = [once("sync", "00:00"), repeating("buzz", "00:00:00.500", "01:00")]
  expect log_of(jobs, 50, Rule { after_dip_below_volts: 3.45 }, activities: [
    docked("01:00"),
  ]).lowest_margin == 298
}

test "skips leaves out an open foreground job that uses a listed feature, and never an alarm" {
  (job, skipped, is_at_risk): (Str, Text, Bool) =
    each(("buzz", "motor", false), ("buzz", "gps", true), ("wake", "motor", true))

  // The job is due at 20%, and the radio is on at 19%, which is too little for both at once.
  call = using("radio", "01:00", "01:00:01")
  rule = Rule { below_percent: 50, skips: [skipped] }
  log = log_of([repeating(job, "00:00", "02:00")], 20, rule, activities: [call, docked("02:00")])
  expect (log.first_risk is not none) == is_at_risk
}

test "a dip only leaves a job out once the rule has been asked again" {
  // The rule sees the call's dip as the minute turns, at 3.489 V. Until 200 ms later, the motor
  // could add its 100 mA. Had it counted to the end of the call, the margin would be 8 mV less.
  call = using("radio", "00:59:59", "01:00:30")
  rule = Rule { after_dip_below_volts: 3.39, skips: ["motor"] }
  log = log_of([repeating("buzz", "00:00", "02:00")], 50, rule, activities: [call, docked("02:00")])
  expect log.lowest_margin == 288
}

// The hold begins at 01:00, at 39% and 3 ohms. That's enough for the radio or the motor, not both.
test "a held job counts for exactly its length, even if its booking opened during the hold" {
  (at, first_risk): (Str, Int?) = each(("01:00:00.999", hour + 999), ("01:00:01", none))
  jobs = [repeating("sync", each("00:00", "01:00:00.500"), "01:10"), once("wake", at)]
  activities = [outdoors("00:59", "01:30"), docked("01:30")]
  log = log_of(jobs, 40, Rule { below_celsius: 10 }, activities: activities)
  expect log.first_risk?.at == first_risk
}

test "a hold goes on when the gauge takes over from the thermometer" {
  // The gauge first shows 18% at 01:00. The thermometer shows the warmth a minute after the door.
  (indoors_at, first_risk): (Str, Int?) = each(("00:59", none), ("00:58", hour + 500))
  jobs = [repeating("sync", "00:30", "02:00"), once("wake", "01:00:00.500")]
  activities = [outdoors("00:10", indoors_at), docked("02:00")]
  rule = Rule { below_celsius: 10, below_percent: 19 }
  log = log_of(jobs, 19.99, rule, Design { ..plain_design(), cutoff_volts: 2.99 }, activities)
  expect log.first_risk?.at == first_risk
}

test "a hold goes on into a new month" {
  top_up = docked("01:00", "02:00")
  wearer =
    wearer_with([Habits { jobs: [repeating("sync", "00:00", "00:00")], activities: [top_up] }])
  policy = Policy { ceiling: 100, rule: Rule { below_celsius: 40 } }
  days = wearer.plan(plain_design(), "test")
  lived = life.live(hardware_of(plain_design()), policy, wearer, days, 2, with_margins: true)

  // The radio counts just after the top-up, and not at midnight, when the cell is 22% lower.
  log = lived.months[1].days[0].log
  expect log.lowest_margin == log.lowest_millivolts.map(millivolts => millivolts - 3000)
}

// The watch is cold from 01:00. A job and a burst of GPS are tried at every tick around then. The
// cell's voltage doesn't depend on its charge, so moving the job changes nothing else.
test "wherever an open job is really due, the voltage is no lower than the margin warned" {
  (kind, tick_ms) = (each(Kind.all), each(1, 200_000))
  (ms, due, burst) = (each(1..4) * tick_ms, each(-3..4) * tick_ms, each(-3..4) * tick_ms)
  var design = plain_design()
  expires_after_s: device.Seconds? = if kind is :background { 3600 } else { none }
  design.jobs["ping"] = JobType { kind, uses: ["radio"], ms, expires_after_s }
  activities = [
    outdoors("00:59", "01:30"),
    Activity { at: time_at(hour + burst), until: time_at(hour + burst + tick_ms), uses: ["gps"] },
  ]

  cell = Cell { ..plain_cell(), capacity_mah: 100_000, volts_by_charge: [(0, 4), (100, 4)] }
  rule = Rule { below_celsius: 10, skips: ["radio"] }
  warned = log_of([repeating("ping", "00:00", "00:00")], 90, rule, design, activities, cell)
  moved =
    log_of([Booking { job: "ping", at: time_at(hour + due) }], 90, rule, design, activities, cell)
  expect warned.lowest_margin is some(margin)
    and moved.lowest_millivolts is some(millivolts)
    and margin <= millivolts - 3000
}

test "running down to the cutoff is a risk, though the margin is still zero" {
  log = log_of([], 30, design: Design { ..plain_design(), cutoff_volts: 3.199 })
  expect log.lowest_margin == 0
  expect log.first_risk == log.shutdowns[0] and log.shutdowns[0].at == 10 * hour
}

test "margins stop at empty_percent, so running flat is no risk" {
  log = log_of([], 10)
  expect (log.lowest_margin, log.first_risk, log.shutdowns.size) == (49, none, 1)
  expect log_of([], 5.001).lowest_margin == 49
  expect log_of([], 5).lowest_margin is none
}

test "there's no margin on the charger" {
  expect log_of([once("wake", "01:00")], 50, activities: [docked("00:00")]).lowest_margin is none
}

test "the midnight that ends a day can be its first moment at risk" {
  // The day takes 24% and 200 ms of the motor, which leaves a crumb under 20.1%.
  var design = plain_design()
  design.features_ma["motor"] = 18.001
  design.cutoff_volts = 3.181
  expect log_of([repeating("buzz", "23:00", "01:00")], 44.101, design: design).first_risk?.at
    == day_ms
}
