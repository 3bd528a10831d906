// Makes up whole studies, and compares the program with the model of a whole life on each.
//
// Times crowd around midnight and 07:00, and pulses last for round times give or take a
// millisecond, so that things overlap, touch and tie. The cell ages by years in a month.
import random { Rng }
import ./aging { Aging }
import ./cell { Cell }
import ./curve { Milli }
import ./device { Booking, Design, JobType }
import ./jobs { Kind }
import ./life_model { expect_agreement }
import ./routine { Activity, Habits, Wearer, day_ms }
import ./samples { time_at }
import ./shedding { Rule }
import ./study { Study }
import ./written_time { WrittenTime }
import ./life

const features: List<Text> = ["radio", "motor", "gps"]

const job_kinds: List<(Text, Kind)> = [
  ("wake", :alarm),
  ("buzz", :foreground),
  ("sync", :background),
  ("upload", :background),
]

type Dice { rng: Rng }

fn Dice.pick<T: Copy>(edit self, items: [T]) -> T { items[@rng.below(items.size)] }

fn Dice.number(edit self, low: Int, high: Int) -> Milli {
  Milli.units(@rng.between(low * 1000, high * 1000))
}

fn Dice.time(edit self) -> WrittenTime {
  hour = @pick([0, 0, 7, @rng.below(24)])
  seconds = @pick([0, 1, 60, 600]) * @rng.between(-3, 3)
  ms = @pick([0, 0, -1, 1, @rng.below(1000)])
  time_at(((hour * 3600 + seconds) * 1000 + ms).floor_mod(day_ms))
}

fn Dice.booking(edit self) -> Booking {
  var booking = Booking { job: @pick(job_kinds).0, at: @time() }
  if @rng.chance(0.6) {
    booking.every_s = @pick([600, 1799, 3600, 86_399, 86_400])
    if @rng.chance(0.6) { booking.until = @time() }
  }

  booking
}

fn Dice.activity(edit self) -> Activity {
  Activity {
    at: @time(),
    until: @time(),
    uses: if @rng.chance(0.4) { ["gps"] } else { [] },
    exposure_percent: @pick([0, 100, @number(0, 100)]),
    charging: @rng.chance(0.4),
  }
}

fn Dice.habits(edit self) -> Habits {
  var habits = Habits {}
  for _ in 0..@rng.below(3) { habits.activities.push(@activity()) }
  for _ in 0..@rng.below(4) { habits.jobs.push(@booking()) }
  habits
}

fn Dice.wearer(edit self) -> Wearer {
  sampled = @rng.between(1, 3)
  Wearer {
    wrist_celsius: @number(25, 35),
    charger_celsius: @number(20, 40),
    outdoor_celsius: List.filled_by(12, _ => @number(-20, 25)),
    every_day: @habits(),
    days: Map.of_pairs([("work", @habits()), ("rest", @habits())]),
    sample_days: List.filled_by(sampled, _ => if @rng.chance(0.5) { "work" } else { "rest" }),
  }
}

fn Dice.job_type(edit self, kind: Kind) -> JobType {
  JobType {
    kind,
    uses: [@pick(features), @pick(features)],
    ms: @pick([2, 1000, 60_000, 599_999]) + @rng.between(-1, 1),
    expires_after_s: if kind is :background { @pick([1, 60, 3600, 86_400, 604_800]) } else { none },
  }
}

fn Dice.design(edit self) -> Design {
  var jobs = Map<Text, JobType>()
  for (name, kind) in job_kinds { jobs[name] = @job_type(kind) }
  Design {
    cutoff_volts: @pick<Milli>([2, 3, 3.2]),
    empty_percent: @number(0, 15),
    idle_ma: @number(0, 5),
    charger_ma: @number(5, 200),
    thermal_minutes: @pick([1, 2, 15]),
    features_ma: Map.of_pairs([
      ("radio", @number(50, 150)),
      ("motor", @number(50, 150)),
      ("gps", @number(0, 15)),
    ]),
    jobs,
    timers: if @rng.chance(0.5) { [@booking()] } else { [] },
  }
}

fn Dice.rule(edit self) -> Rule {
  Rule {
    while_busy: @rng.chance(0.4),
    below_percent: if @rng.chance(0.4) { @pick<Milli>([30, 60, 79.5]) } else { none },
    below_celsius: if @rng.chance(0.4) { @pick<Milli>([-5, 10, 24.5]) } else { none },
    after_dip_below_volts: if @rng.chance(0.4) { @number(3, 4) } else { none },
  }
}

fn study_from(seed: u64) -> Study {
  var dice = Dice { rng: random.new(seed) }
  Study {
    months: dice.rng.between(2, 4),
    ceilings_percent: [dice.pick([100, dice.number(20, 100)])],
    rules: Map.of_pairs([("rule", dice.rule())]),
    cell: Cell {
      capacity_mah: dice.number(50, 400),
      resistance_ohms: dice.number(0, 2),
      volts_by_charge: [(0, 3), (8, 3.6), (55, 3.85), (100, 4.2)],
      resistance_by_charge: [(0, 2.2), (30, 1.1), (100, 1)],
      resistance_by_celsius: [(-20, 6), (0, 2.5), (25, 1), (40, 0.8)],
    },
    aging: Aging {
      loss_by_days: [(0, 0), (30, dice.number(0, 10)), (300, 30)],
      loss_by_cycles: [(0, 0), (20, dice.number(0, 10)), (100, 30)],
      pace_by_charge: [(0, 0.4), (80, 1.2), (100, 3)],
      pace_by_celsius: [(-20, 0.1), (25, 1), (40, 2)],
      resistance_by_loss: [(0, 1), (10, 1.5), (40, 5)],
    },
    watch: dice.design(),
    wearers: Map.of_pairs([("ann", dice.wearer())]),
  }
}

test "a random study agrees with the model" (seed: u64) { _ = expect_agreement(study_from(seed)) }

test "500 studies agree with the model, and between them reach the hard cases" {
  set_time_limit(120s)
  var lives = List<life.Life>()
  for seed in 0..500 { lives.append(expect_agreement(study_from(u64(seed)))) }

  days = lives.flat_map(trial => trial.months.flat_map(month => month.days))
  shutdowns = days.flat_map(day => day.log.shutdowns)
  expect shutdowns.any(shutdown => shutdown.snapshot.at == 0)
  expect shutdowns.any(shutdown => shutdown.is_unexpected and shutdown.snapshot.at % 500 != 0)
  expect shutdowns.any(shutdown => shutdown.snapshot.level == 0)
  expect days.any(day => day.log.shutdowns.size > 1)
  expect days.any(day => day.log.on_ms == 0)
  expect lives.any(trial => trial.first_unexpected() is some(incident) and incident.month > 1)

  // Days are safe, at risk with no shutdown, and at risk by a shutdown alone.
  logs = days.map(day => day.log)
  expect logs.any(log => log.lowest_margin is not none and log.first_risk is none)
  expect logs.any(log => log.first_risk is not none and log.shutdowns.is_empty())
  expect logs.any(log => log.first_risk is not none and log.lowest_margin == 0)

  // Whatever the model says, no unexpected shutdown comes without warning.
  for log in logs {
    shutdown = log.shutdowns.first_where(each => each.is_unexpected) else continue
    expect log.first_risk is some(risk) and risk.at <= shutdown.snapshot.at
  }

  // Months end after one round, after a few, and for want of room.
  lengths = Set.of(lives.flat_map(trial => trial.months.map(month => month.days.size)))
  expect [1, 4, 9, 30, 31].all(length => lengths.has(length))

  // Waiting jobs and a ringing alarm each carry over into the second month.
  first_months = lives.map(trial => trial.months[0].days)
  expect first_months.any(month => month[month.size - 1].waiting > 1)
  expect first_months.any(month => {
    month.sum(day => day.counts.alarms_due - day.counts.alarms_rung - day.counts.alarms_missed) > 0
  })
}

// The same study with a list of skips, and perhaps a second foreground job.
fn skipping_study_from(seed: u64) -> Study {
  var chosen = study_from(seed), dice = Dice { rng: random.new(~seed) }
  chosen.rules["rule"].skips = List.filled_by(dice.rng.between(1, 2), _ => dice.pick(features))
  if dice.rng.chance(0.5) { chosen.watch.jobs["upload"] = dice.job_type(:foreground) }
  chosen
}

test "a random study with skips agrees with the model" (seed: u64) {
  _ = expect_agreement(skipping_study_from(seed))
}

test "300 studies with skips agree with the model, and many of them do skip jobs" {
  set_time_limit(120s)
  var changed = 0
  for seed in 0..300 {
    var chosen = skipping_study_from(u64(seed))
    counts = expect_agreement(chosen)[0].jobs.counts
    chosen.rules["rule"].skips = []
    if chosen.run().wearers[0].trials[0].life.jobs.counts != counts { changed += 1 }
  }

  expect changed >= 50
}
