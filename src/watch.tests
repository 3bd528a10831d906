import ./cell
import ./curve
import ./device { Design, JobType }
import ./jobs { Counts }
import ./routine { Habits }
import ./samples {
  docked, hardware_of, hour, once, one_day, outdoors, plain_cell, plain_design, using, wearer_with,
}

// The alarm and a sync fall due together, outdoors, when the cell is at 0 °C and 3 ohms.
fn cold_morning() -> Habits {
  Habits {
    activities: [outdoors("06:00", "08:00")],
    jobs: [once("sync", "07:00"), once("wake", "07:00")],
  }
}

test "a quiet day draws the idle current" {
  (watch, log) = one_day(Habits {}, 100)
  expect log
    == DayLog { on_ms: day_ms, effective_ms: day_ms, lowest_level: 76_000, lowest_millivolts: 3759 }

  expect watch.battery.drawn == 1000 * day_ms
}

test "time on the charger counts even at the ceiling" {
  (watch, log) = one_day(Habits { activities: [docked("01:00", "04:00")] }, 100)
  expect watch.battery.charged == 1000 * hour
  expect log.charger_ms == 3 * hour
}

test "the radio and the motor together shut down a cold watch that's half full" {
  (watch, log) = one_day(cold_morning(), 57)
  snapshot = Snapshot {
    at: 7 * hour,
    level: 50_000,
    gauge_percent: 50,
    load: Load { microamps: 201_000, millicelsius: 0 },
    features: ["radio", "motor"],
    resting_millivolts: 3500,
    loaded_millivolts: 2897,
  }

  expect log.shutdowns == [Shutdown { snapshot, is_unexpected: true }]
  expect log.on_ms == 7 * hour
  expect watch.jobs.counts == Counts { due: 1, expired: 1, alarms_due: 1, alarms_missed: 1 }
}

test "the same pulses are harmless in the warm" {
  (_, log) = one_day(Habits { ..cold_morning(), activities: [] }, 57)
  expect log.on_ms == day_ms
}

test "an overlap of one millisecond is enough, and back-to-back pulses don't overlap" {
  overlapping = Habits {
    ..cold_morning(),
    jobs: [once("sync", "07:00"), once("buzz", "07:00:00.999")],
  }

  expect one_day(overlapping, 57).1.on_ms == 7 * hour + 999
  touching = Habits { ..cold_morning(), jobs: [once("sync", "07:00"), once("buzz", "07:00:01")] }
  expect one_day(touching, 57).1.on_ms == day_ms
}

test "waiting for the alarm to finish saves the watch and the sync" {
  (watch, log) = one_day(cold_morning(), 57, Rule { while_busy: true })
  expect log.on_ms == day_ms
  expect watch.jobs.counts == Counts { due: 1, run: 1, alarms_due: 1, alarms_rung: 1 }
}

test "the alarm rings under a rule that holds the sync until it expires" {
  rule = each(
    Rule { below_percent: 100 },
    Rule { after_dip_below_volts: 100 },
    Rule { below_celsius: 5 },
  )
  (watch, _) = one_day(cold_morning(), 57, rule)
  expect watch.jobs.counts == Counts { due: 1, expired: 1, alarms_due: 1, alarms_rung: 1 }
}

test "a rule follows the gauge, even when the gauge is wrong" {
  tracking = using("gps", "00:00", "02:00")
  wearer = wearer_with([Habits { activities: [tracking], jobs: [once("sync", "00:01")] }])
  policy = Policy { ceiling: 53, rule: Rule { below_percent: 50 } }
  var watch = Watch(hardware_of(plain_design()), policy, wearer.weather(1))

  // The cell is really over 52% full. Old, it sags by 42 mV more than the gauge allows for.
  is_old = each(false, true)
  if is_old {
    expect watch.age(Wear { millidays: 2_000_000, millicycles: 0 })
  }

  _ = watch.live(wearer.plan(plain_design(), "test")[0], wearer.weather(1))
  expect watch.jobs.counts
    == if is_old { Counts { due: 1, expired: 1 } } else { Counts { due: 1, run: 1 } }
}

test "a dip counts even if the voltage has recovered by the end of the pulse" {
  // The alarm takes the cell from 5 ohms to 1, and so from 3.495 V up to 3.888 V. Just after
  // the start, the resting voltage rounds down by a millivolt before the sag has shrunk by one.
  cell = Cell { ..plain_cell(), resistance_by_charge: [(0, 1), (99, 1), (100, 5)] }
  var design = plain_design()
  design.jobs["wake"] = JobType { kind: :alarm, uses: ["motor"], ms: 36_000 }
  habits = Habits { jobs: [once("wake", "00:00"), once("sync", "07:00")] }
  (watch, log) = one_day(habits, 100, Rule { after_dip_below_volts: 3.6 }, design, cell)
  expect log.lowest_millivolts == 3494
  expect watch.jobs.counts == Counts { due: 1, expired: 1, alarms_due: 1, alarms_rung: 1 }
}

// The alarm takes the cell from 53% to 51.3%, and on the way its resistance is `peak` ohms at 52%.
fn day_with_peak(peak: curve.Number, rule: Rule = Rule {}) -> (Watch, DayLog) {
  resistance_by_charge: cell.FactorsByCharge = [(0, 1), (51.5, 1), (52, peak), (52.5, 1), (100, 1)]
  var design = plain_design()
  design.jobs["wake"] = JobType { kind: :alarm, uses: ["motor"], ms: 60_000 }
  habits = Habits { jobs: [once("wake", "07:00"), once("sync", "08:00")] }
  one_day(habits, 60, rule, design, Cell { ..plain_cell(), resistance_by_charge })
}

test "a pulse that's only under the cutoff in its middle shuts the watch down" {
  // At 52.085%, 101 mA across 5.15 ohms would take 3.52 V just under the cutoff.
  (_, log) = day_with_peak(6)
  expect log.shutdowns.map(shutdown => (shutdown.snapshot.level, shutdown.is_unexpected))
    == [(52_086, true)]
}

test "a dip in the middle of a pulse counts" {
  (watch, log) = day_with_peak(4, Rule { after_dip_below_volts: 3.2 })
  expect log.lowest_millivolts == 3115  // 3.519 V less 0.404 V, just past the peak
  expect watch.jobs.counts == Counts { due: 1, expired: 1, alarms_due: 1, alarms_rung: 1 }
}

test "postponed work runs on the charger" {
  charge = docked("07:30", "08:00")
  habits = Habits { activities: [charge], jobs: [once("sync", "07:00")] }
  (watch, _) = one_day(habits, 57, Rule { below_percent: 100 })
  expect watch.jobs.counts == Counts { due: 1, run: 1 }
  expect watch.battery.drawn == 1000 * (day_ms - hour / 2)
}

test "running flat is expected, and the charger starts the watch again" {
  charge = docked("20:00", "21:00")
  habits = Habits { activities: [charge], jobs: [once("wake", "15:00"), once("wake", "20:00")] }
  (watch, log) = one_day(habits, 10)

  // Under the idle current's sag of 1 mV, the cutoff is at 0.1%.
  expect log.shutdowns.map(shutdown => (shutdown.snapshot.at, shutdown.is_unexpected))
    == [(99 * hour / 10, false)]

  expect log.on_ms == 99 * hour / 10 + 4 * hour
  expect watch.jobs.counts == Counts { alarms_due: 2, alarms_rung: 1, alarms_missed: 1 }
}

test "a shutdown is only unexpected above empty_percent" {
  (empty_percent, is_unexpected): (Percent, Bool) = each((50, false), (49.999, true))
  (_, log) = one_day(cold_morning(), 57, design: Design { ..plain_design(), empty_percent })
  expect log.shutdowns[0].is_unexpected == is_unexpected
}

test "a cell that cools slowly is still warm just after the door" {
  slow = Design { ..plain_design(), thermal_minutes: 10 }
  dash = outdoors("06:58", "08:00")
  habits = Habits { ..cold_morning(), activities: [dash] }
  expect one_day(habits, 57).1.on_ms == 7 * hour
  expect one_day(habits, 57, design: slow).1.on_ms == day_ms
}

test "a job that's under way at midnight is still waiting" {
  (watch, _) = one_day(Habits { jobs: [once("sync", "23:59:59.500")] }, 100)
  expect watch.jobs.counts == Counts { due: 1 }
  expect watch.jobs.waiting() == 1
}
