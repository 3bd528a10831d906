import ./aging { Aging }
import ./cell { Percent }
import ./routine { Habits }
import ./samples { docked, hardware_of, once, outdoors, plain_aging, plain_design, wearer_with }
import ./shedding { Rule }

fn life_of(
  days: [Habits],
  length: Months,
  ceiling: Percent = 100,
  rule: Rule = Rule {},
  aging: Aging = plain_aging(),
) -> Life {
  wearer = wearer_with(days)
  plan = wearer.plan(plain_design(), "test")
  live(hardware_of(plain_design(), aging: aging), Policy { ceiling, rule }, wearer, plan, length)
}

// It draws 20 mAh a day, which is a fifth of a cycle.
fn quiet_day() -> Habits { Habits { activities: [docked("20:00")] } }

// By 07:00 the cell is down about 7%, and at 3 ohms in winter. The peak is 201 mA.
fn outdoor_day() -> Habits {
  walk = outdoors("06:00", "08:00")
  Habits {
    activities: quiet_day().activities + [walk],
    jobs: [once("sync", "07:00"), once("wake", "07:00")],
  }
}

test "a year takes 365 days and 73 cycles, however many days are sampled" {
  life = life_of(List.filled(each(1, 3), quiet_day()), 13)
  expect life.months.size == 13
  expect life.months[0].microamp_hours == 100_000

  // That's 3.65% and 1.46%, and the second is rounded down by 0.001%.
  expect life.months[12].microamp_hours == 94_891
  expect life.months[12].resistance_factor == 1510
  expect life.first_unexpected() is none
}

test "the first unexpected shutdown waits for both age and winter" {
  // At full charge the peak needs 1.54 times the new resistance, which is reached in month 14.
  life = life_of([quiet_day(), outdoor_day()], 24)
  incident = life.first_unexpected() else panic("it does shut down")
  expect (incident.month, incident.day, incident.day_name) == (14, 2, "day 2")
  expect life.months[13..].map(month => month.has_unexpected())
    == [true, false, false, false, false, false, false, false, false, true, true]
}

test "a lower ceiling can bring the shutdown forward, and a rule can put it off" {
  expect life_of([outdoor_day()], 24, ceiling: 80).first_unexpected()?.month == 11
  expect life_of([outdoor_day()], 24, rule: Rule { while_busy: true }).first_unexpected() is none
}

test "a lower ceiling spares a cell that ages faster when it's full" {
  aging = Aging { ..plain_aging(), pace_by_charge: [(0, 1), (80, 1), (100, 3)] }
  expect life_of([quiet_day()], 13, ceiling: 80, aging: aging).battery.microamp_hours == 94_891
  expect life_of([quiet_day()], 13, ceiling: 100, aging: aging).battery.microamp_hours < 92_000
}

test "a life stops where the aging curves do" {
  aging = Aging { ..plain_aging(), loss_by_days: [(0, 0), (100, 1)] }
  expect life_of([quiet_day()], 12, aging: aging).months.size == 4
}

test "the days' counts add up to the life's, and waiting jobs carry over" {
  late = Habits { jobs: [once("sync", "23:30")] }
  life = life_of([late], 3, rule: Rule { below_percent: 100 })

  // With no charger, the watch runs flat on day 5, and day 6 is the first to draw nothing.
  expect life.months.map(month => month.days.size) == [6, 1, 1]

  days = life.months.flat_map(month => month.days)
  expect days.map(day => (day.counts.due, day.counts.expired, day.waiting))
    == [(1, 0, 1)] + List.filled(7, (1, 1, 1))

  expect life.jobs.counts == Counts { due: 8, expired: 7 }
}
