// Tests of routines that charge less than they use. They read each day's figures as CSV.
import ./cell { Milliamps }
import ./curve { Milli }
import ./life { SampleDay }
import ./sample_studies { csv_header, days_of, hurried_runner, short, short_study }
import ./study { Study }

test "the hurried runner's watch dies on its sixth morning, however often the day is listed" {
  incident = hurried_runner(each(1, 2, 7, 31)).run().wearers[0].trials[0].life.first_unexpected()
  expect (incident?.month, incident?.day) == (1, 6)
}

// The first month's days, for a wearer who lists "work" this many times.
fn first_month(charger_ma: Milliamps, days_listed: Int) -> List<SampleDay> {
  chosen = short_study(charger_ma, [("pat", List.filled(days_listed, "work"))])
  Study { ..chosen, months: 1 }.run().wearers[0].trials[0].life.months[0].days
}

type WeakCharger = Int where 0 <= it < 115_145  // in microamps
type DaysListed = Int where 1 <= it <= 31

test "a short list never hides a shutdown that a full month has" (
  microamps: WeakCharger,
  days_listed: DaysListed,
) {
  charger_ma = Milli.units(microamps)
  full_month = first_month(charger_ma, 31).first_items(31.round_down(days_listed))
  last = full_month.find_where(day => not day.log.shutdowns.is_empty()) else full_month.size - 1
  expect first_month(charger_ma, days_listed).first_items(last + 1) == full_month[..=last]
}

const run_down_days = """
  {csv_header}
  pat,100,none,1,1,work,300.000,1.000,86400.000,75.000,3.482,0,0,,1,1,0,0,1,1,0
  pat,100,none,1,2,work,300.000,1.000,86400.000,56.618,3.232,0,0,,1,1,0,0,1,1,0
  pat,100,none,1,3,work,300.000,1.000,86400.000,38.236,3.049,0,0,,1,1,0,0,1,1,0
  pat,100,none,1,4,work,300.000,1.000,82800.000,21.570,2.865,1,0,07:00:00,1,1,0,0,1,0,1
  pat,100,none,1,5,work,300.000,1.000,82800.000,4.903,2.699,1,0,07:00:00,1,1,0,0,1,0,1
  pat,100,none,1,6,work,300.000,1.000,57391.200,0.000,3.180,0,2,02:56:31.200,1,1,0,0,1,0,1
  pat,100,none,1,7,work,300.000,1.000,46800.000,0.000,3.180,0,1,21:00:00,1,1,0,0,1,0,1
  pat,100,none,2,1,work,299.094,1.006,46800.000,0.000,3.179,0,1,21:00:00,1,1,0,0,1,0,1

  """

test "a month goes on through shutdowns, until a round draws no more than the charger offers" {
  expect days_of(study.parse(short)) == run_down_days
}

const balanced_days = """
  {csv_header}
  even,100,none,1,1,work,300.000,1.000,86400.000,75.000,3.482,0,0,,1,1,0,0,1,1,0
  even,100,none,2,1,work,299.001,1.006,86400.000,61.573,3.228,0,0,,1,1,0,0,1,1,0
  catches up,100,none,1,1,skip,300.000,1.000,86400.000,60.000,3.780,0,0,,1,1,0,0,0,0,0
  catches up,100,none,1,2,long,300.000,1.000,86400.000,46.666,3.646,0,0,,1,1,0,0,0,0,0
  catches up,100,none,2,1,skip,299.001,1.006,86400.000,36.533,3.544,0,0,,1,1,0,0,0,0,0
  catches up,100,none,2,2,long,299.001,1.006,86400.000,23.155,3.410,0,0,,1,1,0,0,0,0,0
  falls behind,100,none,1,1,skip,300.000,1.000,86400.000,60.000,3.780,0,0,,1,1,0,0,0,0,0
  falls behind,100,none,1,2,work,300.000,1.000,86400.000,46.618,3.082,0,0,,1,1,0,0,1,1,0
  falls behind,100,none,1,3,skip,300.000,1.000,86400.000,20.000,3.380,0,0,,1,1,0,0,0,0,0
  falls behind,100,none,1,4,work,300.000,1.000,82800.000,8.333,2.683,1,0,07:00:00,1,1,0,0,1,0,1
  falls behind,100,none,1,5,skip,300.000,1.000,46904.400,0.000,3.180,0,1,13:01:44.400,1,1,0,0,0,0,0
  falls behind,100,none,1,6,work,300.000,1.000,57600.000,0.000,3.313,0,0,,1,1,0,0,1,0,1
  falls behind,100,none,1,7,skip,300.000,1.000,28904.400,0.000,3.180,0,1,08:01:44.400,1,0,0,1,0,0,0
  falls behind,100,none,1,8,work,300.000,1.000,57600.000,0.000,3.313,0,0,,1,1,0,0,1,0,1
  falls behind,100,none,2,1,skip,299.154,1.005,28822.889,0.000,3.179,0,1,08:00:22.889,1,0,0,1,0,0,0
  falls behind,100,none,2,2,work,299.154,1.005,57600.000,0.000,3.313,0,0,,1,1,0,0,1,0,1

  """

test "a round is judged as a whole, and equal isn't short" {
  chosen = short_study(115.145, [
    ("even", ["work"]),
    ("catches up", ["skip", "long"]),
    ("falls behind", ["skip", "work"]),
  ])

  expect days_of(chosen) == balanced_days
}
