// Tests of rules that skip jobs. They read each day's figures as CSV.
import ./device { Booking, JobType }
import ./jobs { Counts }
import ./life_model { expect_agreement }
import ./routine { Habits }
import ./sample_studies { csv_header, csv_margins_header, days_of, near_miss }
import ./samples { once, repeating }
import ./shedding { Rule }
import ./study { Study }

fn quiet() -> Rule { Rule { below_celsius: 10, skips: ["motor"] } }

// One month of one day, in which only these jobs are booked.
fn study_of(rules: List<(Text, Rule)>, jobs: List<Booking>) -> Study {
  var chosen = study.parse(near_miss)
  chosen.months = 1
  chosen.rules = Map.of_pairs(rules)
  chosen.watch.timers = []
  chosen.wearers["pat"].days["work"].jobs = jobs
  chosen
}

const cold_days = """
  {csv_header}
  pat,100,cold,1,1,work,300.000,1.000,86400.000,56.645,3.619,0,0,,5,5,0,0,0,0,0
  pat,100,quiet,1,1,work,300.000,1.000,86400.000,56.646,3.628,0,0,,5,3,0,2,0,0,0
  pat,100,dark,1,1,work,300.000,1.000,86400.000,56.658,3.628,0,0,,5,2,0,3,0,0,0

  """

test "the reading as a job is due decides, and a job that has begun or an activity carries on" {
  rules: List<(Text, Rule)> = [
    ("cold", Rule { below_celsius: 10 }),
    ("quiet", Rule { below_celsius: 10, skips: ["motor", "gps"] }),
    ("dark", Rule { below_celsius: 10, skips: ["screen"] }),
  ]

  var chosen = study_of(rules, [
    once("message", "07:00:59.900"),
    once("message", "07:01:00"),
    once("message", "08:00:59.999"),
    once("message", "08:01:00"),
    once("glance", "07:30"),
  ])

  chosen.watch.jobs["glance"] = JobType { kind: :foreground, uses: ["screen"], ms: 5000 }
  expect days_of(chosen) == cold_days
}

const dip_days = """
  {csv_header}
  pat,100,dip,1,1,work,300.000,1.000,86400.000,56.658,3.594,0,0,,7,5,0,2,0,0,0

  """

test "a dip skips jobs from the next millisecond until the charger" {
  var chosen = study_of(
    [("dip", Rule { after_dip_below_volts: 3.7, skips: ["motor"] })],
    [
      once("message", "06:00"),
      once("message", "07:30"),
      once("lap", "07:30"),
      once("lap", "07:30:00.001"),
      once("lap", "12:00"),
      once("lap", "21:00"),
      once("lap", "23:00"),
    ],
  )

  chosen.watch.jobs["lap"] = JobType { kind: :foreground, uses: ["motor"], ms: 300 }
  expect days_of(chosen) == dip_days
}

const low_days = """
  {csv_header}
  pat,100,low,1,1,work,300.000,1.000,86400.000,56.662,3.734,0,0,,4,3,0,1,0,0,0

  """

test "background work waits though it uses a listed feature, and the charger skips nothing" {
  var chosen = study_of(
    [("low", Rule { below_percent: 70, skips: ["radio", "motor"] })],
    [
      once("sync", "18:00"),
      once("message", "06:00"),
      once("message", "19:59:59.999"),
      once("message", "20:00"),
    ],
  )

  chosen.watch.jobs["sync"].expires_after_s = 14_400
  expect days_of(chosen) == low_days
}

test "an alarm rings with all its features, while a message that uses the same ones is skipped" {
  var chosen = study_of([("quiet", quiet())], [once("wake", "07:30"), once("message", "07:30")])
  chosen.watch.jobs["wake"] = JobType { kind: :alarm, uses: ["motor", "screen"], ms: 4000 }
  lived = expect_agreement(chosen)[0]
  expect lived.jobs.counts == Counts { due: 1, expired: 1, alarms_due: 1, alarms_rung: 1 }

  // That's 22 hours of idling, an hour of GPS and the alarm.
  expect lived.battery.drawn == (5000 * 22 + 30_000) * 3_600_000 + 115_000 * 4000
}

test "being busy skips nothing, and doesn't stop the cold from skipping" {
  rule = Rule { ..quiet(), while_busy: true }
  (at, skipped) = each(("06:00", 0), ("07:30", 1))
  var chosen = study_of([("both", rule)], [once("glance", at), once("message", at)])
  chosen.watch.jobs["glance"] = JobType { kind: :foreground, uses: ["screen"], ms: 5000 }
  expect expect_agreement(chosen)[0].jobs.counts
    == Counts { due: 2, run: 2 - skipped, expired: skipped }
}

const open_days = """
  {csv_margins_header}
  pat,100,quiet,1,1,skipped,300.000,1.000,86400.000,56.666,3.734,0,0,,4,0,0,4,0,0,0,0.734,
  pat,100,quiet,1,2,under way,300.000,1.000,86400.000,53.329,3.608,0,0,,5,1,0,4,0,0,0,0.608,

  """

test "an open job that would be skipped is left out of the worst case, unless it's running" {
  var chosen = study_of([("quiet", quiet())], [])
  edit pat = chosen.wearers["pat"]
  activities = copy pat.days["work"].activities
  for (name, at) in [("skipped", "07:10"), ("under way", "07:00:59.900")] {
    messages = repeating("message", at, "07:50", every_s: 600)
    pat.days[name] = Habits { activities, jobs: [messages] }
  }

  pat.sample_days = ["skipped", "under way"]
  expect days_of(chosen, with_margins: true) == open_days
}
