// Tests of routines that charge less than they use, through the reports that a team reads.
import ./cell { Milliamps }
import ./curve { Milli }
import ./life { SampleDay }
import ./monthly
import ./routine { Wearer }
import ./samples { outdoors }
import ./shedding { Rule }
import ./studies { csv_header, days_of, example, months_of, short, summary_of }
import ./study { Study }
import ./summary

// Each wearer has the same kinds of day, and its own list of them.
fn short_study(charger_ma: Milliamps, wearers: [(Text, List<Text>)]) -> Study {
  var chosen = study.parse(short)
  pat = chosen.wearers["pat"]
  chosen.watch.charger_ma = charger_ma
  chosen.wearers = Map.of(wearers, ((name, days)) => (name, Wearer { ..pat, sample_days: days }))
  chosen
}

// The example's runner, with only "run" days and a charge that's cut short.
fn hurried_runner(days_listed: Int, unplugged_at: Str = "10:10") -> Study {
  var chosen = study.parse(example.replace("11:00", unplugged_at))
  chosen.months = 12
  chosen.wearers["runner"].sample_days = List.filled(days_listed, "run")
  chosen.narrowed("runner", 100, "none")
}

test "the hurried runner's watch dies on its sixth morning, however often the day is listed" {
  incident = hurried_runner(each(1, 2, 7, 31)).run()[0].trials[0].life.first_unexpected()
  expect (incident?.month, incident?.day) == (1, 6)
}

// The first month's days, for a wearer who lists "work" this many times.
fn first_month(charger_ma: Milliamps, days_listed: Int) -> List<SampleDay> {
  chosen = short_study(charger_ma, [("pat", List.filled(days_listed, "work"))])
  Study { ..chosen, months: 1 }.run()[0].trials[0].life.months[0].days
}

type WeakCharger = Int where 0 <= it < 115_145  // in microamps
type DaysListed = Int where 1 <= it <= 31

test "a short list never hides a shutdown that a full month has" (
  microamps: WeakCharger,
  days_listed: DaysListed,
) {
  charger_ma = Milli.units(microamps)
  full_month = first_month(charger_ma, 31).first_items(31.round_down(days_listed))
  last = full_month.find_where(day => not day.log.shutdowns.is_empty()) else full_month.size - 1
  expect first_month(charger_ma, days_listed).first_items(last + 1) == full_month[..=last]
}

const run_down_days = """
  {csv_header}
  pat,100,none,1,1,work,300.000,1.000,86400.000,75.000,3.482,0,0,,1,1,0,0,1,1,0
  pat,100,none,1,2,work,300.000,1.000,86400.000,56.618,3.232,0,0,,1,1,0,0,1,1,0
  pat,100,none,1,3,work,300.000,1.000,86400.000,38.236,3.049,0,0,,1,1,0,0,1,1,0
  pat,100,none,1,4,work,300.000,1.000,82800.000,21.570,2.865,1,0,07:00:00,1,1,0,0,1,0,1
  pat,100,none,1,5,work,300.000,1.000,82800.000,4.903,2.699,1,0,07:00:00,1,1,0,0,1,0,1
  pat,100,none,1,6,work,300.000,1.000,57391.200,0.000,3.180,0,2,02:56:31.200,1,1,0,0,1,0,1
  pat,100,none,1,7,work,300.000,1.000,46800.000,0.000,3.180,0,1,21:00:00,1,1,0,0,1,0,1
  pat,100,none,2,1,work,299.094,1.006,46800.000,0.000,3.179,0,1,21:00:00,1,1,0,0,1,0,1

  """

test "a month goes on through shutdowns, until a round draws no more than the charger offers" {
  expect days_of(study.parse(short)) == run_down_days
}

const balanced_days = """
  {csv_header}
  even,100,none,1,1,work,300.000,1.000,86400.000,75.000,3.482,0,0,,1,1,0,0,1,1,0
  even,100,none,2,1,work,299.001,1.006,86400.000,61.573,3.228,0,0,,1,1,0,0,1,1,0
  catches up,100,none,1,1,skip,300.000,1.000,86400.000,60.000,3.780,0,0,,1,1,0,0,0,0,0
  catches up,100,none,1,2,long,300.000,1.000,86400.000,46.666,3.646,0,0,,1,1,0,0,0,0,0
  catches up,100,none,2,1,skip,299.001,1.006,86400.000,36.533,3.544,0,0,,1,1,0,0,0,0,0
  catches up,100,none,2,2,long,299.001,1.006,86400.000,23.155,3.410,0,0,,1,1,0,0,0,0,0
  falls behind,100,none,1,1,skip,300.000,1.000,86400.000,60.000,3.780,0,0,,1,1,0,0,0,0,0
  falls behind,100,none,1,2,work,300.000,1.000,86400.000,46.618,3.082,0,0,,1,1,0,0,1,1,0
  falls behind,100,none,1,3,skip,300.000,1.000,86400.000,20.000,3.380,0,0,,1,1,0,0,0,0,0
  falls behind,100,none,1,4,work,300.000,1.000,82800.000,8.333,2.683,1,0,07:00:00,1,1,0,0,1,0,1
  falls behind,100,none,1,5,skip,300.000,1.000,46904.400,0.000,3.180,0,1,13:01:44.400,1,1,0,0,0,0,0
  falls behind,100,none,1,6,work,300.000,1.000,57600.000,0.000,3.313,0,0,,1,1,0,0,1,0,1
  falls behind,100,none,1,7,skip,300.000,1.000,28904.400,0.000,3.180,0,1,08:01:44.400,1,0,0,1,0,0,0
  falls behind,100,none,1,8,work,300.000,1.000,57600.000,0.000,3.313,0,0,,1,1,0,0,1,0,1
  falls behind,100,none,2,1,skip,299.154,1.005,28822.889,0.000,3.179,0,1,08:00:22.889,1,0,0,1,0,0,0
  falls behind,100,none,2,2,work,299.154,1.005,57600.000,0.000,3.313,0,0,,1,1,0,0,1,0,1

  """

test "a round is judged as a whole, and equal isn't short" {
  chosen = short_study(115.145, [
    ("even", ["work"]),
    ("catches up", ["skip", "long"]),
    ("falls behind", ["skip", "work"]),
  ])

  expect days_of(chosen) == balanced_days
}

const runner_summary = """
  Wearer runner, over 12 months
                 first unexpected  average    worst  capacity    jobs     jobs     jobs  alarms
  ceiling  rule  shutdown          runtime  runtime    at end     run  waiting  expired  missed
     100%  none  month 1, at 8%      21:43    21:15     94.8%  10,374        0    1,270       0

  Earliest, with ceiling 100% and rule none:
    Month 1, sample day 6 (run), at 07:15:00.
    The cell was 8.8% full, at 3.3 °C.
    253 mA for radio + motor + gps + heart pulled it from 3.626 V to 2.887 V.
    The gauge last showed 8%.
  With ceiling 100% and rule none, the routine charges less than it uses, which adds 29 days.

  """

test "the summary counts the added days, and says how many the whole trial had" {
  expect summary_of(hurried_runner(1)) == runner_summary
}

const one_and_sixteen_summary = """
  Wearer one, over 1 month
                 first unexpected  average    worst  capacity  jobs     jobs     jobs  alarms
  ceiling  rule  shutdown          runtime  runtime    at end   run  waiting  expired  missed
     100%  none  none                24:00    24:00    100.0%    31        0        0       0
      90%  none  none                24:00    24:00    100.0%    31        0        0       0
  With ceiling 100% and rule none, the routine charges less than it uses, which adds 30 days.
  With ceiling 90% and rule none, the routine charges less than it uses, which adds 30 days.

  Wearer sixteen, over 1 month
                 first unexpected  average    worst  capacity  jobs     jobs     jobs  alarms
  ceiling  rule  shutdown          runtime  runtime    at end   run  waiting  expired  missed
     100%  none  none                24:00    24:00    100.0%    16        0        0       0
      90%  none  none                24:00    24:00    100.0%    16        0        0       0
  With ceiling 100% and rule none, the routine charges less than it uses, but 16 days can't go round again, so a shutdown may come months sooner.
  With ceiling 90% and rule none, the routine charges less than it uses, but 16 days can't go round again, so a shutdown may come months sooner.

  """

test "each trial with added days gets a line, and a list of 16 has no room for any" {
  chosen = short_study(114.5, [("one", ["work"]), ("sixteen", List.filled(16, "work"))])
  expect summary_of(Study { ..chosen, months: 1, ceilings_percent: [100, 90] })
    == one_and_sixteen_summary
}

const ten_days_months = """
  Wearer pat, with ceiling 100% and rule none
                               average    worst  lowest  lowest  unexpected   ran     jobs  alarms
  month  capacity  resistance  runtime  runtime  charge   volts   shutdowns  flat  expired  missed
      1    100.0%       1.00x    23:52    23:00   38.4%   2.991           4     0        0       4
  Note: the routine charges less than it uses, which adds 20 days.

  First unexpected shutdown:
    Month 1, sample day 25 (work), at 07:00:00.
    The cell was 39.2% full, at 30.0 °C.
    150 mA for motor pulled it from 3.592 V to 2.992 V.
    The gauge last showed 39%.

  Over all the sample days:
    3588.145 mAh in: 300.000 at the start, 3288.145 charged
    3588.145 mAh out: 3433.770 drawn, 0.000 lost with capacity, 154.375 left
    30 jobs: 30 run, 0 waiting, 0 expired
    30 alarms: 26 rung, 4 missed

  """

test "the monthly report has the added days in its row and its books, and a note" {
  chosen = short_study(112, [("pat", List.filled(10, "work"))])
  expect months_of(Study { ..chosen, months: 1 }) == ten_days_months
}

test "the notes on added days come after all those on the aging curves" {
  var chosen = short_study(114.5, [("pat", ["work"])])
  chosen.ceilings_percent = [100, 90]
  chosen.aging.loss_by_days = [(0, 0), (1, 0)]
  outlived = "the aging curves run out after month 1, so the trial stops there."
  added = "the routine charges less than it uses, which adds 30 days."
  expect summary_of(chosen).lines().last_items(4) == [
    "With ceiling 100% and rule none, {outlived}",
    "With ceiling 90% and rule none, {outlived}",
    "With ceiling 100% and rule none, {added}",
    "With ceiling 90% and rule none, {added}",
  ]

  expect months_of(chosen).lines()[4..7] == ["Note: {outlived}", "Note: {added}", ""]
}

test "one added day is singular, and a thousand have a comma" {
  // From 10%, the first day runs flat, and the second draws nothing.
  flat = short_study(60, [("pat", ["skip"])])
  expect summary_of(Study { ..flat, months: 1, ceilings_percent: [10] }).ends_with("adds 1 day.\n")

  // It's short by a microamp hour a day, which never runs it down.
  barely = short_study(115.144, [("pat", ["work"])])
  expect summary_of(Study { ..barely, months: 34 }).ends_with("adds 1,020 days.\n")
}

const sixteen_runs_summary = """
  Wearer runner, over 12 months
                 first unexpected  average    worst  capacity    jobs     jobs     jobs  alarms
  ceiling  rule  shutdown          runtime  runtime    at end     run  waiting  expired  missed
     100%  none  month 10, at 6%     23:44    21:30     94.0%  53,938        0      590       0

  Earliest, with ceiling 100% and rule none:
    Month 10, sample day 1 (run), at 07:15:00.
    The cell was 6.1% full, at 14.5 °C.
    253 mA for radio + motor + gps + heart pulled it from 3.543 V to 2.883 V.
    The gauge last showed 5%.
  With ceiling 100% and rule none, the routine charges less than it uses, but 16 days can't go round again, so a shutdown may come months sooner.

  """

test "a list of 16 puts off a shutdown from month 2 to month 10, and the summary warns of that" {
  expect summary_of(hurried_runner(16, "10:18:30")) == sixteen_runs_summary
  expect summary_of(hurried_runner(30, "10:18:30"))
    .ends_with("but 30 days can't go round again, so a shutdown may come months sooner.\n")

  whole_month = summary_of(hurried_runner(31, "10:18:30"))
  expect whole_month.contains("month 2, at 12%") and not whole_month.contains("the routine")
  expect not summary_of(hurried_runner(16, "11:00")).contains("the routine")
}

// Three months, in which only the one that's warm falls short. In the others, the rule skips the
// morning's motor, which brings a day down to 115 mAh.
fn short_when_warm(days_listed: Int, warm_month: Int) -> Study {
  var chosen = short_study(115.1, [("pat", List.filled(days_listed, "work"))])
  chosen.months = 3
  chosen.rules = Map.of_pairs([("quiet", Rule { below_celsius: 20, skips: ["motor"] })])
  chosen.watch.jobs["alarm"].kind = :foreground
  edit pat = chosen.wearers["pat"]
  pat.outdoor_celsius[warm_month - 1] = 30
  pat.every_day.activities = [outdoors("06:00", "08:00")]
  chosen
}

test "a short round in any month gets one note, unless the list is a whole month" {
  (listed, warm_month) = (each(1..=31), each(1..=4))
  endings: List<Text> = match listed {
    _ if warm_month == 4 => []
    1..=15 => ["which adds {31.round_down(listed) - listed} days."]
    16..=30 => ["but {listed} days can't go round again, so a shutdown may come months sooner."]
    else => []
  }

  // The model is too slow for this many studies.
  chosen = short_when_warm(listed, warm_month)
  findings = chosen.run()
  notes = endings.map(ending => "the routine charges less than it uses, {ending}")
  expect summary.report(chosen, findings).lines()[4..].map(line => copy line)
    == notes.map(note => "With ceiling 100% and rule quiet, {note}")

  expect monthly.report(chosen, findings).lines()[6..7 + notes.size].map(line => copy line)
    == notes.map(note => "Note: {note}") + [""]
}
