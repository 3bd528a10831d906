// Tests of the notes that a trial gets, in all three reports.
import json
import server/scenarios { CommandResult, run_command }
import ./main { Report }
import ./monthly
import ./sample_studies {
  csv_header, hurried_runner, months_of, near_miss, short, short_study, summary_of, walk,
}
import ./samples { outdoors }
import ./shedding { Rule }
import ./study { Study }
import ./summary
import ./tool { with_tool }

test "a trial that outlives the aging curves says so" with scenarios {
  with_tool(() => {
    output = run_command("-", input: walk.replace("[365, 12]", "[31, 1]")).stdout
    expect output.contains("100%  none   none by month 2")
    expect output.ends_with(
      "With ceiling 60% and rule turns, the aging curves run out after month 2, so the trial stops there.\n"
    )
  })
}

test "the monthly report also says where the aging curves ran out" with scenarios {
  with_tool(() => {
    expect run_command("- --report months", input: walk.replace("[365, 12]", "[31, 1]")).stdout
      .contains("Note: the aging curves run out after month 2, so the trial stops there.\n")
  })
}

const stopped_days = """
  {csv_header}
  pat,100,none,1,1,work,300.000,1.000,86400.000,54.786,3.562,0,0,,120,120,0,0,0,0,0
  pat,100,none,2,1,work,294.786,1.434,86400.000,50.475,3.404,0,0,,120,120,0,0,0,0,0
  pat,100,none,3,1,work,289.572,1.869,86400.000,49.585,3.266,0,0,,120,120,0,0,0,0,0

  """

test "the daily report says on standard error where the aging curves ran out" with scenarios {
  with_tool(() => {
    input = near_miss.replace("[365, 24]", "[70, 4]")
    expect run_command("- --report days --rule none", input: input) == CommandResult {
      stdout: stopped_days,
      stderr: "watch-aging: wearer pat, with ceiling 100% and rule none: "
        + "the aging curves run out after month 3, so the trial stops there.\n",
    }
  })
}

test "every report warns of each trial that stopped early, or fell short with 16 to 30 days"
    with scenarios {
  with_tool(() => {
    (stops_early, listed) = (each(false, true), each(15, 16, 30, 31))
    input = short
      .replace("[3650, 12]", if stops_early { "[1, 0]" } else { "[3650, 12]" })
      .replace(`["work"]`, json.encode(List.filled<Text>(listed, "work")))
      .replace(`"ceilings_percent": [100]`, `"ceilings_percent": [100, 62.5]`)

    var warnings = List<Text>()
    if stops_early {
      warnings.push("the aging curves run out after month 1, so the trial stops there.\n")
    }

    if listed is 16 | 30 {
      warnings.push(
        "the routine charges less than it uses, but {listed} days can't go round again, "
          + "so a shutdown may come months sooner.\n"
      )
    }

    kind = each(Report.all)
    result = run_command("- --report {kind.name}{each("", " --margins")}", input: input)
    said = result.stdout + result.stderr
    expect result.exit_code == 0 and warnings.all(warning => said.count(warning) == 2)

    // A CSV file has no room for them, so they go to standard error, a trial at a time.
    lines = ["100", "62.5"].flat_map(ceiling => {
      trial = "wearer pat, with ceiling {ceiling}% and rule none"
      warnings.map(warning => "watch-aging: {trial}: {warning}")
    })

    expect result.stderr == if kind is :days { lines.join("") } else { "" }
  })
}

test "a name can't split a warning, hide it or push it off the end of its line" with scenarios {
  with_tool(() => {
    name = each("a\nb", "\u{1b}[8m", "n".repeat(2000))
    input = walk.replace("[365, 12]", "[31, 1]").replace(each(`"ann"`, `"none"`), json.quote(name))
    said = run_command("- --report days", input: input).stderr
    expect said.lines().size == 4 and not said.has(27)
    expect said.lines().all(line => line.ends_with("so the trial stops there."))
  })
}

const one_and_sixteen_summary = """
  Wearer one, over 1 month
                 first unexpected  average    worst  capacity  jobs     jobs     jobs  alarms
  ceiling  rule  shutdown          runtime  runtime    at end   run  waiting  expired  missed
     100%  none  none                24:00    24:00    100.0%    31        0        0       0
      90%  none  none                24:00    24:00    100.0%    31        0        0       0
  With ceiling 100% and rule none, the routine charges less than it uses, which adds 30 days.
  With ceiling 90% and rule none, the routine charges less than it uses, which adds 30 days.

  Wearer sixteen, over 1 month
                 first unexpected  average    worst  capacity  jobs     jobs     jobs  alarms
  ceiling  rule  shutdown          runtime  runtime    at end   run  waiting  expired  missed
     100%  none  none                24:00    24:00    100.0%    16        0        0       0
      90%  none  none                24:00    24:00    100.0%    16        0        0       0
  With ceiling 100% and rule none, the routine charges less than it uses, but 16 days can't go round again, so a shutdown may come months sooner.
  With ceiling 90% and rule none, the routine charges less than it uses, but 16 days can't go round again, so a shutdown may come months sooner.

  """

test "each trial with added days gets a line, and a list of 16 has no room for any" {
  chosen = short_study(114.5, [("one", ["work"]), ("sixteen", List.filled(16, "work"))])
  expect summary_of(Study { ..chosen, months: 1, ceilings_percent: [100, 90] })
    == one_and_sixteen_summary
}

test "the notes on added days come after all those on the aging curves" {
  var chosen = short_study(114.5, [("pat", ["work"])])
  chosen.ceilings_percent = [100, 90]
  chosen.aging.loss_by_days = [(0, 0), (1, 0)]
  outlived = "the aging curves run out after month 1, so the trial stops there."
  added = "the routine charges less than it uses, which adds 30 days."
  expect summary_of(chosen).lines().last_items(4) == [
    "With ceiling 100% and rule none, {outlived}",
    "With ceiling 90% and rule none, {outlived}",
    "With ceiling 100% and rule none, {added}",
    "With ceiling 90% and rule none, {added}",
  ]

  expect months_of(chosen).lines()[4..7] == ["Note: {outlived}", "Note: {added}", ""]
}

test "one added day is singular, and a thousand have a comma" {
  // From 10%, the first day runs flat, and the second draws nothing.
  flat = short_study(60, [("pat", ["skip"])])
  expect summary_of(Study { ..flat, months: 1, ceilings_percent: [10] }).ends_with("adds 1 day.\n")

  // It's short by a microamp hour a day, which never runs it down.
  barely = short_study(115.144, [("pat", ["work"])])
  expect summary_of(Study { ..barely, months: 34 }).ends_with("adds 1,020 days.\n")
}

const sixteen_runs_summary = """
  Wearer runner, over 12 months
                 first unexpected  average    worst  capacity    jobs     jobs     jobs  alarms
  ceiling  rule  shutdown          runtime  runtime    at end     run  waiting  expired  missed
     100%  none  month 10, at 6%     23:44    21:30     94.0%  53,938        0      590       0

  Earliest, with ceiling 100% and rule none:
    Month 10, sample day 1 (run), at 07:15:00.
    The cell was 6.1% full, at 14.5 °C.
    253 mA for radio + motor + gps + heart pulled it from 3.543 V to 2.883 V.
    The gauge last showed 5%.
  With ceiling 100% and rule none, the routine charges less than it uses, but 16 days can't go round again, so a shutdown may come months sooner.

  """

test "a list of 16 puts off a shutdown from month 2 to month 10, and the summary warns of that" {
  expect summary_of(hurried_runner(16, "10:18:30")) == sixteen_runs_summary
  expect summary_of(hurried_runner(30, "10:18:30"))
    .ends_with("but 30 days can't go round again, so a shutdown may come months sooner.\n")

  whole_month = summary_of(hurried_runner(31, "10:18:30"))
  expect whole_month.contains("month 2, at 12%") and not whole_month.contains("the routine")
  expect not summary_of(hurried_runner(16, "11:00")).contains("the routine")
}

// Three months, in which only the one that's warm falls short. In the others, the rule skips the
// morning's motor, which brings a day down to 115 mAh.
fn short_when_warm(days_listed: Int, warm_month: Int) -> Study {
  var chosen = short_study(115.1, [("pat", List.filled(days_listed, "work"))])
  chosen.months = 3
  chosen.rules = Map.of_pairs([("quiet", Rule { below_celsius: 20, skips: ["motor"] })])
  chosen.watch.jobs["alarm"].kind = :foreground
  edit pat = chosen.wearers["pat"]
  pat.outdoor_celsius[warm_month - 1] = 30
  pat.every_day.activities = [outdoors("06:00", "08:00")]
  chosen
}

test "a short round in any month gets one note, unless the list is a whole month" {
  (listed, warm_month) = (each(1..=31), each(1..=4))
  endings: List<Text> = match listed {
    _ if warm_month == 4 => []
    1..=15 => ["which adds {31.round_down(listed) - listed} days."]
    16..=30 => ["but {listed} days can't go round again, so a shutdown may come months sooner."]
    else => []
  }

  // The model is too slow for this many studies.
  results = short_when_warm(listed, warm_month).run()
  notes = endings.map(ending => "the routine charges less than it uses, {ending}")
  expect summary.report(results).lines()[4..].map(line => copy line)
    == notes.map(note => "With ceiling 100% and rule quiet, {note}")

  expect monthly.report(results).lines()[6..7 + notes.size].map(line => copy line)
    == notes.map(note => "Note: {note}") + [""]
}

// It lists 16 days that charge less than they use, and its aging curves run out after month 2.
fn sixteen_days(months: Int) -> Text {
  near_miss
    .replace(`"months": 8`, `"months": ` + "{months}")
    .replace("[365, 24]", "[40, 4]")
    .replace(`"charger_ma": 300`, `"charger_ma": 68`)
    .replace(`["work"]`, json.encode(List.filled<Text>(16, "work")))
}

const both_notes_summary = """
  Wearer pat, over 4 months
                 first unexpected  average    worst  capacity   jobs     jobs     jobs  alarms
  ceiling  rule  shutdown          runtime  runtime    at end    run  waiting  expired  missed
     100%  none  month 2, at 23%     22:51    11:45     96.9%  3,645        0      195       0
      80%  none  month 2, at 22%     22:33    11:30     96.9%  3,629        0      211       0

  Earliest, with ceiling 100% and rule none:
    Month 2, sample day 1 (work), at 07:45:30.
    The cell was 23.7% full, at 0.0 °C.
    155 mA for radio + gps pulled it from 3.542 V to 2.996 V.
    The gauge last showed 14%.
  With ceiling 100% and rule none, the aging curves run out after month 2, so the trial stops there.
  With ceiling 80% and rule none, the aging curves run out after month 2, so the trial stops there.
  With ceiling 100% and rule none, the routine charges less than it uses, but 16 days can't go round again, so a shutdown may come months sooner.
  With ceiling 80% and rule none, the routine charges less than it uses, but 16 days can't go round again, so a shutdown may come months sooner.

  """

test "the summary gives each kind of note for every trial, before the next kind" with scenarios {
  with_tool(() => {
    expect run_command("- --rule none", input: sixteen_days(4).replace("[100],", "[100, 80],"))
      == CommandResult { stdout: both_notes_summary }
  })
}

const both_notes_months = """
  Wearer pat, with ceiling 100% and rule none
                               average    worst  lowest  lowest  lowest     days  unexpected   ran     jobs  alarms
  month  capacity  resistance  runtime  runtime  charge   volts  margin  at risk   shutdowns  flat  expired  missed
      1    100.0%       1.00x    24:00    24:00    3.8%   3.256   0.009        0           0     0        0       0
      2     96.9%       1.76x    21:42    11:45    2.7%   2.996  -0.409       16           3     0      195       0
  Note: the aging curves run out after month 2, so the trial stops there.
  Note: the routine charges less than it uses, but 16 days can't go round again, so a shutdown may come months sooner.

  First unexpected shutdown:
    Month 2, sample day 1 (work), at 07:45:30.
    The cell was 23.7% full, at 0.0 °C.
    155 mA for radio + gps pulled it from 3.542 V to 2.996 V.
    The gauge last showed 14%.

  First at risk:
    Month 2, sample day 1 (work), at 07:01:00.
    The cell was 32.7% full, at 0.0 °C.
    270 mA for radio + motor + screen + gps would pull it from 3.596 V to 2.645 V.
    The gauge last showed 23%.

  Over all the sample days:
    4651.640 mAh in: 300.000 at the start, 4351.640 charged
    4651.640 mAh out: 4461.605 drawn, 4.162 lost with capacity, 185.872 left
    3,840 jobs: 3,645 run, 0 waiting, 195 expired
    0 alarms: 0 rung, 0 missed

  """

test "the monthly report's notes come between its table and its stories" with scenarios {
  with_tool(() => {
    expect run_command("- --report months --margins --rule none", input: sixteen_days(4))
      == CommandResult { stdout: both_notes_months }
  })
}

const unrepeated_days = """
  {csv_header}
  pat,100,none,1,1,work,300.000,1.000,86400.000,54.786,3.562,0,0,,120,120,0,0,0,0,0
  pat,100,none,1,2,work,300.000,1.000,86400.000,51.275,3.541,0,0,,120,120,0,0,0,0,0
  pat,100,none,1,3,work,300.000,1.000,86400.000,47.884,3.521,0,0,,120,120,0,0,0,0,0
  pat,100,none,1,4,work,300.000,1.000,86400.000,44.493,3.500,0,0,,120,120,0,0,0,0,0
  pat,100,none,1,5,work,300.000,1.000,86400.000,41.102,3.480,0,0,,120,120,0,0,0,0,0
  pat,100,none,1,6,work,300.000,1.000,86400.000,37.711,3.460,0,0,,120,120,0,0,0,0,0
  pat,100,none,1,7,work,300.000,1.000,86400.000,34.320,3.439,0,0,,120,120,0,0,0,0,0
  pat,100,none,1,8,work,300.000,1.000,86400.000,30.928,3.419,0,0,,120,120,0,0,0,0,0
  pat,100,none,1,9,work,300.000,1.000,86400.000,27.537,3.399,0,0,,120,120,0,0,0,0,0
  pat,100,none,1,10,work,300.000,1.000,86400.000,24.146,3.378,0,0,,120,120,0,0,0,0,0
  pat,100,none,1,11,work,300.000,1.000,86400.000,20.755,3.358,0,0,,120,120,0,0,0,0,0
  pat,100,none,1,12,work,300.000,1.000,86400.000,17.364,3.337,0,0,,120,120,0,0,0,0,0
  pat,100,none,1,13,work,300.000,1.000,86400.000,13.973,3.317,0,0,,120,120,0,0,0,0,0
  pat,100,none,1,14,work,300.000,1.000,86400.000,10.582,3.297,0,0,,120,120,0,0,0,0,0
  pat,100,none,1,15,work,300.000,1.000,86400.000,7.191,3.276,0,0,,120,120,0,0,0,0,0
  pat,100,none,1,16,work,300.000,1.000,86400.000,3.800,3.256,0,0,,120,120,0,0,0,0,0

  """

test "the daily report has just the 16 listed days, and warns of them" with scenarios {
  with_tool(() => {
    expect run_command("- --report days --rule none", input: sixteen_days(1)) == CommandResult {
      stdout: unrepeated_days,
      stderr: "watch-aging: wearer pat, with ceiling 100% and rule none: "
        + "the routine charges less than it uses, but 16 days can't go round again, "
        + "so a shutdown may come months sooner.\n",
    }
  })
}
