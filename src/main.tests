// These tests run the real main on a simulated machine.
import json
import server/scenarios { CommandResult, run_command, start_command }
import ./life_model { expect_agreement }
import ./studies { csv_header, mixed, near_miss, short, walk }

fn with_tool(scene: fn()) {
  scenarios.run(main, autostart: false, files: [("walk", walk)], scene)
}

// In the cold of month 2, 1% is lost and the resistance is 3.3 ohms. From 60%, 7 mAh leaves 52.9%.
// The watch is then off from 07:00 until it goes on the charger at 20:00.
const walk_summary = """
  Wearer ann, over 3 months
                  first unexpected  average    worst  capacity  jobs     jobs     jobs  alarms
  ceiling  rule   shutdown          runtime  runtime    at end   run  waiting  expired  missed
     100%  none   none                24:00    24:00     98.0%     3        0        0       0
     100%  turns  none                24:00    24:00     98.0%     3        0        0       0
      60%  none   month 2, at 52%     19:40    11:00     98.0%     2        0        1       1
      60%  turns  none                24:00    24:00     98.0%     3        0        0       0

  Earliest, with ceiling 60% and rule none:
    Month 2, sample day 1 (walk), at 07:00:00.
    The cell was 52.9% full, at 0.0 °C.
    201 mA for radio + motor pulled it from 3.529 V to 2.865 V.
    The gauge last showed 52%.

  """

test "the summary compares ceilings and rules" with scenarios {
  with_tool(() => {
    expect run_command("walk") == CommandResult { stdout: walk_summary }
    expect run_command("-", input: walk) == CommandResult { stdout: walk_summary }
  })
}

test "options narrow the study, and may try another ceiling" with scenarios {
  with_tool(() => {
    expect run_command("walk --wearer ann --rule none --ceiling 62.5").stdout.lines()[3..5] == [
      "  62.5%  none  month 2, at 55%     19:40    11:00     98.0%     2        0        1       1",
      "",
    ]

    expect run_command("walk --rule often") == CommandResult {
      exit_code: 1,
      stderr: "watch-aging: there's no rule \"often\". The study has none, turns\n",
    }

    expect run_command("walk --wearer bo").exit_code == 1
    expect run_command("walk --ceiling 101").exit_code == 2
  })
}

// A whole day draws 20.02 mAh, and the day of the shutdown 7. Each 1% lost strands 0.6 mAh.
const walk_months = """
  Wearer ann, with ceiling 60% and rule none
                               average    worst  lowest  lowest  unexpected   ran     jobs  alarms
  month  capacity  resistance  runtime  runtime  charge   volts   shutdowns  flat  expired  missed
      1    100.0%       1.00x    24:00    24:00   39.9%   3.328           0     0        0       0
      2     99.0%       1.10x    11:00    11:00   52.9%   2.865           1     0        1       1
      3     98.0%       1.20x    24:00    24:00   39.5%   3.286           0     0        0       0

  First unexpected shutdown:
    Month 2, sample day 1 (walk), at 07:00:00.
    The cell was 52.9% full, at 0.0 °C.
    201 mA for radio + motor pulled it from 3.529 V to 2.865 V.
    The gauge last showed 52%.

  Over all the sample days:
    107.040 mAh in: 60.000 at the start, 47.040 charged
    107.040 mAh out: 47.040 drawn, 1.200 lost with capacity, 58.800 left
    3 jobs: 2 run, 0 waiting, 1 expired
    3 alarms: 2 rung, 1 missed

  """

test "the monthly report follows a trial, and balances its books" with scenarios {
  with_tool(() => {
    expect run_command("walk --report months --ceiling 60 --rule none")
      == CommandResult { stdout: walk_months }
  })
}

test "the books show an alarm that's still ringing at the end" with scenarios {
  with_tool(() => {
    late = walk.replace(`"wake", "at": "07:00"`, `"wake", "at": "23:59:59.999"`)
    expect run_command("- --report months", input: late).stdout
      .ends_with("3 alarms: 2 rung, 0 missed, 1 still ringing\n")
  })
}

const walk_days = """
  {csv_header}
  ann,60,none,1,1,walk,100.000,1.000,86400.000,39.980,3.328,0,0,,1,1,0,0,1,1,0
  ann,60,none,2,1,walk,99.000,1.100,39600.000,52.929,2.865,1,0,07:00:00,1,0,0,1,1,0,1
  ann,60,none,3,1,walk,98.000,1.200,86400.000,39.571,3.286,0,0,,1,1,0,0,1,1,0

  """

test "the daily report has a row for each sample day" with scenarios {
  with_tool(() => {
    expect run_command("walk --report days --ceiling 60 --rule none")
      == CommandResult { stdout: walk_days }
  })
}

// The hike draws 20 mA from noon. New, the cell has 72 mAh left above its cutoff, which lasts until
// 15:36. In month 2 it has 62.4 mAh, which lasts until 15:07:12. That month is cold, so the alarm
// shuts the watch down at 07:00, and again at 08:00 after a charge that began at 07:10.
const mixed_summary = """
  Wearer bo, over 2 months
                 first unexpected  average    worst  capacity  jobs     jobs     jobs  alarms
  ceiling  rule  shutdown          runtime  runtime    at end   run  waiting  expired  missed
      80%  low   month 2, at 57%     15:38     7:50     90.0%    66        4       26       5

  Earliest, with ceiling 80% and rule low:
    Month 2, sample day 1 (outdoors), at 07:00:00.
    The cell was 57.7% full, at 0.0 °C.
    151 mA for motor pulled it from 3.577 V to 2.671 V.
    The gauge last showed 51%.

  """

const mixed_months = """
  Wearer bo, with ceiling 80% and rule low
                               average    worst  lowest  lowest  unexpected   ran     jobs  alarms
  month  capacity  resistance  runtime  runtime  charge   volts   shutdowns  flat  expired  missed
      1    100.0%       1.00x    19:48    15:36    2.0%   3.000           0     1        7       0
      2     90.0%       2.00x    11:28     7:50    2.0%   2.671           2     1       19       5

  First unexpected shutdown:
    Month 2, sample day 1 (outdoors), at 07:00:00.
    The cell was 57.7% full, at 0.0 °C.
    151 mA for motor pulled it from 3.577 V to 2.671 V.
    The gauge last showed 51%.

  Over all the sample days:
    206.750 mAh in: 80.000 at the start, 126.750 charged
    206.750 mAh out: 202.950 drawn, 0.200 lost with capacity, 3.600 left
    96 jobs: 66 run, 4 waiting, 26 expired
    12 alarms: 7 rung, 5 missed

  """

const mixed_days = """
  {csv_header}
  bo,80,low,1,1,outdoors,100.000,1.000,86400.000,59.823,3.448,0,0,,24,24,0,0,5,5,0
  bo,80,low,1,2,hike,100.000,1.000,56160.000,2.000,3.000,0,1,15:36:00,24,13,4,7,1,1,0
  bo,80,low,2,1,outdoors,90.000,2.000,28200.000,2.000,2.671,2,0,07:00:00,24,12,4,12,5,0,5
  bo,80,low,2,2,hike,90.000,2.000,54432.000,4.000,3.000,0,1,15:07:12,24,17,4,7,1,1,0

  """

test "each report puts each figure in its own place" with scenarios {
  with_tool(() => {
    expect run_command("-", input: mixed) == CommandResult { stdout: mixed_summary }
    expect run_command("- --report months", input: mixed) == CommandResult { stdout: mixed_months }
    expect run_command("- --report days", input: mixed) == CommandResult { stdout: mixed_days }
  })
}

const near_miss_summary = """
  Wearer pat, over 8 months
                       first unexpected  first    lowest  average    worst  capacity  jobs     jobs     jobs  alarms
  ceiling  rule        shutdown          at risk  margin  runtime  runtime    at end   run  waiting  expired  missed
     100%  none        month 5, at 80%   month 3  -1.554    17:35    11:10     86.0%   684        0      276       0
     100%  take-turns  month 5, at 80%   month 3  -1.554    17:35    11:10     86.0%   684        0      276       0
     100%  warm-only   month 5, at 80%   month 3  -1.542    17:35    11:10     86.0%   684        0      276       0

  Earliest, with ceiling 100% and rule none:
    Month 5, sample day 1 (work), at 07:10:00.
    The cell was 80.7% full, at 0.0 °C.
    150 mA for motor + screen + gps pulled it from 3.884 V to 2.984 V.
    The gauge last showed 57%.

  Earliest at risk, with ceiling 100% and rule none:
    Month 3, sample day 1 (work), at 07:01:00.
    The cell was 83.3% full, at 0.0 °C.
    270 mA for radio + motor + screen + gps would pull it from 3.900 V to 2.820 V.
    The gauge last showed 71%.

  """

test "--margins adds two columns and a story to the summary" with scenarios {
  with_tool(() => {
    expect run_command("- --margins", input: near_miss)
      == CommandResult { stdout: near_miss_summary }
  })
}

const near_miss_months = """
  Wearer pat, with ceiling 100% and rule none
                               average    worst  lowest  lowest  lowest     days  unexpected   ran     jobs  alarms
  month  capacity  resistance  runtime  runtime  charge   volts  margin  at risk   shutdowns  flat  expired  missed
      1    100.0%       1.00x    24:00    24:00   54.7%   3.562   0.315        0           0     0        0       0
      2     98.0%       1.50x    24:00    24:00   50.3%   3.383   0.021        0           0     0        0       0
      3     96.0%       2.00x    24:00    24:00   49.3%   3.225  -0.252        1           0     0        0       0
      4     94.0%       2.50x    24:00    24:00   48.2%   3.067  -0.526        1           0     0        0       0
      5     92.0%       3.00x    11:10    11:10   80.7%   2.984  -0.736        1           1     0       69       0
      6     90.0%       3.50x    11:10    11:10   80.3%   2.832  -1.008        1           1     0       69       0
      7     88.0%       4.00x    11:10    11:10   79.8%   2.679  -1.281        1           1     0       69       0
      8     86.0%       4.50x    11:10    11:10   79.4%   2.526  -1.554        1           1     0       69       0

  First unexpected shutdown:
    Month 5, sample day 1 (work), at 07:10:00.
    The cell was 80.7% full, at 0.0 °C.
    150 mA for motor + screen + gps pulled it from 3.884 V to 2.984 V.
    The gauge last showed 57%.

  First at risk:
    Month 3, sample day 1 (work), at 07:01:00.
    The cell was 83.3% full, at 0.0 °C.
    270 mA for radio + motor + screen + gps would pull it from 3.900 V to 2.820 V.
    The gauge last showed 71%.

  Over all the sample days:
    1085.890 mAh in: 300.000 at the start, 785.890 charged
    1085.890 mAh out: 797.995 drawn, 40.428 lost with capacity, 247.466 left
    960 jobs: 684 run, 0 waiting, 276 expired
    0 alarms: 0 rung, 0 missed

  """

test "--margins adds to the monthly and daily reports too" with scenarios {
  with_tool(() => {
    expect run_command("- --report months --margins --rule none", input: near_miss)
      == CommandResult { stdout: near_miss_months }

    lines = run_command("- --report days --margins", input: near_miss).stdout.lines()
    expect lines[3].ends_with(",-0.252,07:01:00")
  })
}

test "--margins leaves a row's other cells as they were, even if a name has to be escaped"
    with scenarios {
  with_tool(() => {
    input = near_miss.replace(`"pat"`, `"=1+1,"`)
    plain = run_command("- --report days", input: input).stdout.lines()[3]
    expect plain.starts_with(`"'=1+1,`)
    expect run_command("- --report days --margins", input: input).stdout.lines()[3]
      == "{plain},-0.252,07:01:00"
  })
}

test "the figures behind these reports are the model's" {
  _ = expect_agreement(study.parse(each(walk, mixed, near_miss)))
}

test "the monthly report shows a shutdown while idling, and a month with no voltage"
    with scenarios {
  with_tool(() => {
    frail = walk
      .replace(`"charging": true`, `"charging": false`)
      .replace(`"cutoff_volts": 3`, `"cutoff_volts": 3.6`)

    lines = run_command("- --report months --ceiling 60 --rule none", input: frail).stdout.lines()
    expect lines[4].words().list()
      == ["2", "99.0%", "1.10x", "0:00", "0:00", "60.0%", "-", "0", "0", "1", "1"]
    expect lines[10] == "  1 mA for idling pulled it from 3.600 V to 3.599 V."
  })
}

test "a watch with no charge and no charger runs flat at once, and stays off" with scenarios {
  with_tool(() => {
    unplugged = walk.replace(`"charging": true`, `"charging": false`)
    expect run_command("- --report days --ceiling 0 --rule none", input: unplugged).stdout
        .lines()[1..3]
      == [
        "ann,0,none,1,1,walk,100.000,1.000,0.000,0.000,2.999,0,1,00:00:00,1,0,0,1,1,0,1",
        "ann,0,none,2,1,walk,99.000,1.100,0.000,0.000,,0,0,,1,0,0,1,1,0,1",
      ]
  })
}

test "a trial that outlives the aging curves says so" with scenarios {
  with_tool(() => {
    output = run_command("-", input: walk.replace("[365, 12]", "[31, 1]")).stdout
    expect output.contains("100%  none   none by month 2")
    expect output.ends_with(
      "With ceiling 60% and rule turns, the aging curves run out after month 2, so the trial stops there.\n"
    )
  })
}

test "the monthly report also says where the aging curves ran out" with scenarios {
  with_tool(() => {
    expect run_command("- --report months", input: walk.replace("[365, 12]", "[31, 1]")).stdout
      .contains("Note: the aging curves run out after month 2, so the trial stops there.\n")
  })
}

const stopped_days = """
  {csv_header}
  pat,100,none,1,1,work,300.000,1.000,86400.000,54.786,3.562,0,0,,120,120,0,0,0,0,0
  pat,100,none,2,1,work,294.786,1.434,86400.000,50.475,3.404,0,0,,120,120,0,0,0,0,0
  pat,100,none,3,1,work,289.572,1.869,86400.000,49.585,3.266,0,0,,120,120,0,0,0,0,0

  """

test "the daily report says on standard error where the aging curves ran out" with scenarios {
  with_tool(() => {
    input = near_miss.replace("[365, 24]", "[70, 4]")
    expect run_command("- --report days --rule none", input: input) == CommandResult {
      stdout: stopped_days,
      stderr: "watch-aging: wearer pat, with ceiling 100% and rule none: "
        + "the aging curves run out after month 3, so the trial stops there.\n",
    }
  })
}

test "every report warns of each trial that stopped early, or fell short with 16 to 30 days"
    with scenarios {
  with_tool(() => {
    (stops_early, listed) = (each(false, true), each(15, 16, 30, 31))
    input = short
      .replace("[3650, 12]", if stops_early { "[1, 0]" } else { "[3650, 12]" })
      .replace(`["work"]`, json.encode(List.filled<Text>(listed, "work")))
      .replace(`"ceilings_percent": [100]`, `"ceilings_percent": [100, 62.5]`)

    var warnings = List<Text>()
    if stops_early {
      warnings.push("the aging curves run out after month 1, so the trial stops there.\n")
    }

    if listed is 16 | 30 {
      warnings.push(
        "the routine charges less than it uses, but {listed} days can't go round again, "
          + "so a shutdown may come months sooner.\n"
      )
    }

    kind = each(Report.all)
    result = run_command("- --report {kind.name}{each("", " --margins")}", input: input)
    said = result.stdout + result.stderr
    expect result.exit_code == 0 and warnings.all(warning => said.count(warning) == 2)

    // A CSV file has no room for them, so they go to standard error, a trial at a time.
    lines = ["100", "62.5"].flat_map(ceiling => {
      trial = "wearer pat, with ceiling {ceiling}% and rule none"
      warnings.map(warning => "watch-aging: {trial}: {warning}")
    })

    expect result.stderr == if kind is :days { lines.join("") } else { "" }
  })
}

test "a name can't send control codes to the terminal" with scenarios {
  with_tool(() => {
    name = each(`"ann"`, `"none"`, `"walk"`, `"radio"`)
    result =
      run_command("- --report {each(Report.all).name}", input: walk.replace(name, `"\u001b[2J"`))
    expect result.exit_code == 0 and not result.stdout.has(27)
  })
}

test "a name can't split a warning, hide it or push it off the end of its line" with scenarios {
  with_tool(() => {
    name = each("a\nb", "\u{1b}[8m", "n".repeat(2000))
    input = walk.replace("[365, 12]", "[31, 1]").replace(each(`"ann"`, `"none"`), json.quote(name))
    said = run_command("- --report days", input: input).stderr
    expect said.lines().size == 4 and not said.has(27)
    expect said.lines().all(line => line.ends_with("so the trial stops there."))
  })
}

test "each kind of failure has its exit code" with scenarios {
  with_tool(() => {
    expect run_command("-", input: walk.replace(`"months": 3,`, ""))
      == CommandResult { exit_code: 1, stderr: "watch-aging: months: is needed\n" }

    expect run_command("-", input: walk.replace(`"months": 3,`, `"months": 3`)) == CommandResult {
      exit_code: 1,
      stderr: "watch-aging: the study: must be JSON, but has a syntax error at line 3, column 3\n",
    }

    expect run_command("x")
      == CommandResult { exit_code: 2, stderr: "watch-aging: \"x\": no such file or folder\n" }

    expect run_command("").exit_code == 2
    expect run_command("--help").stdout.contains("usage")
  })
}

test "a weekly timer is refused, and not run daily" with scenarios {
  with_tool(() => {
    weekly = walk.replace(`"sync", "at": "07:00"`, `"sync", "at": "07:00", "every_s": 604800`)
    expect run_command("-", input: weekly) == CommandResult {
      exit_code: 1,
      stderr: "watch-aging: watch.timers[0].every_s: must be 1 to 86400\n",
    }
  })
}

test "a burst that ends in the millisecond that it begins is refused, and not run for a day"
    with scenarios {
  with_tool(() => {
    (list, entry, place) = each(
      (`"exposure_percent": 100 }`, `"uses": ["radio"]`, "wearers.pat.days.work.activities[1]"),
      (`"every_s": 900 }`, `"job": "sync", "every_s": 1`, "watch.timers[1]"),
    )

    burst = `, { "at": "12:00:00.0001", "until": "12:00:00.0009", ` + entry + " }"
    expect run_command("-", input: near_miss.replace(list, list + burst)) == CommandResult {
      exit_code: 1,
      stderr: "watch-aging: {place}: can't end later in the same millisecond that it begins\n",
    }
  })
}

const fine_days = """
  {csv_header}
  pat,100,none,1,1,burst,300.000,1.000,86400.000,64.888,3.658,0,0,,96,96,0,0,0,0,0
  pat,100,none,1,2,all day,300.000,1.000,86400.000,56.044,3.612,0,0,,96,96,0,0,0,0,0
  pat,100,none,1,3,next,300.000,1.000,86400.000,52.044,3.589,0,0,,96,96,0,0,0,0,0
  pat,100,none,1,4,plain,300.000,1.000,86400.000,61.377,3.645,0,0,,96,96,0,0,0,0,0

  """

test "a burst that crosses into the next millisecond is run, and equal times are a whole day"
    with scenarios {
  with_tool(() => {
    days = `"burst": { "activities": [`
      + `{ "at": "12:00:00.0009", "until": "12:00:00.0011", "uses": ["radio", "motor"] }] }, `
      + `"all day": { "activities": [`
      + `{ "at": "12:00:00.0005", "until": "12:00:00.00050", "uses": ["heart"] }] }, `
      + `"next": {}, "plain": {}, `

    input = near_miss
      .replace(`"months": 8`, `"months": 1`)
      .replace(`"gps": 30`, `"gps": 30, "heart": 2`)
      .replace(`"work": {`, days + `"work": {`)
      .replace(`["work"]`, `["burst", "all day", "next", "plain"]`)

    expect run_command("- --report days --rule none", input: input)
      == CommandResult { stdout: fine_days }
  })
}

test "a rule that skips an unknown feature is refused, even if another rule is picked"
    with scenarios {
  with_tool(() => {
    quiet = `"quiet": { "below_celsius": 10, "skips": ["screen", "moter"] }`
    misspelled = near_miss.replace(`"warm-only": { "below_celsius": 10 }`, quiet)
    expect run_command(each("-", "- --rule none"), input: misspelled) == CommandResult {
      exit_code: 1,
      stderr: "watch-aging: rule quiet: there's no feature \"moter\"\n",
    }
  })
}

test "a reader that goes away ends the tool with 141" with scenarios {
  with_tool(() => {
    process = start_command("walk")
    process.close_output()
    expect process.wait_for_exit(1m) == 141
  })
}
