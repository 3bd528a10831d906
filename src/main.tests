// Tests of the command line. Each report's own are in summary.tests, monthly.tests or daily.tests.
import json
import server/scenarios { CommandResult, run_command, start_command }
import ./routine { Wearer }
import ./sample_studies { csv_header, near_miss, walk }
import ./tool { with_tool }

test "options narrow the study, and may try another ceiling" with scenarios {
  with_tool(() => {
    expect run_command("walk --wearer ann --rule none --ceiling 62.5").stdout.lines()[3..5] == [
      "  62.5%  none  month 2, at 55%     19:40    11:00     98.0%     2        0        1       1",
      "",
    ]

    expect run_command("walk --rule often") == CommandResult {
      exit_code: 1,
      stderr: "watch-aging: there's no rule \"often\". The study has none, turns\n",
    }

    expect run_command("walk --wearer bo").exit_code == 1
    expect run_command("walk --ceiling 101").exit_code == 2
  })
}

const narrowed_summary = """
  Wearer pat, over 8 months
                      first unexpected  average    worst  capacity  jobs     jobs     jobs  alarms
  ceiling  rule       shutdown          runtime  runtime    at end   run  waiting  expired  missed
    62.5%  warm-only  month 4, at 43%     15:57    11:00     86.0%   614        0      346       0

  Earliest, with ceiling 62.5% and rule warm-only:
    Month 4, sample day 1 (work), at 07:10:00.
    The cell was 43.6% full, at 0.0 °C.
    150 mA for motor + screen + gps pulled it from 3.662 V to 2.912 V.
    The gauge last showed 26%.

  """

test "--wearer picks one of several, and a name that isn't there is refused" with scenarios {
  with_tool(() => {
    var both = study.parse(near_miss)
    pat = both.wearers["pat"]
    sam = Wearer { ..pat, outdoor_celsius: List.filled_by(12, _ => 25) }
    both.wearers = Map.of_pairs([("sam", sam), ("pat", pat)])
    expect run_command("- --wearer pat --ceiling 62.5 --rule warm-only", input: json.encode(both))
      == CommandResult { stdout: narrowed_summary }

    expect run_command("- --wearer sam", input: near_miss) == CommandResult {
      exit_code: 1,
      stderr: "watch-aging: there's no wearer \"sam\". The study has pat\n",
    }
  })
}

test "a name can't send control codes to the terminal" with scenarios {
  with_tool(() => {
    name = each(`"ann"`, `"none"`, `"walk"`, `"radio"`)
    result =
      run_command("- --report {each(Report.all).name}", input: walk.replace(name, `"\u001b[2J"`))
    expect result.exit_code == 0 and not result.stdout.has(27)
  })
}

test "each kind of failure has its exit code" with scenarios {
  with_tool(() => {
    expect run_command("-", input: walk.replace(`"months": 3,`, ""))
      == CommandResult { exit_code: 1, stderr: "watch-aging: months: is needed\n" }

    expect run_command("-", input: walk.replace(`"months": 3,`, `"months": 3`)) == CommandResult {
      exit_code: 1,
      stderr: "watch-aging: the study: must be JSON, but has a syntax error at line 3, column 3\n",
    }

    missing = each("x", "missing.json")
    expect run_command(missing) == CommandResult {
      exit_code: 2,
      stderr: "watch-aging: \"{missing}\": no such file or folder\n",
    }

    expect run_command("").exit_code == 2
    expect run_command("--help").stdout.contains("usage")
  })
}

test "a weekly timer is refused, and not run daily" with scenarios {
  with_tool(() => {
    weekly = walk.replace(`"sync", "at": "07:00"`, `"sync", "at": "07:00", "every_s": 604800`)
    expect run_command("-", input: weekly) == CommandResult {
      exit_code: 1,
      stderr: "watch-aging: watch.timers[0].every_s: must be 1 to 86400\n",
    }
  })
}

test "a burst that ends in the millisecond that it begins is refused, and not run for a day"
    with scenarios {
  with_tool(() => {
    (list, entry, place) = each(
      (`"exposure_percent": 100 }`, `"uses": ["radio"]`, "wearers.pat.days.work.activities[1]"),
      (`"every_s": 900 }`, `"job": "sync", "every_s": 1`, "watch.timers[1]"),
    )

    burst = `, { "at": "12:00:00.0001", "until": "12:00:00.0009", ` + entry + " }"
    expect run_command("-", input: near_miss.replace(list, list + burst)) == CommandResult {
      exit_code: 1,
      stderr: "watch-aging: {place}: can't end later in the same millisecond that it begins\n",
    }
  })
}

const fine_days = """
  {csv_header}
  pat,100,none,1,1,burst,300.000,1.000,86400.000,64.888,3.658,0,0,,96,96,0,0,0,0,0
  pat,100,none,1,2,all day,300.000,1.000,86400.000,56.044,3.612,0,0,,96,96,0,0,0,0,0
  pat,100,none,1,3,next,300.000,1.000,86400.000,52.044,3.589,0,0,,96,96,0,0,0,0,0
  pat,100,none,1,4,plain,300.000,1.000,86400.000,61.377,3.645,0,0,,96,96,0,0,0,0,0

  """

test "a burst that crosses into the next millisecond is run, and equal times are a whole day"
    with scenarios {
  with_tool(() => {
    days = `"burst": { "activities": [`
      + `{ "at": "12:00:00.0009", "until": "12:00:00.0011", "uses": ["radio", "motor"] }] }, `
      + `"all day": { "activities": [`
      + `{ "at": "12:00:00.0005", "until": "12:00:00.00050", "uses": ["heart"] }] }, `
      + `"next": {}, "plain": {}, `

    input = near_miss
      .replace(`"months": 8`, `"months": 1`)
      .replace(`"gps": 30`, `"gps": 30, "heart": 2`)
      .replace(`"work": {`, days + `"work": {`)
      .replace(`["work"]`, `["burst", "all day", "next", "plain"]`)

    expect run_command("- --report days --rule none", input: input)
      == CommandResult { stdout: fine_days }
  })
}

test "a rule that skips an unknown feature is refused, even if another rule is picked"
    with scenarios {
  with_tool(() => {
    quiet = `"quiet": { "below_celsius": 10, "skips": ["screen", "moter"] }`
    misspelled = near_miss.replace(`"warm-only": { "below_celsius": 10 }`, quiet)
    expect run_command(each("-", "- --rule none"), input: misspelled) == CommandResult {
      exit_code: 1,
      stderr: "watch-aging: rule quiet: there's no feature \"moter\"\n",
    }
  })
}

test "a reader that goes away ends the tool with 141" with scenarios {
  with_tool(() => {
    process = start_command("walk")
    process.close_output()
    expect process.wait_for_exit(1m) == 141
  })
}
