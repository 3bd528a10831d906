// Tests of the months report. Its notes are tested with the other reports', in notes.tests.
import server/scenarios { CommandResult, run_command }
import ./cell { Percent }
import ./device { JobType }
import ./sample_studies { mixed, months_of, near_miss, run_down_study, short_study, walk }
import ./samples { once }
import ./shedding { Rule }
import ./study { Study }
import ./tool { with_tool }

// A whole day draws 20.02 mAh, and the day of the shutdown 7. Each 1% lost strands 0.6 mAh.
const walk_months = """
  Wearer ann, with ceiling 60% and rule none
                               average    worst  lowest  lowest  unexpected   ran     jobs  alarms
  month  capacity  resistance  runtime  runtime  charge   volts   shutdowns  flat  expired  missed
      1    100.0%       1.00x    24:00    24:00   39.9%   3.328           0     0        0       0
      2     99.0%       1.10x    11:00    11:00   52.9%   2.865           1     0        1       1
      3     98.0%       1.20x    24:00    24:00   39.5%   3.286           0     0        0       0

  First unexpected shutdown:
    Month 2, sample day 1 (walk), at 07:00:00.
    The cell was 52.9% full, at 0.0 °C.
    201 mA for radio + motor pulled it from 3.529 V to 2.865 V.
    The gauge last showed 52%.

  Over all the sample days:
    107.040 mAh in: 60.000 at the start, 47.040 charged
    107.040 mAh out: 47.040 drawn, 1.200 lost with capacity, 58.800 left
    3 jobs: 2 run, 0 waiting, 1 expired
    3 alarms: 2 rung, 1 missed

  """

test "the monthly report follows a trial, and balances its books" with scenarios {
  with_tool(() => {
    expect run_command("walk --report months --ceiling 60 --rule none")
      == CommandResult { stdout: walk_months }
  })
}

test "the books show an alarm that's still ringing at the end" with scenarios {
  with_tool(() => {
    late = walk.replace(`"wake", "at": "07:00"`, `"wake", "at": "23:59:59.999"`)
    expect run_command("- --report months", input: late).stdout
      .ends_with("3 alarms: 2 rung, 0 missed, 1 still ringing\n")
  })
}

const two_trials_months = """
  Wearer pat, with ceiling 100% and rule none
                               average    worst  lowest  lowest  unexpected   ran     jobs  alarms
  month  capacity  resistance  runtime  runtime  charge   volts   shutdowns  flat  expired  missed
      1    100.0%       1.00x    24:00    24:00   54.7%   3.562           0     0        0       0
      2     98.0%       1.50x    24:00    24:00   50.3%   3.383           0     0        0       0

  Over all the sample days:
    581.701 mAh in: 300.000 at the start, 281.701 charged
    581.701 mAh out: 292.496 drawn, 5.788 lost with capacity, 283.416 left
    240 jobs: 240 run, 0 waiting, 0 expired
    2 alarms: 1 rung, 0 missed, 1 still ringing

  Wearer pat, with ceiling 100% and rule low
                               average    worst  lowest  lowest  unexpected   ran     jobs  alarms
  month  capacity  resistance  runtime  runtime  charge   volts   shutdowns  flat  expired  missed
      1    100.0%       1.00x    24:00    24:00   56.5%   3.583           0     0       78       0
      2     98.0%       1.50x    24:00    24:00   52.2%   3.410           0     0       83       0

  Over all the sample days:
    570.644 mAh in: 300.000 at the start, 270.644 charged
    570.644 mAh out: 280.963 drawn, 5.797 lost with capacity, 283.883 left
    240 jobs: 75 run, 4 waiting, 161 expired
    2 alarms: 1 rung, 0 missed, 1 still ringing

  """

test "each trial has its own table and books, with jobs still waiting or ringing" {
  var chosen = study.parse(near_miss)
  chosen.months = 2
  chosen.rules = Map.of_pairs([("none", Rule {}), ("low", Rule { below_percent: 100 })])
  chosen.watch.jobs["wake"] = JobType { kind: :alarm, uses: ["motor"], ms: 4000 }
  chosen.wearers["pat"].days["work"].jobs.push(once("wake", "23:59:58"))
  expect months_of(chosen) == two_trials_months
}

const mixed_months = """
  Wearer bo, with ceiling 80% and rule low
                               average    worst  lowest  lowest  unexpected   ran     jobs  alarms
  month  capacity  resistance  runtime  runtime  charge   volts   shutdowns  flat  expired  missed
      1    100.0%       1.00x    19:48    15:36    2.0%   3.000           0     1        7       0
      2     90.0%       2.00x    11:28     7:50    2.0%   2.671           2     1       19       5

  First unexpected shutdown:
    Month 2, sample day 1 (outdoors), at 07:00:00.
    The cell was 57.7% full, at 0.0 °C.
    151 mA for motor pulled it from 3.577 V to 2.671 V.
    The gauge last showed 51%.

  Over all the sample days:
    206.750 mAh in: 80.000 at the start, 126.750 charged
    206.750 mAh out: 202.950 drawn, 0.200 lost with capacity, 3.600 left
    96 jobs: 66 run, 4 waiting, 26 expired
    12 alarms: 7 rung, 5 missed

  """

test "the monthly report puts each figure in its own place" with scenarios {
  with_tool(() => {
    expect run_command("- --report months", input: mixed) == CommandResult { stdout: mixed_months }
  })
}

test "the monthly report shows a shutdown while idling, and a month with no voltage"
    with scenarios {
  with_tool(() => {
    frail = walk
      .replace(`"charging": true`, `"charging": false`)
      .replace(`"cutoff_volts": 3`, `"cutoff_volts": 3.6`)

    lines = run_command("- --report months --ceiling 60 --rule none", input: frail).stdout.lines()
    expect lines[4].words().list()
      == ["2", "99.0%", "1.10x", "0:00", "0:00", "60.0%", "-", "0", "0", "1", "1"]
    expect lines[10] == "  1 mA for idling pulled it from 3.600 V to 3.599 V."
  })
}

const ten_days_months = """
  Wearer pat, with ceiling 100% and rule none
                               average    worst  lowest  lowest  unexpected   ran     jobs  alarms
  month  capacity  resistance  runtime  runtime  charge   volts   shutdowns  flat  expired  missed
      1    100.0%       1.00x    23:52    23:00   38.4%   2.991           4     0        0       4
  Note: the routine charges less than it uses, which adds 20 days.

  First unexpected shutdown:
    Month 1, sample day 25 (work), at 07:00:00.
    The cell was 39.2% full, at 30.0 °C.
    150 mA for motor pulled it from 3.592 V to 2.992 V.
    The gauge last showed 39%.

  Over all the sample days:
    3588.145 mAh in: 300.000 at the start, 3288.145 charged
    3588.145 mAh out: 3433.770 drawn, 0.000 lost with capacity, 154.375 left
    30 jobs: 30 run, 0 waiting, 0 expired
    30 alarms: 26 rung, 4 missed

  """

test "the monthly report has the added days in its row and its books, and a note" {
  chosen = short_study(112, [("pat", List.filled(10, "work"))])
  expect months_of(Study { ..chosen, months: 1 }) == ten_days_months
}

const near_miss_months = """
  Wearer pat, with ceiling 100% and rule none
                               average    worst  lowest  lowest  lowest     days  unexpected   ran     jobs  alarms
  month  capacity  resistance  runtime  runtime  charge   volts  margin  at risk   shutdowns  flat  expired  missed
      1    100.0%       1.00x    24:00    24:00   54.7%   3.562   0.315        0           0     0        0       0
      2     98.0%       1.50x    24:00    24:00   50.3%   3.383   0.021        0           0     0        0       0
      3     96.0%       2.00x    24:00    24:00   49.3%   3.225  -0.252        1           0     0        0       0
      4     94.0%       2.50x    24:00    24:00   48.2%   3.067  -0.526        1           0     0        0       0
      5     92.0%       3.00x    11:10    11:10   80.7%   2.984  -0.736        1           1     0       69       0
      6     90.0%       3.50x    11:10    11:10   80.3%   2.832  -1.008        1           1     0       69       0
      7     88.0%       4.00x    11:10    11:10   79.8%   2.679  -1.281        1           1     0       69       0
      8     86.0%       4.50x    11:10    11:10   79.4%   2.526  -1.554        1           1     0       69       0

  First unexpected shutdown:
    Month 5, sample day 1 (work), at 07:10:00.
    The cell was 80.7% full, at 0.0 °C.
    150 mA for motor + screen + gps pulled it from 3.884 V to 2.984 V.
    The gauge last showed 57%.

  First at risk:
    Month 3, sample day 1 (work), at 07:01:00.
    The cell was 83.3% full, at 0.0 °C.
    270 mA for radio + motor + screen + gps would pull it from 3.900 V to 2.820 V.
    The gauge last showed 71%.

  Over all the sample days:
    1085.890 mAh in: 300.000 at the start, 785.890 charged
    1085.890 mAh out: 797.995 drawn, 40.428 lost with capacity, 247.466 left
    960 jobs: 684 run, 0 waiting, 276 expired
    0 alarms: 0 rung, 0 missed

  """

test "--margins adds two columns and a story to the monthly report" with scenarios {
  with_tool(() => {
    expect run_command("- --report months --margins --rule none", input: near_miss)
      == CommandResult { stdout: near_miss_months }
  })
}

test "added days count among the days at risk, and a month may have no margin" {
  // Month 2 is at risk from its tenth day to its last.
  (ceiling, cells): (Percent, Str) = each((100, "-0.182 22"), (5, "- 0"))
  months = months_of(run_down_study().narrowed(none, ceiling, none), with_margins: true)
  expect months.lines()[4].words().list()[7..9].join(" ") == cells
}
