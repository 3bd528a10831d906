// Tests of the days report. Its warnings are tested with the other reports', in notes.tests.
import server/scenarios { CommandResult, run_command }
import ./sample_studies { csv_header, csv_margins_header, mixed, near_miss, walk }
import ./tool { with_tool }

const walk_days = """
  {csv_header}
  ann,60,none,1,1,walk,100.000,1.000,86400.000,39.980,3.328,0,0,,1,1,0,0,1,1,0
  ann,60,none,2,1,walk,99.000,1.100,39600.000,52.929,2.865,1,0,07:00:00,1,0,0,1,1,0,1
  ann,60,none,3,1,walk,98.000,1.200,86400.000,39.571,3.286,0,0,,1,1,0,0,1,1,0

  """

test "the daily report has a row for each sample day" with scenarios {
  with_tool(() => {
    expect run_command("walk --report days --ceiling 60 --rule none")
      == CommandResult { stdout: walk_days }
  })
}

const mixed_days = """
  {csv_header}
  bo,80,low,1,1,outdoors,100.000,1.000,86400.000,59.823,3.448,0,0,,24,24,0,0,5,5,0
  bo,80,low,1,2,hike,100.000,1.000,56160.000,2.000,3.000,0,1,15:36:00,24,13,4,7,1,1,0
  bo,80,low,2,1,outdoors,90.000,2.000,28200.000,2.000,2.671,2,0,07:00:00,24,12,4,12,5,0,5
  bo,80,low,2,2,hike,90.000,2.000,54432.000,4.000,3.000,0,1,15:07:12,24,17,4,7,1,1,0

  """

test "the daily report puts each figure in its own place" with scenarios {
  with_tool(() => {
    expect run_command("- --report days", input: mixed) == CommandResult { stdout: mixed_days }
  })
}

test "a watch with no charge and no charger runs flat at once, and stays off" with scenarios {
  with_tool(() => {
    unplugged = walk.replace(`"charging": true`, `"charging": false`)
    expect run_command("- --report days --ceiling 0 --rule none", input: unplugged).stdout
        .lines()[1..3]
      == [
        "ann,0,none,1,1,walk,100.000,1.000,0.000,0.000,2.999,0,1,00:00:00,1,0,0,1,1,0,1",
        "ann,0,none,2,1,walk,99.000,1.100,0.000,0.000,,0,0,,1,0,0,1,1,0,1",
      ]
  })
}

test "--margins adds two cells to each row" with scenarios {
  with_tool(() => {
    lines = run_command("- --report days --margins", input: near_miss).stdout.lines()
    expect lines[3].ends_with(",-0.252,07:01:00")
  })
}

test "--margins leaves a row's other cells as they were, even if a name has to be escaped"
    with scenarios {
  with_tool(() => {
    input = near_miss.replace(`"pat"`, `"=1+1,"`)
    plain = run_command("- --report days", input: input).stdout.lines()[3]
    expect plain.starts_with(`"'=1+1,`)
    expect run_command("- --report days --margins", input: input).stdout.lines()[3]
      == "{plain},-0.252,07:01:00"
  })
}

const quoted_days = """
  {csv_margins_header}
  "pat, jr",100,none,1,1,work,300.000,1.000,86400.000,54.786,3.562,0,0,,120,120,0,0,0,0,0,0.315,
  "pat, jr",100,none,2,1,work,294.000,1.500,86400.000,50.352,3.383,0,0,,120,120,0,0,0,0,0,0.021,
  "pat, jr",100,none,3,1,work,288.000,2.000,86400.000,49.320,3.225,0,0,,120,120,0,0,0,0,0,-0.252,07:01:00

  """

test "a name with a comma is put in quotes, and a negative margin isn't" with scenarios {
  with_tool(() => {
    input = near_miss.replace(`"months": 8`, `"months": 3`).replace(`"pat"`, `"pat, jr"`)
    expect run_command("- --report days --margins --rule none", input: input)
      == CommandResult { stdout: quoted_days }
  })
}
