// A CSV report with a row for each sample day of each trial, for a spreadsheet or a plot.
import csv
import printf
import ./figures { exact, fixed, time_of_day, volts }
import ./life { Month, SampleDay }
import ./notes
import ./study { Results }
import ./wording { choices }

const columns: List<Text> = [
  "wearer", "ceiling_percent", "rule", "month", "sample_day", "day_name", "capacity_mah",
  "resistance_factor", "runtime_s", "lowest_percent", "lowest_volts", "unexpected_shutdowns",
  "ran_flat", "first_shutdown_at", "jobs_due", "jobs_run", "jobs_waiting", "jobs_expired",
  "alarms_due", "alarms_rung", "alarms_missed",
]

const margin_columns: List<Text> = ["margin_volts", "first_risk_at"]

pub fn report(results: Results) -> Text {
  var text = line(columns, if results.with_margins { margin_columns } else { [] })
  for each in results.wearers {
    for trial in each.trials {
      for month_index, month in trial.life.months {
        for day_index, day in month.days {
          labels = [
            each.wearer_name,
            exact(trial.ceiling),
            trial.rule_name,
            "{month_index + 1}",
            "{day_index + 1}",
            day.name,
          ]
          cells = labels.map(label => printf.replace_control_chars(label)) + day_cells(month, day)
          text += line(cells, if results.with_margins { day_margin_cells(day) } else { [] })
        }
      }
    }
  }

  text
}

// The lines that the CSV has no room for, in the order of its trials.
pub fn warnings(results: Results) -> List<Text> {
  var lines = List<Text>()
  for each in results.wearers {
    for trial in each.trials {
      label = printf.replace_control_chars("wearer {each.wearer_name}, with {choices(trial)}")
      for note in notes.about(trial.life) {
        if note.kind.is_warning { lines.push("{label}: {note.text}") }
      }
    }
  }

  lines
}

// The writer stops a name from running as a formula, but would also put a negative margin in
// quotes. So the margins' cells, which hold nothing from the study, are added as they are.
fn line(cells: [Text], margin_cells: [Text]) -> Text {
  var writer = csv.Writer.for_people(',', line_ending: :lf)
  for cell in cells { writer.write_cell(cell) }
  writer.end_row()
  row = writer.take_text()
  margins = margin_cells.map(cell => ",{cell}").join("")
  "{row.trim_suffix("\n")}{margins}\n"
}

fn day_cells(month: Month, day: SampleDay) -> List<Text> {
  log = day.log
  [
    fixed(month.microamp_hours, 3),
    fixed(month.resistance_factor, 3),
    fixed(log.on_ms, 3),
    fixed(log.lowest_level, 3),
    volts(log.lowest_millivolts) else "",
    "{log.shutdowns.count(shutdown => shutdown.is_unexpected)}",
    "{log.shutdowns.count(shutdown => not shutdown.is_unexpected)}",
    if log.shutdowns.first() is some(first) { time_of_day(first.snapshot.at) } else { "" },
    "{day.counts.due}",
    "{day.counts.run}",
    "{day.waiting}",
    "{day.counts.expired}",
    "{day.counts.alarms_due}",
    "{day.counts.alarms_rung}",
    "{day.counts.alarms_missed}",
  ]
}

fn day_margin_cells(day: SampleDay) -> List<Text> {
  [
    volts(day.log.lowest_margin) else "",
    if day.log.first_risk is some(risk) { time_of_day(risk.at) } else { "" },
  ]
}
