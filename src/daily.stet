// A CSV report with a row for each sample day of each trial, for a spreadsheet or a plot.
import csv
import printf
import time { TimeOfDay }
import ./figures { exact, fixed }
import ./life { Month, SampleDay }
import ./study { Findings }

const columns: List<Text> = [
  "wearer", "ceiling_percent", "rule", "month", "sample_day", "day_name", "capacity_mah",
  "resistance_factor", "runtime_s", "lowest_percent", "lowest_volts", "unexpected_shutdowns",
  "ran_flat", "first_shutdown_at", "jobs_due", "jobs_run", "jobs_waiting", "jobs_expired",
  "alarms_due", "alarms_rung", "alarms_missed",
]

pub fn report(findings: [Findings]) -> Text {
  var writer = csv.Writer.for_people(',', line_ending: :lf)
  writer.write_row(columns)
  for each in findings {
    for trial in each.trials {
      for month_index, month in trial.life.months {
        for day_index, day in month.days {
          labels = [
            each.wearer_name,
            exact(trial.ceiling),
            trial.rule_name,
            "{month_index + 1}",
            "{day_index + 1}",
            day.name,
          ]
          for label in labels { writer.write_cell(printf.replace_control_chars(label)) }
          for cell in results(month, day) { writer.write_cell(cell) }
          writer.end_row()
        }
      }
    }
  }

  writer.take_text()
}

fn results(month: Month, day: SampleDay) -> List<Text> {
  log = day.log
  [
    fixed(month.microamp_hours, 3),
    fixed(month.resistance_factor, 3),
    fixed(log.on_ms, 3),
    fixed(log.lowest_level, 3),
    if log.lowest_millivolts is some(lowest) { fixed(lowest, 3) } else { "" },
    "{log.shutdowns.count(shutdown => shutdown.is_unexpected)}",
    "{log.shutdowns.count(shutdown => not shutdown.is_unexpected)}",
    if log.shutdowns.first() is some(first) {
      "{TimeOfDay.from_ms_since_midnight(first.at)}"
    } else {
      ""
    },
    "{day.counts.due}",
    "{day.counts.run}",
    "{day.waiting}",
    "{day.counts.expired}",
    "{day.counts.alarms_due}",
    "{day.counts.alarms_rung}",
    "{day.counts.alarms_missed}",
  ]
}
