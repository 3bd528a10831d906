// The main report: for each wearer, a table that compares the ceilings and rules.
import unicode { Align }
import ./figures { exact, hours }
import ./life { Incident, Life, SampleDay }
import ./notes
import ./study { Findings, Results, Trial }
import ./totals
import ./wording { choices, line, story }

// From left to right. A heading has two lines.
table Column      | above: Str         | below: Str | align: Align | needs_margins: Bool {
  ceiling         | ""                 | "ceiling"  | :right       | false
  rule            | ""                 | "rule"     | :left        | false
  first_shutdown  | "first unexpected" | "shutdown" | :left        | false
  first_risk      | "first"            | "at risk"  | :left        | true
  lowest_margin   | "lowest"           | "margin"   | :right       | true
  average_runtime | "average"          | "runtime"  | :right       | false
  worst_runtime   | "worst"            | "runtime"  | :right       | false
  capacity        | "capacity"         | "at end"   | :right       | false
  jobs_run        | "jobs"             | "run"      | :right       | false
  jobs_waiting    | "jobs"             | "waiting"  | :right       | false
  jobs_expired    | "jobs"             | "expired"  | :right       | false
  alarms_missed   | "alarms"           | "missed"   | :right       | false
}

pub fn report(results: Results) -> Text {
  results.wearers.map(findings => section(results, findings)).join("\n")
}

fn section(results: Results, findings: Findings) -> Text {
  var text = line("Wearer {findings.wearer_name}, over {results.months.with_noun("month")}")
  text += comparison(results, findings.trials)
  if earliest(findings.trials, life => life.first_unexpected()) is some((chosen, incident)) {
    text += "\n" + line("Earliest, with {chosen}:") + story(incident)
  }

  if earliest(findings.trials, life => life.first_risk()) is some((chosen, incident)) {
    text += "\n" + line("Earliest at risk, with {chosen}:") + story(incident)
  }

  text + notes_by_kind(findings.trials)
}

// Every trial's note of one kind comes before any of the next.
fn notes_by_kind(trials: [Trial]) -> Text {
  trials
    .flat_map(trial => notes.about(trial.life).map(note => (note, choices(trial))))
    .sorted_by(((note, _)) => Int(note.kind))
    .map(((note, chosen)) => line("With {chosen}, {note.text}"))
    .join("")
}

// Returns the incident with its trial's choices. If several trials share the earliest month, this
// takes the first of them in the table.
fn earliest(trials: [Trial], first_in: fn(Life) -> Incident?) -> (Text, Incident)? {
  incidents = trials.filter_map(trial => (choices(trial), try first_in(trial.life)))
  incidents.min_by(((_, incident)) => incident.month)
}

fn comparison(results: Results, trials: [Trial]) -> Text {
  columns = Column.all.filter(column => results.with_margins or not column.needs_margins)
  var rows = figures.header(columns.map(column => (column.above, column.below)))
  for trial in trials {
    days = trial.life.months.flat_map(month => month.days)
    rows.push(columns.map(column => cell(column, results, trial, days)))
  }

  unicode.format_table(rows, columns.map(column => column.align))
}

fn cell(column: Column, results: Results, trial: Trial, days: [SampleDay]) -> Text {
  life = trial.life
  match column {
    :ceiling => "{exact(trial.ceiling)}%"
    :rule => trial.rule_name
    :first_shutdown => shutdown_verdict(life)
    :first_risk => risk_verdict(life)
    :lowest_margin => totals.lowest_margin(days)
    :average_runtime => hours(totals.average_on_ms(days))
    :worst_runtime => hours(totals.worst_on_ms(days))
    :capacity => totals.capacity(results, life.battery.microamp_hours)
    :jobs_run => life.jobs.counts.run.with_commas()
    :jobs_waiting => life.jobs.waiting().with_commas()
    :jobs_expired => life.jobs.counts.expired.with_commas()
    :alarms_missed => life.jobs.counts.alarms_missed.with_commas()
  }
}

fn shutdown_verdict(life: Life) -> Text {
  incident = life.first_unexpected() else return none_found(life)
  "month {incident.month}, at {incident.snapshot.level / 1000}%"
}

fn risk_verdict(life: Life) -> Text {
  incident = life.first_risk() else return none_found(life)
  "month {incident.month}"
}

fn none_found(life: Life) -> Text {
  if life.has_stopped_early { "none by month {life.months.size}" } else { "none" }
}
