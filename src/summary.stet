// The main report: for each wearer, a table that compares the ceilings and rules.
import unicode
import ./figures { exact, hours }
import ./life { Incident, Life }
import ./notes
import ./study { Findings, Results, Trial }
import ./totals
import ./wording { choices, line, story }

const headings: List<(Text, Text)> = [
  ("", "ceiling"),
  ("", "rule"),
  ("first unexpected", "shutdown"),
  ("average", "runtime"),
  ("worst", "runtime"),
  ("capacity", "at end"),
  ("jobs", "run"),
  ("jobs", "waiting"),
  ("jobs", "expired"),
  ("alarms", "missed"),
]

const margin_headings: List<(Text, Text)> = [("first", "at risk"), ("lowest", "margin")]
const margins_column = 3

pub fn report(results: Results) -> Text {
  results.wearers.map(findings => section(results, findings)).join("\n")
}

fn section(results: Results, findings: Findings) -> Text {
  var rows = figures.header(headings)
  for trial in findings.trials { rows.push(row(results, trial)) }
  var alignments: List<unicode.Align> = [:right, :left, :left]
  if results.with_margins {
    cells = findings.trials.map(trial => margin_cells(trial.life))
    figures.insert_columns(edit rows, margins_column, figures.header(margin_headings) + cells)
    alignments += [:left, :right]
  }

  alignments += List.filled(7, unicode.Align.right)
  var text = line("Wearer {findings.wearer_name}, over {results.months.with_noun("month")}")
  text += unicode.format_table(rows, alignments)

  if earliest(findings.trials, life => life.first_unexpected()) is some((chosen, incident)) {
    text += "\n" + line("Earliest, with {chosen}:") + story(incident, "pulled")
  }

  if earliest(findings.trials, life => life.first_risk()) is some((chosen, incident)) {
    text += "\n" + line("Earliest at risk, with {chosen}:") + story(incident, "would pull")
  }

  text + notes_by_kind(findings.trials)
}

// Every trial's note of one kind comes before any of the next.
fn notes_by_kind(trials: [Trial]) -> Text {
  trials
    .flat_map(trial => notes.about(trial.life).map(note => (note, choices(trial))))
    .sorted_by(((note, _)) => Int(note.kind))
    .map(((note, chosen)) => line("With {chosen}, {note.text}"))
    .join("")
}

// Returns the incident with its trial's choices. If several trials share the earliest month, this
// takes the first of them in the table.
fn earliest(trials: [Trial], first_in: fn(Life) -> Incident?) -> (Text, Incident)? {
  incidents = trials.filter_map(trial => (choices(trial), try first_in(trial.life)))
  incidents.min_by(((_, incident)) => incident.month)
}

fn row(results: Results, trial: Trial) -> List<Text> {
  life = trial.life
  days = life.months.flat_map(month => month.days)
  [
    "{exact(trial.ceiling)}%",
    trial.rule_name,
    verdict(life),
    hours(totals.average_on_ms(days)),
    hours(totals.worst_on_ms(days)),
    totals.capacity(results, life.battery.microamp_hours),
    life.jobs.counts.run.with_commas(),
    life.jobs.waiting().with_commas(),
    life.jobs.counts.expired.with_commas(),
    life.jobs.counts.alarms_missed.with_commas(),
  ]
}

fn margin_cells(life: Life) -> List<Text> {
  [
    if life.first_risk() is some(incident) { "month {incident.month}" } else { none_found(life) },
    totals.lowest_margin(life.months.flat_map(month => month.days)),
  ]
}

fn verdict(life: Life) -> Text {
  incident = life.first_unexpected() else return none_found(life)
  "month {incident.month}, at {incident.shutdown.level / 1000}%"
}

fn none_found(life: Life) -> Text {
  if life.has_stopped_early { "none by month {life.months.size}" } else { "none" }
}
