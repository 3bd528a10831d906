// A report that follows each trial month by month, and ends with its books.
import unicode
import ./battery { nanocoulombs_per_microamp_hour }
import ./figures { fixed, hours, percent }
import ./life { Life, Month }
import ./notes
import ./study { Results, Trial }
import ./totals
import ./wording { choices, line, story }

const headings: List<(Text, Text)> = [
  ("", "month"),
  ("", "capacity"),
  ("", "resistance"),
  ("average", "runtime"),
  ("worst", "runtime"),
  ("lowest", "charge"),
  ("lowest", "volts"),
  ("unexpected", "shutdowns"),
  ("ran", "flat"),
  ("jobs", "expired"),
  ("alarms", "missed"),
]

const margin_headings: List<(Text, Text)> = [("lowest", "margin"), ("days", "at risk")]
const margins_column = 7

pub fn report(results: Results) -> Text {
  results.wearers
    .flat_map(each => each.trials.map(trial => section(results, each.wearer_name, trial)))
    .join("\n")
}

fn section(results: Results, wearer_name: Str, trial: Trial) -> Text {
  life = trial.life
  var rows = figures.header(headings)
  for index, month in life.months { rows.push(row(results, index + 1, month)) }
  if results.with_margins {
    cells = life.months.map(month => margin_cells(month))
    figures.insert_columns(edit rows, margins_column, figures.header(margin_headings) + cells)
  }

  var text = line("Wearer {wearer_name}, with {choices(trial)}")
  text += unicode.format_table(rows, List.filled(rows[0].size, unicode.Align.right))
  for note in notes.about(life) { text += line("Note: {note.text}") }
  if life.first_unexpected() is some(incident) {
    text += "\nFirst unexpected shutdown:\n" + story(incident, "pulled")
  }

  if life.first_risk() is some(incident) {
    text += "\nFirst at risk:\n" + story(incident, "would pull")
  }

  text + "\n" + books(life)
}

fn row(results: Results, number: Int, month: Month) -> List<Text> {
  days = month.days
  shutdowns = days.flat_map(day => day.log.shutdowns)
  lowest_level = days.map(day => day.log.lowest_level).min() else panic("a month has a sample day")
  lowest_millivolts = days.filter_map(day => day.log.lowest_millivolts).min()
  [
    "{number}",
    totals.capacity(results, month.microamp_hours),
    "{fixed(month.resistance_factor, 2)}x",
    hours(totals.average_on_ms(days)),
    hours(totals.worst_on_ms(days)),
    percent(lowest_level),
    figures.volts(lowest_millivolts) else "-",
    "{shutdowns.count(shutdown => shutdown.is_unexpected)}",
    "{shutdowns.count(shutdown => not shutdown.is_unexpected)}",
    days.sum(day => day.counts.expired).with_commas(),
    days.sum(day => day.counts.alarms_missed).with_commas(),
  ]
}

fn margin_cells(month: Month) -> List<Text> {
  days_at_risk = month.days.count(day => day.log.first_risk is not none)
  [totals.lowest_margin(month.days), "{days_at_risk}"]
}

fn mah(nanocoulombs: Int) -> Text { fixed(nanocoulombs / nanocoulombs_per_microamp_hour, 3) }

// The two totals of charge are worked out separately, and from amounts that haven't been rounded.
fn books(life: Life) -> Text {
  battery = life.battery
  counts = life.jobs.counts
  total_in = mah(battery.opening + battery.charged)
  total_out = mah(battery.drawn + battery.stranded + battery.stored)
  ringing = life.jobs.ringing()
  var text = "Over all the sample days:\n"
  text += "  {total_in} mAh in: {mah(battery.opening)} at the start, {mah(battery.charged)} charged\n"
  text += "  {total_out} mAh out: {mah(battery.drawn)} drawn, "
  text += "{mah(battery.stranded)} lost with capacity, {mah(battery.stored)} left\n"
  text += "  {counts.due.with_noun("job")}: {counts.run.with_commas()} run, "
  text += "{life.jobs.waiting().with_commas()} waiting, {counts.expired.with_commas()} expired\n"
  text += "  {counts.alarms_due.with_noun("alarm")}: {counts.alarms_rung.with_commas()} rung, "
  text += "{counts.alarms_missed.with_commas()} missed"
  text + if ringing > 0 { ", {ringing} still ringing\n" } else { "\n" }
}
