// A report that follows each trial month by month, and ends with its books.
import unicode
import ./battery { nanocoulombs_per_microamp_hour }
import ./figures { fixed, hours, percent }
import ./life { Life, Month }
import ./notes
import ./study { Results, Trial }
import ./totals
import ./wording { choices, line, story }

// From left to right. A heading has two lines.
table Column      | above: Str   | below: Str   | needs_margins: Bool {
  month           | ""           | "month"      | false
  capacity        | ""           | "capacity"   | false
  resistance      | ""           | "resistance" | false
  average_runtime | "average"    | "runtime"    | false
  worst_runtime   | "worst"      | "runtime"    | false
  lowest_charge   | "lowest"     | "charge"     | false
  lowest_volts    | "lowest"     | "volts"      | false
  lowest_margin   | "lowest"     | "margin"     | true
  days_at_risk    | "days"       | "at risk"    | true
  unexpected      | "unexpected" | "shutdowns"  | false
  ran_flat        | "ran"        | "flat"       | false
  jobs_expired    | "jobs"       | "expired"    | false
  alarms_missed   | "alarms"     | "missed"     | false
}

pub fn report(results: Results) -> Text {
  results.wearers
    .flat_map(each => each.trials.map(trial => section(results, each.wearer_name, trial)))
    .join("\n")
}

fn section(results: Results, wearer_name: Str, trial: Trial) -> Text {
  life = trial.life
  var text = line("Wearer {wearer_name}, with {choices(trial)}")
  text += history(results, life.months)
  for note in notes.about(life) { text += line("Note: {note.text}") }
  if life.first_unexpected() is some(incident) {
    text += "\nFirst unexpected shutdown:\n" + story(incident)
  }

  if life.first_risk() is some(incident) { text += "\nFirst at risk:\n" + story(incident) }

  text + "\n" + books(life)
}

fn history(results: Results, months: [Month]) -> Text {
  columns = Column.all.filter(column => results.with_margins or not column.needs_margins)
  var rows = figures.header(columns.map(column => (column.above, column.below)))
  for index, month in months {
    rows.push(columns.map(column => cell(column, results, index + 1, month)))
  }

  unicode.format_table(rows, List.filled(columns.size, unicode.Align.right))
}

fn cell(column: Column, results: Results, number: Int, month: Month) -> Text {
  days = month.days
  match column {
    :month => "{number}"
    :capacity => totals.capacity(results, month.microamp_hours)
    :resistance => "{fixed(month.resistance_factor, 2)}x"
    :average_runtime => hours(totals.average_on_ms(days))
    :worst_runtime => hours(totals.worst_on_ms(days))
    :lowest_charge => {
      percent(days.map(day => day.log.lowest_level).min() else panic("a month has a sample day"))
    }
    :lowest_volts => figures.volts(days.filter_map(day => day.log.lowest_millivolts).min()) else "-"
    :lowest_margin => totals.lowest_margin(days)
    :days_at_risk => "{days.count(day => day.log.first_risk is not none)}"
    :unexpected => "{days.sum(day => day.log.shutdowns.count(each => each.is_unexpected))}"
    :ran_flat => "{days.sum(day => day.log.shutdowns.count(each => not each.is_unexpected))}"
    :jobs_expired => days.sum(day => day.counts.expired).with_commas()
    :alarms_missed => days.sum(day => day.counts.alarms_missed).with_commas()
  }
}

fn mah(nanocoulombs: Int) -> Text { fixed(nanocoulombs / nanocoulombs_per_microamp_hour, 3) }

// The two totals of charge are worked out separately, and from amounts that haven't been rounded.
fn books(life: Life) -> Text {
  battery = life.battery
  counts = life.jobs.counts
  total_in = mah(battery.opening + battery.charged)
  total_out = mah(battery.drawn + battery.stranded + battery.stored)
  ringing = life.jobs.ringing()
  var text = "Over all the sample days:\n"
  text += "  {total_in} mAh in: {mah(battery.opening)} at the start, {mah(battery.charged)} charged\n"
  text += "  {total_out} mAh out: {mah(battery.drawn)} drawn, "
  text += "{mah(battery.stranded)} lost with capacity, {mah(battery.stored)} left\n"
  text += "  {counts.due.with_noun("job")}: {counts.run.with_commas()} run, "
  text += "{life.jobs.waiting().with_commas()} waiting, {counts.expired.with_commas()} expired\n"
  text += "  {counts.alarms_due.with_noun("alarm")}: {counts.alarms_rung.with_commas()} rung, "
  text += "{counts.alarms_missed.with_commas()} missed"
  text + if ringing > 0 { ", {ringing} still ringing\n" } else { "\n" }
}
