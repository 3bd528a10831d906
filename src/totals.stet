// Figures that the summary gives for a whole trial, and the monthly report for each month.
import ./cell { full }
import ./figures { percent, volts }
import ./life { SampleDay }
import ./study { Results }

pub fn average_on_ms(days: [SampleDay]) -> Int {
  spec total = days.sum(day => day.log.on_ms)
  claim if total >= 0 { result * days.size <= total < (result + 1) * days.size }

  days.sum(day => day.log.on_ms) / days.size
}

pub fn worst_on_ms(days: [SampleDay]) -> Int {
  claim days.any(day => day.log.on_ms == result) and days.all(day => day.log.on_ms >= result)

  days.map(day => day.log.on_ms).min() else panic("a month has a sample day")
}

pub fn lowest_margin(days: [SampleDay]) -> Text {
  volts(days.filter_map(day => day.log.lowest_margin).min()) else "-"
}

pub fn capacity(results: Results, microamp_hours: Int) -> Text {
  percent(microamp_hours * full / results.new_microamp_hours)
}
