// Whole studies that tests share, and helpers that turn one into a report.
import ./daily
import ./life_model { expect_agreement }
import ./monthly
import ./study { Findings, Study }
import ./summary

pub const example: Str = embed "../examples/study.json"

// A study in round numbers. The alarm and a sync meet outdoors at 07:00 every day.
pub const walk: Str = embed "../test/walk.json"

// Its two sample days are unlike, and so are its counts, so that no column can pass for another.
pub const mixed: Str = embed "../test/mixed.json"

// Its messages and syncs never quite meet. The watch is at 0 °C from 07:01 until just before 08:01,
// and on the charger from 20:00 to 22:00.
pub const near_miss: Str = embed "../test/near_miss.json"

// A "work" day draws 115.145 mAh and has an hour on the charger, which isn't enough. "skip" has no
// time on it, and "long" has two hours.
pub const short: Str = embed "../test/short.json"

// The first line of the days report, without and with margins.
pub const csv_header = "wearer,ceiling_percent,rule,month,sample_day,day_name,capacity_mah,"
  + "resistance_factor,runtime_s,lowest_percent,lowest_volts,unexpected_shutdowns,ran_flat,"
  + "first_shutdown_at,jobs_due,jobs_run,jobs_waiting,jobs_expired,alarms_due,alarms_rung,"
  + "alarms_missed"

pub const csv_margins_header = "{csv_header},margin_volts,first_risk_at"

// The figures behind each of the reports below are first compared with the model's.
fn checked_run(chosen: Study, with_margins: Bool) -> List<Findings> {
  _ = expect_agreement(chosen)
  chosen.run(with_margins)
}

pub fn summary_of(chosen: Study, with_margins: Bool = false) -> Text {
  summary.report(chosen, checked_run(chosen, with_margins), with_margins)
}

pub fn months_of(chosen: Study, with_margins: Bool = false) -> Text {
  monthly.report(chosen, checked_run(chosen, with_margins), with_margins)
}

pub fn days_of(chosen: Study, with_margins: Bool = false) -> Text {
  daily.report(checked_run(chosen, with_margins), with_margins)
}
