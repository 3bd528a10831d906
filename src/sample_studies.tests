// Whole studies that tests share, and helpers that turn one into a report.
import ./cell { Milliamps, MilliampHours, Ohms, VoltageCurve }
import ./daily
import ./life_model { expect_agreement }
import ./monthly
import ./routine { Habits, Wearer }
import ./samples { clock, repeating }
import ./study { Results, Study }
import ./summary

pub const example: Str = embed "../examples/study.json"

// A study in round numbers. The alarm and a sync meet outdoors at 07:00 every day.
pub const walk: Str = embed "../test/walk.json"

// Its two sample days are unlike, and so are its counts, so that no column can pass for another.
pub const mixed: Str = embed "../test/mixed.json"

// Its messages and syncs never quite meet. The watch is at 0 °C from 07:01 until just before 08:01,
// and on the charger from 20:00 to 22:00.
pub const near_miss: Str = embed "../test/near_miss.json"

// A "work" day draws 115.145 mAh and has an hour on the charger, which isn't enough. "skip" has no
// time on it, and "long" has two hours.
pub const short: Str = embed "../test/short.json"

// One month with nothing booked, on a cell that doesn't age or feel the cold.
pub fn bare_study(capacity_mah: MilliampHours, ohms: Ohms, volts: VoltageCurve) -> Study {
  var chosen = study.parse(near_miss).narrowed(none, none, "none")
  chosen.months = 1
  chosen.cell.capacity_mah = capacity_mah
  chosen.cell.resistance_ohms = ohms
  chosen.cell.volts_by_charge = volts
  chosen.cell.resistance_by_celsius = [(-20, 1), (50, 1)]
  chosen.aging.loss_by_days = [(0, 0), (3650, 0)]
  chosen.watch.jobs["message"].uses = ["motor"]
  chosen.watch.timers = []
  chosen.wearers["pat"].days["work"] = Habits {}
  chosen
}

// Its 3,000 mAh run down over two months, and then its aging curves run out. At its second ceiling,
// the cell is never above empty.
pub fn run_down_study() -> Study {
  var chosen = bare_study(3000, 2, [(0, 3), (100, 4)])
  chosen.months = 3
  chosen.ceilings_percent = [100, 5]
  chosen.aging.loss_by_days = [(0, 0), (40, 0)]
  chosen.watch.timers = [
    repeating("sync", "00:10", every_s: 3600),
    repeating("message", "00:20", every_s: 3600),
  ]
  chosen.wearers["pat"].every_day.activities[0].until = clock("20:16")
  chosen
}

// Each wearer has the kinds of day in `short`, and its own list of them.
pub fn short_study(charger_ma: Milliamps, wearers: [(Text, List<Text>)]) -> Study {
  var chosen = study.parse(short)
  pat = chosen.wearers["pat"]
  chosen.watch.charger_ma = charger_ma
  chosen.wearers = Map.of(wearers, ((name, days)) => (name, Wearer { ..pat, sample_days: days }))
  chosen
}

// The example's runner, with only "run" days and a charge that's cut short.
pub fn hurried_runner(days_listed: Int, unplugged_at: Str = "10:10") -> Study {
  var chosen = study.parse(example.replace("11:00", unplugged_at))
  chosen.months = 12
  chosen.wearers["runner"].sample_days = List.filled(days_listed, "run")
  chosen.narrowed("runner", 100, "none")
}

// The first line of the days report, without and with margins.
pub const csv_header = "wearer,ceiling_percent,rule,month,sample_day,day_name,capacity_mah,"
  + "resistance_factor,runtime_s,lowest_percent,lowest_volts,unexpected_shutdowns,ran_flat,"
  + "first_shutdown_at,jobs_due,jobs_run,jobs_waiting,jobs_expired,alarms_due,alarms_rung,"
  + "alarms_missed"

pub const csv_margins_header = "{csv_header},margin_volts,first_risk_at"

// The figures behind each of the reports below are first compared with the model's.
fn checked_run(chosen: Study, with_margins: Bool) -> Results {
  _ = expect_agreement(chosen)
  chosen.run(with_margins)
}

pub fn summary_of(chosen: Study, with_margins: Bool = false) -> Text {
  summary.report(checked_run(chosen, with_margins))
}

pub fn months_of(chosen: Study, with_margins: Bool = false) -> Text {
  monthly.report(checked_run(chosen, with_margins))
}

pub fn days_of(chosen: Study, with_margins: Bool = false) -> Text {
  daily.report(checked_run(chosen, with_margins))
}

test "the figures behind the reports on these studies are the model's" {
  _ = expect_agreement(study.parse(each(walk, mixed, near_miss)))
}
