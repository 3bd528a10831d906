// The words that the reports share.
import printf
import ./curve { Milli }
import ./figures { exact, fixed, percent, time_of_day }
import ./life { Incident }
import ./study { Trial }

// Names come from the study, so they mustn't be able to control the terminal.
pub fn line(text: Str) -> Text { "{printf.replace_control_chars(text)}\n" }

pub fn choices(trial: Trial) -> Text {
  "ceiling {exact(trial.ceiling)}% and rule {trial.rule_name}"
}

pub fn story(incident: Incident, verb: Str) -> Text {
  shutdown = incident.shutdown
  at = time_of_day(shutdown.at)
  users = if shutdown.features.is_empty() { "idling" } else { shutdown.features.join(" + ") }
  celsius = fixed(shutdown.load.millicelsius, 1)
  milliamps = exact(Milli.units(shutdown.load.microamps))
  resting = fixed(shutdown.resting_millivolts, 3)
  loaded = fixed(shutdown.loaded_millivolts, 3)
  line("  Month {incident.month}, sample day {incident.day} ({incident.day_name}), at {at}.")
    + line("  The cell was {percent(shutdown.level)} full, at {celsius} °C.")
    + line("  {milliamps} mA for {users} {verb} it from {resting} V to {loaded} V.")
    + line("  The gauge last showed {shutdown.gauge_percent}%.")
}
