// The words that the reports share.
import printf
import ./curve { Milli }
import ./figures { exact, fixed, percent, time_of_day }
import ./life { Incident }
import ./study { Trial }

// Names come from the study, so they mustn't be able to control the terminal.
pub fn line(text: Str) -> Text { "{printf.replace_control_chars(text)}\n" }

pub fn choices(trial: Trial) -> Text {
  "ceiling {exact(trial.ceiling)}% and rule {trial.rule_name}"
}

pub fn story(incident: Incident) -> Text {
  snapshot = incident.snapshot
  verb = match incident.trouble {
    :unexpected_shutdown => "pulled"
    :risk => "would pull"
  }

  at = time_of_day(snapshot.at)
  users = if snapshot.features.is_empty() { "idling" } else { snapshot.features.join(" + ") }
  celsius = fixed(snapshot.load.millicelsius, 1)
  milliamps = exact(Milli.units(snapshot.load.microamps))
  resting = fixed(snapshot.resting_millivolts, 3)
  loaded = fixed(snapshot.loaded_millivolts, 3)
  line("  Month {incident.month}, sample day {incident.day} ({incident.day_name}), at {at}.")
    + line("  The cell was {percent(snapshot.level)} full, at {celsius} °C.")
    + line("  {milliamps} mA for {users} {verb} it from {resting} V to {loaded} V.")
    + line("  The gauge last showed {snapshot.gauge_percent}%.")
}
