import ./life_model { expect_agreement }
import ./sample_studies { example }

// Runs one month of the example, with the first `from` in it changed to `to`.
fn run_with(from: Str, to: Str) -> List<Findings> {
  (before, some(after)) = example.cut_text(from) else panic("the example has no {from}")
  study = parse("{before}{to}{after}")
  Study { ..study, months: 1 }.run().wearers
}

fn mistake_with(from: Str, to: Str) -> Text {
  _ = run_with(from, to) catch e { return e.message }
  "no mistake"
}

test "every wearer is tried at every ceiling under every rule" {
  findings = run_with("[100, 90, 80]", "[70, 95]")
  expect findings.map(each => each.wearer_name) == ["runner", "commuter"]
  expect findings[1].trials.map(trial => "{trial.ceiling.to_int(:down)} {trial.rule_name}") == [
    "70 none", "70 take-turns", "70 under-35", "70 after-dip",
    "95 none", "95 take-turns", "95 under-35", "95 after-dip",
  ]
}

test mistake_with {
  `"months": 48`, `"months": 0`  => "months: must be 1 to 240"
  "[100, 90, 80]", "[]"          => "ceilings_percent: can't be empty"
  "[100, 90, 80]", "[90, 90]"    => "ceilings_percent: can't repeat a ceiling"
  "[100, 90, 80]", "[101]"       => "ceilings_percent[0]: must be 0 to 100"
  "0.75", "0.7555"               => "cell.resistance_ohms: must have at most 3 digits after the point"
  "[100, 4.25]", "[99, 4.25]"    => "cell.volts_by_charge: must run from 0 to 100 percent"
  "[100, 4.25]", "[100, 4]"      => "cell.volts_by_charge: must give 0 to 100 volts, and never fall"
  "[1500, 8]", "[1500, 3]"       => "aging.loss_by_days: must never fall, since lost capacity never returns"
  "[60, 10]", "[100, 10]"        => "aging.resistance_by_loss: must end before 100 percent is lost"
  `"job": "lap"`, `"job": "nap"` => `wearer runner: there's no job "nap"`
}

test "a misspelled or repeated name is refused" {
  expect mistake_with("while_busy", "while_buzy").ends_with("Did you mean while_busy?")
  expect mistake_with(`"take-turns"`, `"none"`) == "rules.none: appears twice"
}

fn mistake_with_skips(list: Str) -> Text { mistake_with(`"while_busy": true`, `"skips": ` + list) }

test mistake_with_skips {
  `[]`                          => "no mistake"
  `["motor", "heart", "motor"]` => "no mistake"
  `["Motor"]`                   => `rule take-turns: there's no feature "Motor"`
  `["motor", "lap"]`            => `rule take-turns: there's no feature "lap"`
}

test "only a background job has an expiry, so an alarm can't be given one" {
  rule = "must give expires_after_s if its kind is background, and not otherwise"
  expect mistake_with(`"ms": 4000`, `"ms": 4000, "expires_after_s": 5`)
    == "watch.jobs.alarm: {rule}"
  expect mistake_with(`, "expires_after_s": 3600`, "") == "watch.jobs.sync: {rule}"
}

test "a routine's times and temperatures are checked" {
  expect mistake_with(`"every_s": 420, `, "")
    == "wearers.runner.every_day.jobs[1]: can't give until without every_s"
  expect mistake_with(`"at": "06:00"`, `"at": "24:00"`)
    == "wearers.runner.every_day.jobs[0].at: must be a time of day, such as 09:30"
  expect mistake_with("[-6, -4,", "[-4,")
    == "wearers.runner.outdoor_celsius: must give a temperature for each of 12 months"
}

test "no booking can repeat less often than daily, since it starts afresh each day" {
  (seconds, place) = each(
    (900, "watch.timers[0]"),
    (420, "wearers.runner.every_day.jobs[1]"),
    (300, "wearers.runner.days.run.jobs[0]"),
  )

  given = `"every_s": ` + "{seconds}"
  expect mistake_with(given, `"every_s": 86400`) == "no mistake"
  expect mistake_with(given, each(`"every_s": 86401`, `"every_s": 604800`))
    == "{place}.every_s: must be 1 to 86400"
}

test "a background job may wait for a week" {
  expect mistake_with(`"expires_after_s": 3600`, `"expires_after_s": 604800`) == "no mistake"
}

test "the curves have to cover each temperature that the cell can reach, in any month" {
  rule = "resistance_by_celsius and pace_by_celsius must both reach"
  expect mistake_with("[-6, -4,", "[-6, -37,") == "no mistake"
  expect mistake_with("[-6, -4,", "[-6, -38,") == "wearer runner: {rule} -20.75 °C"
  expect mistake_with(`"charger_celsius": 35`, `"charger_celsius": 46`)
    == "wearer commuter: {rule} 46 °C"
}

test "the example agrees with the model of a whole life, when its cell ages fast" {
  var study = parse(example).narrowed(each("runner", "commuter"), 90, none)
  study.months = 2
  study.aging.loss_by_cycles = [(0, 0), (10, 30), (100, 40)]
  expect expect_agreement(study).any(trial => trial.first_unexpected()?.month == 2)
}

test "each temperature curve is checked by itself, in every month" {
  var study = parse(example)
  if each(false, true) {
    study.cell.resistance_by_celsius = [(-100, 1), (200, 1)]
  } else {
    study.aging.pace_by_celsius = [(-100, 1), (200, 1)]
  }

  study.wearers["runner"].outdoor_celsius[each(0..12)] = -38
  expect study.run() fails Mistake {
    message: "wearer runner: resistance_by_celsius and pace_by_celsius must both reach -20.75 °C",
  }
}

test "the wrist's temperature is checked even if the watch goes straight on the charger" {
  var study = parse(example)
  edit runner = study.wearers["runner"]
  runner.wrist_celsius = 46
  runner.every_day.activities[0].until = runner.every_day.activities[0].at
  expect study.run() fails Mistake {
    message: "wearer runner: resistance_by_celsius and pace_by_celsius must both reach 46 °C",
  }
}

// Times around 12:00:00, each with how many billionths of a nanosecond after that it is.
const fine_times: List<(Text, Int)> = [
  ("12:00", 0),
  ("12:00:00.0000", 0),
  ("12:00:00.000000000000000001", 1),
  ("12:00:00.00005", 50_000_000_000_000),
  ("12:00:00.0001", 100_000_000_000_000),
  ("12:00:00.00010", 100_000_000_000_000),
  ("12:00:00.0009", 900_000_000_000_000),
  ("12:00:00.000999999999999999", 999_999_999_999_999),
  ("12:00:00.001", 1_000_000_000_000_000),
  ("12:00:00.0011", 1_100_000_000_000_000),
  ("12:00:00.01", 10_000_000_000_000_000),
  ("12:00:01.0001", 1_000_100_000_000_000_000),
]

test "an activity or a booking lasts as long as it's written, to the millisecond, or is refused" {
  ((at, from), (until, to)) = (each(fine_times), each(fine_times))
  times = `"at": ` + json.quote(at) + `, "until": ` + json.quote(until)
  is_booking = each(false, true)
  habits = if is_booking {
    `"rest": { "jobs": [{ "job": "lap", "every_s": 86400, ` + times + " }] }"
  } else {
    `"rest": { "activities": [{ "uses": ["radio"], ` + times + " }] }"
  }

  source = example.replace(`"rest": {}`, habits)
  (first_ms, last_ms) = (from / 1_000_000_000_000_000, to / 1_000_000_000_000_000)
  if from < to and first_ms == last_ms {
    expect parse(source) fails Mistake { .. }
    return
  }

  // The runner's first sample day is a rest, and the second is a run.
  study = parse(source)
  runner = Wearer { ..study.wearers["runner"], sample_days: ["rest", "run"] }
  days = runner.plan(study.watch, "runner")
  noon = 43_200_000
  ends = noon + last_ms + if to > from { 0 } else { routine.day_ms }
  if is_booking {
    expect days[0].openings.last().map(open => (open.from, open.to)) == (noon + first_ms, ends)
  } else {
    expect radio_switches(days) == [noon + first_ms, ends]
  }
}

// When an activity turns the radio on or off, counted from the first day's start.
fn radio_switches(days: [Day]) -> List<Int> {
  var switches = List<Int>()
  for index, day in days {
    for cue in day.cues {
      :enter(scene) = cue.change else continue
      was_on = switches.size % 2 == 1
      if scene.features.has(0) != was_on { switches.push(index * routine.day_ms + cue.at) }
    }
  }

  switches
}
