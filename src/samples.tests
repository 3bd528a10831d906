// Round numbers that tests share, so that their answers can be worked out by hand.
import time { TimeOfDay }
import ./aging { Aging }
import ./cell { Cell, Percent }
import ./device { Booking, Design, Device, Interval, JobType }
import ./routine { Activity, Habits, Wearer }
import ./shedding { Rule }
import ./watch { DayLog, Hardware, Policy, Watch }
import ./written_time { WrittenTime }

pub const hour = 3_600_000

// It holds 100 mAh, and rests at 3 V plus 10 mV for each percent. Its resistance is 1 ohm from
// 20 °C up, and 3 ohms at 0 °C.
pub fn plain_cell() -> Cell {
  Cell {
    capacity_mah: 100,
    resistance_ohms: 1,
    volts_by_charge: [(0, 3), (100, 4)],
    resistance_by_charge: [(0, 1), (100, 1)],
    resistance_by_celsius: [(-20, 5), (20, 1), (40, 1)],
  }
}

// The cell loses 1% in 100 days and 2% in 100 cycles, and each 10% lost adds its new resistance
// again. Time counts double at 40 °C.
pub fn plain_aging() -> Aging {
  Aging {
    loss_by_days: [(0, 0), (3000, 30)],
    loss_by_cycles: [(0, 0), (2000, 40)],
    pace_by_charge: [(0, 1), (100, 1)],
    pace_by_celsius: [(-20, 1), (30, 1), (40, 2)],
    resistance_by_loss: [(0, 1), (60, 7)],
  }
}

// On a new, warm cell, the radio and the motor together need a little over 20%, and either alone
// needs a little over 10%. The cell takes on the temperature around it within a minute.
pub fn plain_design() -> Design {
  Design {
    cutoff_volts: 3,
    empty_percent: 5,
    idle_ma: 1,
    charger_ma: 50,
    thermal_minutes: 1,
    features_ma: Map.of_pairs([("radio", 100), ("motor", 100), ("gps", 20)]),
    jobs: Map.of_pairs([
      ("wake", JobType { kind: :alarm, uses: ["motor"], ms: 500 }),
      ("buzz", JobType { kind: :foreground, uses: ["motor"], ms: 200 }),
      ("sync", JobType { kind: :background, uses: ["radio"], ms: 1000, expires_after_s: 3600 }),
    ]),
  }
}

pub fn clock(text: Str) -> WrittenTime {
  WrittenTime.read(text) else panic("that's no time of day")
}

pub fn time_at(ms: Int) -> WrittenTime { clock("{TimeOfDay.from_ms_since_midnight(ms)}") }

pub fn once(job: Str, at: Str) -> Booking { Booking { job, at: clock(at) } }

// Unless `every_s` is given, the job is due only as the booking opens.
pub fn repeating(job: Str, at: Str, until: Str? = none, every_s: Interval = 86_400) -> Booking {
  Booking { job, at: clock(at), every_s, until: until.map(time => clock(time)) }
}

pub fn outdoors(at: Str, until: Str) -> Activity {
  Activity { at: clock(at), until: clock(until), exposure_percent: 100 }
}

pub fn docked(at: Str, until: Str = "00:00") -> Activity {
  Activity { at: clock(at), until: clock(until), charging: true }
}

pub fn using(feature: Text, at: Str, until: Str) -> Activity {
  Activity { at: clock(at), until: clock(until), uses: [feature] }
}

// It's 0 °C outdoors from November to February, and otherwise 20 °C.
pub fn wearer_with(days: [Habits]) -> Wearer {
  var by_name = Map<Text, Habits>()
  for index, habits in days { by_name["day {index + 1}"] = habits }
  Wearer {
    wrist_celsius: 30,
    charger_celsius: 25,
    outdoor_celsius: [0, 0, 20, 20, 20, 20, 20, 20, 20, 20, 0, 0],
    sample_days: by_name.keys(),
    days: by_name,
  }
}

pub fn hardware_of(
  design: Design,
  cell: Cell = plain_cell(),
  aging: Aging = plain_aging(),
) -> Hardware {
  Hardware { cell: Frozen.of(cell), aging: Frozen.of(aging), device: Frozen.of(Device(design)) }
}

// A new watch lives one January day. The idle current alone takes 1% an hour.
pub fn one_day(
  habits: Habits,
  ceiling: Percent,
  rule: Rule = Rule {},
  design: Design = plain_design(),
  cell: Cell = plain_cell(),
  with_margins: Bool = false,
) -> (Watch, DayLog) {
  wearer = wearer_with([habits])
  weather = wearer.weather(1)
  var watch = Watch(hardware_of(design, cell), Policy { ceiling, rule }, weather, with_margins)
  log = watch.live(wearer.plan(design, "test")[0], weather)
  (watch, log)
}
