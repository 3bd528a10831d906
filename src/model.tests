// Compares the watch with a slow model that ticks through the day and calls none of its code.
//
// The model is of samples.plain_cell, shrunk to 1 mAh so that it runs flat in minutes. Everything
// happens in the first minutes of the day, on half seconds, and then the watch goes on the charger.
import ./cell { Cell }
import ./curve
import ./device { Booking, Design, JobType }
import ./jobs { Counts }
import ./routine { Activity, Habits, day_ms }
import ./samples { hardware_of, plain_cell, plain_design, time_at, wearer_with }
import ./shedding { Rule }
import ./watch { Policy, Watch }

const tick_ms = 500
const docked_at = 480 * tick_ms
const capacity = 3_600_000_000

type Tick = Int where 0 <= it < 480
type Ceiling = Int where 15 <= it <= 100

table Task | ms: Int | patience_ms: Int | uses_radio: Bool {
  wake     | 500     | 0                | false
  buzz     | 1500    | 0                | false
  sync     | 1000    | 30_000           | true
  upload   | 4000    | 100_000          | true
}

type Setting = outdoors | tracking | charging
data Spell { setting: Setting, from: Tick, to: Tick }
data Repeat { task: Task, from: Tick, to: Tick, every_s: Period }
type Period = Int where 1 <= it <= 40
type Spells = List<Spell> where it.size <= 4
type Repeats = List<Repeat> where it.size <= 4
data Conditions { while_busy: Bool, when_low: Bool, when_cold: Bool, after_dip: Bool }

data Case {
  ceiling: Ceiling,
  conditions: Conditions,
  is_quiet: Bool,
  spells: Spells,
  repeats: Repeats,
}

data Outcome { off_ms: Int, shutdowns: List<Int>, drawn: Int, counts: Counts, waiting: Int }

// Both ends are included, in whichever order they were drawn.
fn span(a: Tick, b: Tick) -> (Int, Int) { (min(a, b) * tick_ms, (max(a, b) + 1) * tick_ms) }

fn habits_of(case: Case) -> Habits {
  var habits = Habits {
    activities: [Activity { at: time_at(docked_at), until: time_at(0), charging: true }],
  }

  for spell in case.spells {
    (from, to) = span(spell.from, spell.to)
    habits.activities.push(Activity {
      at: time_at(from),
      until: time_at(to),
      uses: if spell.setting is :tracking { ["gps"] } else { [] },
      exposure_percent: if spell.setting is :outdoors { 100 } else { 0 },
      charging: spell.setting is :charging,
    })
  }

  for repeat in case.repeats {
    (from, to) = span(repeat.from, repeat.to)
    habits.jobs.push(Booking {
      job: repeat.task.name,
      at: time_at(from),
      every_s: repeat.every_s,
      until: time_at(to),
    })
  }

  habits
}

fn simulated(case: Case) -> Outcome {
  design = Design {
    ..plain_design(),
    jobs: Map.of_pairs([
      ("wake", JobType { kind: :alarm, uses: ["motor"], ms: 500 }),
      ("buzz", JobType { kind: :foreground, uses: ["motor"], ms: 1500 }),
      ("sync", JobType { kind: :background, uses: ["radio"], ms: 1000, expires_after_s: 30 }),
      ("upload", JobType { kind: :background, uses: ["radio"], ms: 4000, expires_after_s: 100 }),
    ]),
  }

  rule = Rule {
    while_busy: case.conditions.while_busy,
    below_percent: if case.conditions.when_low { 50 } else { none },
    below_celsius: if case.conditions.when_cold { 10 } else { none },
    after_dip_below_volts: if case.conditions.after_dip { 3.2 } else { none },
    skips: if case.is_quiet { ["motor", "radio"] } else { [] },
  }

  wearer = wearer_with([habits_of(case)])
  hardware = hardware_of(design, Cell { ..plain_cell(), capacity_mah: 1 })
  policy = Policy { ceiling: curve.Milli.units(case.ceiling * 1000), rule }
  var watch = Watch(hardware, policy, wearer.weather(1))
  log = watch.live(wearer.plan(design, "test")[0], wearer.weather(1))
  Outcome {
    off_ms: day_ms - log.on_ms,
    shutdowns: log.shutdowns.map(shutdown => shutdown.snapshot.at),
    drawn: watch.battery.drawn,
    counts: watch.jobs.counts,
    waiting: watch.jobs.waiting(),
  }
}

// The model keeps a ticket for every job that was ever due, and counts their fates at the end.
type Fate = queued | started(Int) | done | lost
data Ticket { task: Task, due: Int, fate: Fate }

type Model {
  stored: Int,
  gauge: Int,
  is_on: Bool = true,
  is_cold: Bool = false,
  has_dipped: Bool = false,
  tickets: List<Ticket> = [],
  off_ms: Int = 0,
  drawn: Int = 0,
  shutdowns: List<Int> = [],
}

fn Case.is_in(self, setting: Setting, now: Int) -> Bool {
  (setting is :charging and now >= docked_at) or @spells.any(spell => {
    (from, to) = span(spell.from, spell.to)
    spell.setting == setting and from <= now < to
  })
}

fn Model.is_running(self, radio: Bool) -> Bool {
  @tickets.any(ticket => ticket.fate is :started(_) and ticket.task.uses_radio == radio)
}

fn Model.milliamps(self, case: Case, now: Int) -> Int {
  if not @is_on or case.is_in(:charging, now) { return 0 }
  gps = if case.is_in(:tracking, now) { 20 } else { 0 }
  1 + gps + 100 * [true, false].count(radio => @is_running(radio))
}

fn Model.resting_millivolts(self) -> Int { 3000 + @stored * 1000 / capacity }

fn Model.millivolts(self, milliamps: Int) -> Int {
  @resting_millivolts() - milliamps * if @is_cold { 3 } else { 1 }
}

fn Model.start_jobs(edit self, case: Case, now: Int) {
  is_saving = (case.conditions.when_low and @gauge < 50)
    or (case.conditions.when_cold and @is_cold)
    or (case.conditions.after_dip and @has_dipped)

  skips_buzz = case.is_quiet and is_saving and not case.is_in(:charging, now)
  for repeat in case.repeats {
    (from, to) = span(repeat.from, repeat.to)
    if from <= now < to and (now - from) % (repeat.every_s * 1000) == 0 {
      fate: Fate = if repeat.task.uses_radio {
        :queued
      } else if @is_on and not (skips_buzz and repeat.task is :buzz) {
        :started(now)
      } else {
        :lost
      }

      @tickets.push(Ticket { task: repeat.task, due: now, fate })
    }
  }

  for edit ticket in @tickets {
    if ticket.fate is :queued and now >= ticket.due + ticket.task.patience_ms {
      ticket.fate = :lost
    }
  }

  is_held = (case.conditions.while_busy and @is_running(false)) or is_saving
  if not @is_on or @is_running(true) or (is_held and not case.is_in(:charging, now)) { return }
  if @tickets.find_where(ticket => ticket.fate is :queued) is some(first) {
    @tickets[first].fate = :started(now)
  }
}

// Draws for `ms`, unless the voltage would be under the cutoff by the end.
fn Model.draw(edit self, milliamps: Int, ms: Int) -> Bool {
  charge = milliamps * 1000 * ms
  @stored -= charge
  if @stored < 0 or @millivolts(milliamps) < 3000 {
    @stored += charge
    return false
  }

  @drawn += charge
  if @millivolts(milliamps) < 3200 { @has_dipped = true }
  true
}

fn Model.tick(edit self, case: Case, now: Int) {
  if case.is_in(:charging, now) { (@is_on, @has_dipped) = (true, false) }
  @start_jobs(case, now)
  milliamps = @milliamps(case, now)
  if not @is_on {
    @off_ms += tick_ms
  } else if case.is_in(:charging, now) {
    @stored = min(@stored + 50_000 * tick_ms, capacity * case.ceiling / 100)
  } else if not @draw(milliamps, tick_ms) {
    var lasted = 0
    while @draw(milliamps, 1) { lasted += 1 }
    @shutdowns.push(now + lasted)
    @off_ms += tick_ms - lasted
    @is_on = false
  }

  end = now + tick_ms
  for edit ticket in @tickets {
    :started(start) = ticket.fate else continue
    if not @is_on {
      ticket.fate = :lost
    } else if end == start + ticket.task.ms {
      ticket.fate = :done
    }
  }

  // The cell is new, so the gauge makes up for the whole sag.
  if end % 60_000 == 0 {
    @is_cold = case.is_in(:outdoors, now) and not case.is_in(:charging, now)
    @gauge = (@resting_millivolts() - 3000) / 10
  }
}

fn modeled(case: Case) -> Outcome {
  var model = Model { stored: capacity * case.ceiling / 100, gauge: case.ceiling }
  for now in 0..docked_at + 110_000 by tick_ms { model.tick(case, now) }

  alarms = model.tickets.filter(ticket => ticket.task is :wake)
  others = model.tickets.filter(ticket => ticket.task is not :wake)
  Outcome {
    off_ms: model.off_ms,
    shutdowns: model.shutdowns,
    drawn: model.drawn,
    counts: Counts {
      due: others.size,
      run: others.count(ticket => ticket.fate is :done),
      expired: others.count(ticket => ticket.fate is :lost),
      alarms_due: alarms.size,
      alarms_rung: alarms.count(ticket => ticket.fate is :done),
      alarms_missed: alarms.count(ticket => ticket.fate is :lost),
    },
    waiting: others.count(ticket => ticket.fate is :queued | :started(_)),
  }
}

test "the watch agrees with a slow model" (case: Case) { expect simulated(case) == modeled(case) }

test "the watch agrees with the model on a busy, cold morning, under every rule" {
  conditions = Conditions {
    while_busy: each(false, true),
    when_low: each(false, true),
    when_cold: each(false, true),
    after_dip: each(false, true),
  }

  case = Case {
    ceiling: each(60, 100),
    conditions,
    is_quiet: each(false, true),
    spells: [
      Spell { setting: :outdoors, from: 100, to: 400 },
      Spell { setting: :tracking, from: 50, to: 130 },
      Spell { setting: :charging, from: 300, to: 330 },
    ],
    repeats: [
      Repeat { task: :sync, from: 0, to: 479, every_s: 20 },
      Repeat { task: :wake, from: 1, to: 479, every_s: 30 },
      Repeat { task: :upload, from: 7, to: 479, every_s: 37 },
      Repeat { task: :buzz, from: 0, to: 479, every_s: 40 },
    ],
  }

  expect simulated(case) == modeled(case)
}
