// A slow model of a whole trial, written from README.md and NOTES.md. It shares the program's
// records, and calls none of its code.
//
// It lays the whole life out on one timeline, so that midnight means nothing to a job or an
// activity. It expects a cell whose voltage under a steady load never rises as it empties.
import time { TimeOfDay }
import ./cell { Percent }
import ./battery { Load }
import ./curve { Point }
import ./device { JobType }
import ./jobs { Counts }
import ./life { Month, SampleDay, Undercharging }
import ./routine { Activity, Wearer }
import ./shedding { Rule }
import ./study { Study }
import ./watch { DayLog, Shutdown, Snapshot }

const minute = 60_000
const day = 1440 * minute

pub data Books { opening: Int, charged: Int = 0, drawn: Int = 0, stranded: Int = 0, stored: Int }
pub data Outcome { months: List<Month>, undercharging: Undercharging?, books: Books }

data Spell { from: Int, to: Int, activity: Activity }
data Window { from: Int, to: Int, name: Text }
data Ticket { name: Text, job: JobType, due: Int, ends: Int? = none }

fn read_curve(points: [Point], x: Int) -> Int? {
  for i in 1..points.size {
    (x0, y0) = (points[i - 1].0.units, points[i - 1].1.units)
    (x1, y1) = (points[i].0.units, points[i].1.units)
    if x0 <= x <= x1 { return (y0 * (x1 - x) + y1 * (x - x0)) / (x1 - x0) }
  }

  none
}

fn on_curve(points: [Point], x: Int) -> Int { read_curve(points, x) else panic("off the curve") }
fn times(amount: Int, factors: [Point], x: Int) -> Int { amount * on_curve(factors, x) / 1000 }

// The first time after `start` at which a clock shows `time`.
fn next_time(start: Int, time: TimeOfDay) -> Int {
  start + 1 + (time.ms_since_midnight() - start - 1).floor_mod(day)
}

type Model {
  study: Study,
  wearer: Wearer,
  ceiling: Percent,
  rule: Rule,
  spells_to_come: List<Spell> = [],  // the soonest is last, here and in the next two
  tickets_to_come: List<Ticket> = [],
  windows_to_come: List<Window> = [],
  spells: List<Spell> = [],
  tickets: List<Ticket> = [],
  windows: List<Window> = [],
  now: Int = 0,
  day_began: Int = 0,
  is_on: Bool = true,
  millicelsius: Int,
  gauge: Int = 0,
  has_dipped: Bool = false,
  hold_began: Int? = none,
  millidays: Int = 0,
  millicycles: Int = 0,
  microamp_hours: Int,
  resistance_factor: Int = 1000,
  books: Books,
  spare: Int = 0,  // what the charger has offered in this round, less what has been drawn
  added_days: Int = 0,
  has_fallen_short: Bool = false,
  log: DayLog = DayLog { lowest_level: 0 },
  counts: Counts = Counts {},
}

// It starts a day early, since the last sample day runs over into the first. Months are made of
// whole rounds, so the days go round in the same order wherever the months end.
fn Model.lay_out(edit self) {
  names = @wearer.sample_days
  for number in -1..@study.months * 31 {
    habits = @wearer.days[names[number.floor_mod(names.size)]]
    for activity in @wearer.every_day.activities + habits.activities {
      from = number * day + activity.at.cut.ms_since_midnight()
      @spells_to_come.push(Spell { from, to: next_time(from, activity.until.cut), activity })
    }

    for booking in @study.watch.timers + @wearer.every_day.jobs + habits.jobs {
      var due = number * day + booking.at.cut.ms_since_midnight()
      end = next_time(due, booking.until?.cut else TimeOfDay.from_ms_since_midnight(0))
      if booking.every_s is not none {
        @windows_to_come.push(Window { from: due, to: end, name: booking.job })
      }

      while due < end {
        if due >= 0 {
          @tickets_to_come.push(Ticket {
            name: booking.job,
            job: @study.watch.jobs[booking.job],
            due,
          })
        }

        seconds = booking.every_s else break
        due += seconds * 1000
      }
    }
  }

  @spells_to_come = @spells_to_come.sorted_by(spell => spell.from).reversed()
  @tickets_to_come = @tickets_to_come.sorted_by(ticket => ticket.due).reversed()
  @windows_to_come = @windows_to_come.sorted_by(window => window.from).reversed()
}

fn Model.capacity(self) -> Int { @microamp_hours * 3_600_000 }
fn Model.level(self) -> Int { @books.stored * 100_000 / @capacity() }
fn Model.is_docked(self) -> Bool { @spells.any(spell => spell.activity.charging) }

fn Model.is_using(self, feature: Text) -> Bool {
  @spells.any(spell => spell.activity.uses.has(feature))
    or @tickets.any(ticket => ticket.ends is not none and ticket.job.uses.has(feature))
}

fn Model.microamps(self) -> Int {
  if not @is_on or @is_docked() { return 0 }
  var total = @study.watch.idle_ma.units
  for feature, current in @study.watch.features_ma {
    if @is_using(feature) { total += current.units }
  }

  total
}

fn Model.sag(self, microamps: Int, level: Int, resistance_factor: Int) -> Int {
  cell = @study.cell
  exact = i128(microamps) * cell.resistance_ohms.units * resistance_factor
    * on_curve(cell.resistance_by_charge, level)
    * on_curve(cell.resistance_by_celsius, @millicelsius)

  Int((exact + 999_999_999_999_999) / 1_000_000_000_000_000)
}

fn Model.millivolts(self, microamps: Int) -> Int {
  on_curve(@study.cell.volts_by_charge, @level()) - @sag(microamps, @level(), @resistance_factor)
}

// The highest percent at which a new cell would give no more than this voltage.
fn Model.read_gauge(edit self, microamps: Int) {
  measured = @millivolts(microamps)
  var low = 0, high = 100
  while low < high {
    percent = (low + high + 1) / 2
    level = percent * 1000
    when_new = on_curve(@study.cell.volts_by_charge, level) - @sag(microamps, level, 1000)
    if when_new <= measured { low = percent } else { high = percent - 1 }
  }

  @gauge = low
}

fn Model.is_held(self) -> Bool {
  if @is_docked() { return false }
  (@rule.while_busy and @tickets.any(ticket => ticket.job.kind is not :background))
    or @is_held_by_readings()
}

fn Model.is_held_by_readings(self) -> Bool {
  (@rule.below_percent is some(limit) and @gauge * 1000 < limit.units)
    or (@rule.below_celsius is some(limit) and @millicelsius.round_down(1000) < limit.units)
    or @has_dipped
}

fn Model.is_skipped(self, job: JobType) -> Bool {
  if job.kind is :alarm | :background or @is_docked() { return false }
  @is_held_by_readings() and @rule.skips.any(feature => job.uses.has(feature))
}

// Counts and throws away each ticket that has met its fate.
fn Model.settle(edit self) {
  for index in reverse 0..@tickets.size {
    ticket = @tickets[index]
    is_done = ticket.ends == @now
    is_lost = if ticket.ends is none {
      @now >= ticket.due + (ticket.job.expires_after_s else 0) * 1000
    } else {
      not @is_on
    }

    if not is_done and not is_lost { continue }
    match ticket.job.kind {
      :alarm if is_done => @counts.alarms_rung += 1
      :alarm => @counts.alarms_missed += 1
      :foreground | :background if is_done => @counts.run += 1
      :foreground | :background => @counts.expired += 1
    }

    @tickets.remove(index)
  }
}

fn Model.start_what_is_due(edit self) {
  while @spells_to_come.last() is some(spell) and spell.from <= @now {
    @spells.push(spell)
    _ = @spells_to_come.pop()
  }

  while @windows_to_come.last() is some(window) and window.from <= @now {
    @windows.push(window)
    _ = @windows_to_come.pop()
  }

  now = @now
  @spells.retain(spell => now < spell.to)
  @windows.retain(window => now < window.to)
  if @is_docked() { (@is_on, @has_dipped) = (true, false) }

  while @tickets_to_come.last() is some(ticket) and ticket.due == now {
    if ticket.job.kind is :alarm { @counts.alarms_due += 1 } else { @counts.due += 1 }
    ends = if ticket.job.kind is :background { none } else { now + ticket.job.ms }
    if @is_skipped(ticket.job) {
      @counts.expired += 1
    } else {
      @tickets.push(Ticket { ..ticket, ends })
    }

    _ = @tickets_to_come.pop()
  }

  @settle()
  if @is_docked() or not @is_held_by_readings() {
    @hold_began = none
  } else if @hold_began is none {
    @hold_began = now
  }

  if not @is_on or @is_held() { return }
  edit oldest = @tickets.first_where(ticket => ticket.job.kind is :background) else return
  if oldest.ends is none { oldest.ends = now + oldest.job.ms }
}

fn Model.next_event(self) -> Int {
  var soonest = (@now / minute + 1) * minute
  if @spells_to_come.last() is some(spell) { soonest = min(soonest, spell.from) }
  if @tickets_to_come.last() is some(ticket) { soonest = min(soonest, ticket.due) }
  for spell in @spells { soonest = min(soonest, spell.to) }
  for ticket in @tickets { soonest = min(soonest, ticket.ends else soonest) }
  soonest
}

// Draws for `ms`, unless the cell would be empty or under the cutoff by the end.
fn Model.draw(edit self, microamps: Int, ms: Int) -> Bool {
  @books.stored -= microamps * ms
  if @books.stored < 0 or @millivolts(microamps) < @study.watch.cutoff_volts.units {
    @books.stored += microamps * ms
    return false
  }

  @books.drawn += microamps * ms
  @spare -= microamps * ms
  @log.on_ms += ms
  @now += ms
  true
}

fn Model.could_run(self, name: Text, job: JobType, moment: Int) -> Bool {
  if @tickets.any(ticket => ticket.ends is not none and ticket.name == name) { return true }
  has_had_time_to_end = @hold_began is some(began) and moment - began >= job.ms
  @windows.any(window => moment < window.to and window.name == name)
    and not (has_had_time_to_end and (job.kind is :background or @is_skipped(job)))
}

fn Model.microamps_for(self, uses: [Str]) -> Int {
  var total = @study.watch.idle_ma.units
  for feature, current in @study.watch.features_ma {
    if uses.has(feature) { total += current.units }
  }

  total
}

fn Model.worst_uses(self, moment: Int) -> List<Str> {
  var uses = List<Str>()
  for spell in @spells {
    for feature in spell.activity.uses { uses.push(feature) }
  }

  for name, job in @study.watch.jobs {
    if job.kind is :background or not @could_run(name, job, moment) { continue }
    for feature in job.uses { uses.push(feature) }
  }

  var worst = uses, most = -1
  for name, job in @study.watch.jobs {
    if job.kind is not :background or not @could_run(name, job, moment) { continue }
    var more = uses
    for feature in job.uses { more.push(feature) }
    if @microamps_for(more) > most { (most, worst) = (@microamps_for(more), more) }
  }

  worst
}

// The level at an earlier moment of the stretch that has just drawn `microamps`.
fn Model.level_at(self, moment: Int, microamps: Int) -> Int {
  (@books.stored + microamps * (@now - moment)) * 100_000 / @capacity()
}

fn Model.margin_at(self, moment: Int, microamps: Int) -> Int {
  level = @level_at(moment, microamps)
  sag = @sag(@microamps_for(@worst_uses(moment)), level, @resistance_factor)
  on_curve(@study.cell.volts_by_charge, level) - sag - @study.watch.cutoff_volts.units
}

fn Model.risk_at(self, moment: Int, microamps: Int) -> Snapshot {
  (level, uses) = (@level_at(moment, microamps), @worst_uses(moment))
  Snapshot {
    at: moment - @day_began,
    level,
    gauge_percent: @gauge,
    load: Load { microamps: @microamps_for(uses), millicelsius: @millicelsius },
    features: @study.watch.features_ma.keys().filter(feature => uses.has(feature)),
    resting_millivolts: on_curve(@study.cell.volts_by_charge, level),
    loaded_millivolts: @study.watch.cutoff_volts.units + @margin_at(moment, microamps),
  }
}

// Looks back over the stretch from `start` until now. A margin only rises when a window closes or a
// hold has lasted as long as a job, so it's lowest just before that, or at the last moment that has
// one.
fn Model.look_back(edit self, start: Int, microamps: Int) {
  empty = @study.watch.empty_percent.units
  if @level_at(start, microamps) <= empty { return }
  var end = @now
  while @level_at(end, microamps) <= empty { end -= 1 }

  var rises = @windows.map(window => window.to)
  if @hold_began is some(began) { rises += @study.watch.jobs.map((_, job) => began + job.ms) }
  for last in rises.map(rise => rise - 1).filter(last => start <= last < end).sorted() + [end] {
    margin = @margin_at(last, microamps)
    @log.lowest_margin = min(margin, @log.lowest_margin else margin)
    if margin >= 0 or @log.first_risk is not none { continue }

    var first = last
    for stride in [1000, 30, 1] {
      while first - stride >= start and @margin_at(first - stride, microamps) < 0 {
        first -= stride
      }
    }

    @log.first_risk = @risk_at(first, microamps)
  }

  if not @is_on and @level() > empty and @log.first_risk is none {
    @log.first_risk = @risk_at(@now, microamps)
  }
}

fn Model.run_on_battery(edit self, until: Int) {
  (start, microamps) = (@now, @microamps())
  if not @draw(microamps, until - @now) {
    for stride in [1000, 30, 1] {
      while @draw(microamps, stride) {}
    }

    @is_on = false
    snapshot = Snapshot {
      at: @now % day,
      level: @level(),
      gauge_percent: @gauge,
      load: Load { microamps, millicelsius: @millicelsius },
      features: @study.watch.features_ma.keys().filter(feature => @is_using(feature)),
      resting_millivolts: @millivolts(0),
      loaded_millivolts: @millivolts(microamps),
    }

    is_unexpected = @level() > @study.watch.empty_percent.units
    @log.shutdowns.push(Shutdown { snapshot, is_unexpected })
  }

  @look_back(start, microamps)
  millivolts = @millivolts(microamps)
  if @rule.after_dip_below_volts is some(limit) and millivolts < limit.units { @has_dipped = true }
  @log.lowest_millivolts = min(millivolts, @log.lowest_millivolts else millivolts)
  @log.lowest_level = min(@level(), @log.lowest_level)
}

fn Model.end_minute(edit self, month: Int) {
  at_this_charge = times(minute, @study.aging.pace_by_charge, @level())
  @log.effective_ms += times(at_this_charge, @study.aging.pace_by_celsius, @millicelsius)

  (wrist, outdoor) = (@wearer.wrist_celsius.units, @wearer.outdoor_celsius[month % 12].units)
  exposure = @spells.map(spell => spell.activity.exposure_percent.units).max() else 0
  worn = wrist + (outdoor - wrist) * exposure / 100_000
  around = if @is_docked() { @wearer.charger_celsius.units } else { worn }
  @millicelsius += (around - @millicelsius) / @study.watch.thermal_minutes
  @read_gauge(@microamps())
}

fn Model.live_day(edit self, name: Text, month: Int) -> SampleDay {
  (@log, @counts) = (DayLog { lowest_level: @level() }, Counts {})
  @day_began = @now
  midnight = @now + day
  drawn_before = @books.drawn
  while @now < midnight {
    @start_what_is_due()
    until = @next_event()
    if @is_docked() {
      room = @capacity() * @ceiling.units / 100_000 - @books.stored
      offered = @study.watch.charger_ma.units * (until - @now)
      given = min(offered, room)
      @spare += offered
      @books.stored += given
      @books.charged += given
      @log.on_ms += until - @now
      @log.charger_ms += until - @now
    } else if @is_on {
      @run_on_battery(until)
      @settle()
    }

    @now = until
    @settle()
    if @now % minute == 0 { @end_minute(month) }
  }

  waiting = @tickets.count(ticket => ticket.job.kind is not :alarm)
  SampleDay { name, log: @log, drawn: @books.drawn - drawn_before, counts: @counts, waiting }
}

fn Model.live_month(edit self, month: Int) -> List<SampleDay> {
  names = @wearer.sample_days
  var days = List<SampleDay>()
  for round in 0..31 / names.size {
    if round > 0 { @added_days += names.size }
    @spare = 0
    for name in names { days.push(@live_day(name, month)) }
    if @spare >= 0 { break }
    @has_fallen_short = true
  }

  days
}

// How many thousandths of `unit` a month has, if the days that it lived had `amount` between them.
fn per_month(amount: Int, unit: Int, lived: Int) -> Int {
  amount.mul_div(365_000, unit * lived * 12, :half_even) else panic("too large")
}

// Returns false if the aging curves have run out.
fn Model.age(edit self, effective_ms: Int, drawn: Int, lived: Int) -> Bool {
  when_new = @study.cell.capacity_mah.units
  @millidays += per_month(effective_ms, day, lived)
  @millicycles += per_month(drawn, when_new * 3_600_000, lived)
  by_days = read_curve(@study.aging.loss_by_days, @millidays) else return false
  by_cycles = read_curve(@study.aging.loss_by_cycles, @millicycles) else return false
  loss = by_days + by_cycles
  @resistance_factor = read_curve(@study.aging.resistance_by_loss, loss) else return false

  left = when_new - when_new * loss / 100_000
  kept = Int(i128(@books.stored) * left / @microamp_hours)
  @books.stranded += @books.stored - kept
  (@books.stored, @microamp_hours) = (kept, left)
  true
}

fn Model.undercharging(self) -> Undercharging? {
  listed = @wearer.sample_days.size
  if @added_days > 0 { return :added(@added_days) }
  if @has_fallen_short and listed is 16..=30 { :unrepeated(listed) } else { none }
}

pub fn modeled(study: Study, wearer: Wearer, ceiling: Percent, rule: Rule) -> Outcome {
  microamp_hours = study.cell.capacity_mah.units
  stored = microamp_hours * 36 * ceiling.units
  books = Books { opening: stored, stored }
  millicelsius = wearer.wrist_celsius.units
  var model = Model { study, wearer, ceiling, rule, millicelsius, microamp_hours, books }
  model.lay_out()
  model.read_gauge(0)

  var months = List<Month>()
  loop {
    drawn_before = model.books.drawn
    days = model.live_month(months.size)
    effective_ms = days.sum(sample => sample.log.effective_ms)
    resistance_factor = model.resistance_factor
    months.push(Month { microamp_hours: model.microamp_hours, resistance_factor, days })
    if months.size == study.months { break }
    if not model.age(effective_ms, model.books.drawn - drawn_before, days.size) { break }
  }

  Outcome { months, undercharging: model.undercharging(), books: model.books }
}

fn without_margins(take months: List<Month>) -> List<Month> {
  for edit month in months {
    for edit sample in month.days {
      sample.log = DayLog { ..sample.log, lowest_margin: none, first_risk: none }
    }
  }

  months
}

// Runs a study with and without margins, and compares every figure of every sample day with the
// model's. Returns the lives with margins.
pub fn expect_agreement(study: Study) -> List<life.Life> {
  var lives = List<life.Life>()
  plain = study.run().wearers
  for section, findings in study.run(with_margins: true).wearers {
    wearer = study.wearers[findings.wearer_name]
    for row, trial in findings.trials {
      expected = modeled(study, wearer, trial.ceiling, study.rules[trial.rule_name])
      expect_outcome(trial.life, expected)
      expect_outcome(plain[section].trials[row].life, Outcome {
        ..expected,
        months: without_margins(expected.months),
      })

      lives.push(trial.life)
    }
  }

  lives
}

fn expect_outcome(lived: life.Life, expected: Outcome) {
  expect lived.months == expected.months
  expect lived.undercharging == expected.undercharging

  cell = lived.battery
  expect expected.books == Books {
    opening: cell.opening,
    charged: cell.charged,
    drawn: cell.drawn,
    stranded: cell.stranded,
    stored: cell.stored,
  }
}
