// A watch living through sample days.
//
// Time moves from one change of load to the next, so a pulse of a millisecond is never stepped
// over. The slow things, which are temperature, aging and the sensors, are updated once a minute.
part watch_lemmas, watch_margins

import ./aging { Aging, Wear }
import ./battery { Battery, Load }
import ./cell { Cell, Percent, full }
import ./device { Device }
import ./jobs { Job, Jobs }
import ./routine { Change, Cue, Day, Opening, Scene, Weather, day_ms }
import ./sensors { Reading, Sensors }
import ./shedding { Rule }

const minute_ms = 60_000

pub data Hardware { cell: Frozen<Cell>, aging: Frozen<Aging>, device: Frozen<Device> }

// The choices that a study compares.
pub data Policy { ceiling: Percent, rule: Rule }

// The cell under a load, at one moment.
pub data Snapshot {
  at: Int,  // milliseconds since midnight
  level: Int,
  gauge_percent: Int,
  load: Load,
  features: List<Text>,
  resting_millivolts: Int,
  loaded_millivolts: Int,
}

pub data Shutdown { snapshot: Snapshot, is_unexpected: Bool }

pub spec fn Shutdown.is_marked_rightly(self, empty: Percent) -> Bool {
  @is_unexpected == (@snapshot.level > empty.units)
}

pub data DayLog {
  on_ms: Int = 0,
  charger_ms: Int = 0,    // with the time at the ceiling
  effective_ms: Int = 0,  // how long the day counts as for the cell's aging
  lowest_level: Int,
  lowest_millivolts: Int? = none,  // on battery power
  shutdowns: List<Shutdown> = [],
  lowest_margin: Int? = none,    // in millivolts
  first_risk: Snapshot? = none,  // under the worst-case load
}

// A day's runtime, worked out from its shutdowns alone. Each costs the time until the next charge,
// and so does beginning the day switched off.
spec fn runtime(day: Day, begins_on: Bool, shutdowns: [Shutdown]) -> Int {
  late_start = if begins_on { 0 } else { day.next_charge(-1) }
  day_ms
    - late_start
    - shutdowns.sum(shutdown => day.next_charge(shutdown.snapshot.at) - shutdown.snapshot.at)
}

// What the watch was doing through one step, as seen from outside the battery.
spec data Span { ms: Int, is_on: Bool, is_charging: Bool, microamps: Int }

spec fn Span.on_ms(self) -> Int {
  if @is_on { @ms } else { 0 }
}

spec fn Span.charger_ms(self) -> Int {
  if @is_charging { @ms } else { 0 }
}

spec fn Span.drawn(self) -> Int {
  if @is_charging { 0 } else { @microamps * @on_ms() }
}

pub type Watch {
  pub readonly device: Frozen<Device>,
  policy: Policy,
  pub readonly with_margins: Bool,
  pub readonly battery: Battery,
  pub readonly jobs: Jobs,
  sensors: Sensors,
  now: Int = 0,
  is_on: Bool = true,
  millicelsius: Int,
  weather: Weather,
  scene: Scene = Scene {},
  openings: List<Opening> = [],  // today's
  held_since: Int? = none,       // when the present hold began
  today: DayLog,
  spans: ProofOnly<List<Span>> = proof_only([]),  // today's steps
}
  claim every method { @battery.microamp_hours <= old @battery.microamp_hours }
  claim every method { @battery.resistance_factor >= old @battery.resistance_factor }

  // Nothing adjusts the rule as the cell ages, or gives the sensors another cell's tables.
  claim every method {
    @policy == old @policy and @sensors.factory == old @sensors.factory
  }

  claim every method { identical(@device, old @device) }
  claim every method { @with_margins == old @with_margins }
  claim every shutdown in @today.shutdowns {
    shutdown.is_marked_rightly(@device.design.empty_percent)
  }

pub spec fn Watch.is_at_midnight(self) -> Bool { @now >= 0 and @now % day_ms == 0 }

spec fn Watch.demand(self) -> Int { @device.design.demand(@scene.features, @jobs.running) }

// Says that the job uses a feature that the rule lists in `skips`.
spec fn Watch.is_listed(self, job: Job) -> Bool {
  @device.design.jobs.entry_list().get(job.id) is some(entry)
    and any feature in entry.value.uses { @policy.rule.skips.has(feature) }
}

// The next `ms`, if the watch goes on as it is.
spec fn Watch.span(self, ms: Int) -> Span {
  Span { ms, is_on: @is_on, is_charging: @scene.is_charging, microamps: @demand() }
}

// Says that the log is true to what has happened since `earlier`, with no cue between. Either the
// watch shut down once, at a time before `limit`, or it stayed as it was.
spec fn Watch.has_logged_since(self, earlier: Watch, limit: Int) -> Bool {
  worked = @today.on_ms - earlier.today.on_ms
  if earlier.is_on and not @is_on {
    @today.shutdowns.last() is some(shutdown)
      and @today.shutdowns == earlier.today.shutdowns + [shutdown]
      and 0 <= worked < limit - earlier.now
      and shutdown.snapshot.at == (earlier.now + worked) % day_ms
  } else {
    @is_on == earlier.is_on
      and @today.shutdowns == earlier.today.shutdowns
      and worked == if @is_on { @now - earlier.now } else { 0 }
  }
}

// Says that the spans account for all the time, runtime, time on the charger and charge drawn since
// `earlier`.
spec fn Watch.has_spans_since(self, earlier: Watch) -> Bool {
  @spans.sum(span => span.ms) - earlier.spans.sum(span => span.ms) == @now - earlier.now
    and @spans.sum(span => span.on_ms()) - earlier.spans.sum(span => span.on_ms())
      == @today.on_ms - earlier.today.on_ms
    and @spans.sum(span => span.charger_ms()) - earlier.spans.sum(span => span.charger_ms())
      == @today.charger_ms - earlier.today.charger_ms
    and @spans.sum(span => span.drawn()) - earlier.spans.sum(span => span.drawn())
      == @battery.drawn - earlier.battery.drawn
}

// A new watch, on the wrist at midnight and charged to its ceiling.
pub fn Watch.new(
  hardware: Hardware,
  policy: Policy,
  weather: Weather,
  with_margins: Bool = false,
) -> Watch {
  spec at_rest = result.battery.millivolts(Load { microamps: 0, millicelsius: weather.wrist })
  claim identical(result.sensors, Sensors(hardware.cell, at_rest, weather.wrist))
  claim identical(result.device, hardware.device)
  claim result.with_margins == with_margins
  claim result.policy == policy and result.is_on and result.is_at_midnight()

  battery = Battery(hardware.cell, hardware.aging, policy.ceiling)
  resting = battery.millivolts(Load { microamps: 0, millicelsius: weather.wrist })
  Watch {
    device: hardware.device,
    policy,
    with_margins,
    jobs: Jobs(),
    sensors: Sensors(hardware.cell, resting, weather.wrist),
    millicelsius: weather.wrist,
    weather,
    today: DayLog { lowest_level: battery.level() },
    battery,
  }
}

// Returns false if the aging curves don't go that far.
pub fn Watch.age(edit self, wear: Wear) -> Bool {
  // Everything else carries over into the next month, and the sensors aren't told.
  claim identical(self, Watch { ..old self, battery: @battery })
  claim @battery.level() == (old @battery).level() and @battery.drawn == old @battery.drawn

  @battery.age(wear)
}

// Runs from this midnight to the next.
pub fn Watch.live(edit self, day: Day, weather: Weather) -> DayLog {
  proved require @is_at_midnight()

  claim @now == old @now + day_ms
  claim every entry in @jobs.queue { @now < entry.expires }

  claim result.on_ms == runtime(day, old @is_on, result.shutdowns)
  claim every shutdown in result.shutdowns {
    shutdown.is_marked_rightly(@device.design.empty_percent)
  }

  claim if @with_margins { result.is_forewarned() }

  // Only the cell shuts the watch down, and only a shutdown cuts a job short.
  claim never uses Watch.shut_down except [Watch.step_on_battery]
  claim never uses Jobs.abort except [Watch.shut_down]

  // A full 24 hours is never reported for a day with a shutdown, nor denied to one without.
  claim 0 <= result.on_ms <= day_ms - result.shutdowns.size
  claim if old @is_on and result.shutdowns.is_empty() {
    result.on_ms == day_ms and @jobs.counts.alarms_missed == old @jobs.counts.alarms_missed
  }

  // The steps fill the day, and the cell pays for all of the runtime that's off the charger.
  claim @spans.sum(span => span.ms) == day_ms
  claim @spans.sum(span => span.on_ms()) == result.on_ms
  claim @spans.sum(span => span.charger_ms()) == result.charger_ms
  claim @spans.sum(span => span.drawn()) == @battery.drawn - old @battery.drawn
  claim @battery.stranded == old @battery.stranded
  claim never uses Battery.charge except [Watch.step]
  claim never uses Battery.discharge except [Watch.step_on_battery]

  // All that's in the timetable is counted once, whether the watch is on or off.
  claim @jobs.counts.due == old @jobs.counts.due + day.other_jobs()
  claim @jobs.counts.alarms_due == old @jobs.counts.alarms_due + day.alarms()

  // The rule is asked just before every step, and nothing else starts background work.
  claim before Watch.advance(watch, _) {
    last Watch.ask_rule(asked) returned _ and identical(asked, watch)
  }

  claim never uses Watch.step except [Watch.advance]
  claim never uses Jobs.start_background except [Watch.ask_rule]

  // A job is only ever skipped as it comes due.
  claim never uses Jobs.skip except [Watch.take_cue]

  // Only these feed the sensors, and each of them claims what it gives them.
  claim never uses Sensors.new
  claim never uses Sensors.notice_charger except [Watch.take_cue]
  claim never uses Sensors.notice_voltage except [Watch.step_on_battery]
  claim never uses Sensors.sample except [Watch.end_minute]
  claim never uses Watch.end_minute except [Watch.advance]

  midnight = @now
  @weather = weather
  @openings = day.openings
  @today = DayLog { lowest_level: @battery.level() }
  @spans = proof_only([])
  proof next_charge_between_cues(day, 0)
  for done, cue in day.cues {
    invariant @now == midnight + if done == 0 { 0 } else { day.cues[done - 1].at }
    invariant 0 <= @today.on_ms <= @now - midnight - @today.shutdowns.size
    invariant if old @is_on and @today.shutdowns.is_empty() {
      @is_on and @jobs.counts.alarms_missed == old @jobs.counts.alarms_missed
    }

    invariant @spans.sum(span => span.ms) == @now - midnight
    invariant @spans.sum(span => span.on_ms()) == @today.on_ms
    invariant @spans.sum(span => span.charger_ms()) == @today.charger_ms
    invariant @spans.sum(span => span.drawn()) == @battery.drawn - old @battery.drawn

    invariant if @with_margins { @today.is_forewarned() }
    invariant if @today.first_risk is some(risk) { risk.at <= @now - midnight }

    // With no more shutdowns, it would be on from now, or from its next charge, until midnight.
    invariant runtime(day, old @is_on, @today.shutdowns)
      == @today.on_ms + day_ms - if @is_on { @now - midnight } else { first_charge(day, done) }

    @follow(cue, midnight)
    proof next_charge_between_cues(day, done)
  }

  @run_until(midnight + day_ms)
  proof next_charge_between_cues(day, day.cues.size)

  // An expired job is never started, so the queue only has to be swept when it's about to be
  // counted.
  @jobs.expire(@now)
  @today
}

fn Watch.follow(edit self, cue: Cue, midnight: Int) {
  // Whatever the rule, an alarm on a watch that's on is running from the moment that it's due.
  claim @now == midnight + cue.at
  claim if cue.change is :due(job) and job.kind is :alarm and @is_on {
    @jobs.running.last() is some(entry) and entry.job == job and entry.ends == @now + job.ms
  }

  // So is a foreground job that uses no feature that the rule lists.
  claim if cue.change is :due(job) and job.kind is :foreground and @is_on and not @is_listed(job) {
    @jobs.running.last() is some(entry) and entry.job == job and entry.ends == @now + job.ms
  }

  @run_until(midnight + cue.at)
  @take_cue(cue.change)
}

fn Watch.take_cue(edit self, change: Change) {
  // All that the sensors learn from a cue is that the watch is on the charger.
  spec docks = change is :enter(entered) and entered.is_charging
  claim @sensors.reading
    == if docks {
      Reading { ..old @sensors.reading, lowest_millivolts: none }
    } else {
      old @sensors.reading
    }

  claim identical(@scene, if change is :enter(entered) { entered } else { old @scene })
  claim before Jobs.admit(_, job, now, is_on) {
    change == :due(job) and now == old @now and is_on == old @is_on
  }

  // A job that's skipped is expired at once. It isn't started or kept, and stops no other job.
  claim if change is :due(job) and (old self).would_skip(job) {
    @jobs.running == old @jobs.running
      and @jobs.queue == old @jobs.queue
      and @jobs.counts.expired == old @jobs.counts.expired + 1
  }

  // Any other is taken just as if the rule had no skips.
  claim if change is :due(job) and not (old self).would_skip(job) { Jobs.admit called }

  match change {
    :due(job) if @would_skip(job) => @jobs.skip()
    :due(job) => @jobs.admit(job, @now, @is_on)
    :enter(scene) => {
      @scene = scene
      if scene.is_charging {
        @is_on = true
        @sensors.notice_charger()
      }
    }
  }
}

fn Watch.would_skip(self, job: Job) -> Bool {
  // The battery has no say in this.
  claim result
    == (job.kind is :foreground
      and @is_listed(job)
      and @policy.rule.calls_for_hold(@sensors.reading, @scene.is_charging))

  uses = @device.design.jobs.value_at(job.id).uses
  @policy.rule.would_skip(job.kind, uses, @sensors.reading, @scene.is_charging)
}

fn Watch.run_until(edit self, until: Int) {
  require @now <= until

  claim @now == until
  claim @has_warned_since(old self)
  claim @has_spans_since(old self)
  claim @has_logged_since(old self, until)
  claim if @is_on { @jobs.counts.alarms_missed == old @jobs.counts.alarms_missed }

  // Background work starts at the beginning of a step, and not when it comes due, so that a rule
  // sees everything else that's due in the same millisecond.
  while @now < until {
    invariant old @now <= @now <= until
    invariant @has_spans_since(old self)
    invariant @has_logged_since(old self, until)
    invariant @has_warned_since(old self)
    invariant if @is_on { @jobs.counts.alarms_missed == old @jobs.counts.alarms_missed }

    @ask_rule()
    @advance(until)
  }
}

fn Watch.ask_rule(edit self) {
  // The next job starts exactly when the rule lets it, and the battery has no say in that.
  spec is_postponed = (old @policy).rule.postpones(
    old @sensors.reading,
    old @jobs.running.size > 0,
    old @scene.is_charging,
  )
  spec job = if old @is_on and not is_postponed { (old @jobs).next_in_turn(old @now) } else { none }
  claim jobs.has_started(job, @now, old @jobs.running, @jobs.running)
  claim @jobs.counts.alarms_missed == old @jobs.counts.alarms_missed
  claim identical(self, Watch { ..old self, jobs: @jobs, held_since: @held_since })

  // A hold is timed from the first of the answers in a row that call for one.
  spec is_holding = (old @policy).rule.calls_for_hold(old @sensors.reading, old @scene.is_charging)
  claim if old @is_on {
    @held_since == if is_holding { (old @held_since) else old @now } else { none }
  }

  if not @is_on { return }
  @time_hold()
  @start_work()
}

fn Watch.time_hold(edit self) {
  is_holding = @policy.rule.calls_for_hold(@sensors.reading, @scene.is_charging)
  @held_since = if is_holding { @held_since else @now } else { none }
}

fn Watch.start_work(edit self) {
  if @policy.rule.postpones(@sensors.reading, @jobs.is_busy(), @scene.is_charging) { return }
  @jobs.start_background(@now)
}

// Takes one step toward `until`.
fn Watch.advance(edit self, until: Int) {
  // It stops wherever the load or a rule's answer could change.
  claim old @now <= @now <= min(until, (old @now).round_down(minute_ms) + minute_ms)
  claim every entry in old @jobs.running { @now <= entry.ends }
  claim @spans == old @spans + [(old self).span(@now - old @now)]
  claim @has_spans_since(old self)
  claim @has_logged_since(old self, until)
  claim if @is_on { @jobs.counts.alarms_missed == old @jobs.counts.alarms_missed }

  claim @has_warned_since(old self)

  // The clock alone decides when the sensors are read.
  claim Watch.end_minute.calls.size == if @now > old @now and @now % minute_ms == 0 { 1 } else { 0 }

  next_minute = @now.round_down(minute_ms) + minute_ms
  spec earlier = self
  @step(@jobs.next_end(min(until, next_minute)) - @now)
  @spans = proof_only(@spans + [earlier.span(@now - earlier.now)])
  if @now == next_minute { @end_minute() }
}

// The charger powers the watch as well as filling the cell.
fn Watch.load(self) -> Load {
  claim result.millicelsius == @millicelsius
  claim result.microamps == if @is_on and not @scene.is_charging { @demand() } else { 0 }

  is_drawing = @is_on and not @scene.is_charging
  microamps = if is_drawing { @device.microamps(@scene.features, @jobs.running) } else { 0 }
  Load { microamps, millicelsius: @millicelsius }
}

// Moves on by `ms`, over which the load is steady, or to the moment of a shutdown.
fn Watch.step(edit self, ms: Size) {
  claim old @now <= @now <= old @now + ms
  claim @has_logged_since(old self, old @now + ms)
  claim @has_warned_since(old self)
  claim if not @with_margins { Watch.note_margins never called }
  claim if not old @is_on or @scene.is_charging { identical(@sensors, old @sensors) }
  claim if @scene.is_charging { @is_on == old @is_on }

  claim @battery.drawn == old @battery.drawn + (old self).span(@now - old @now).drawn()
  claim @today.on_ms == old @today.on_ms + (old self).span(@now - old @now).on_ms()
  claim @today.charger_ms == old @today.charger_ms + (old self).span(@now - old @now).charger_ms()

  // Charge only comes from the charger, which gives its whole current until the ceiling.
  spec offered = if old @is_on and old @scene.is_charging {
    (old @device).design.charger_ma.units * ms
  } else {
    0
  }

  spec room = (old @policy).ceiling.units * (old @battery).capacity() / full - old @battery.stored
  claim @battery.charged == old @battery.charged + min(offered, max(room, 0))

  // A job runs for its whole length and no longer, unless the watch shuts down.
  claim if @is_on {
    @jobs.running == (old @jobs.running).filter(entry => @now < entry.ends)
  }

  if @scene.is_charging { @today.charger_ms += ms }
  if not @is_on {
    @now += ms
  } else if @scene.is_charging {
    @battery.charge(@device.design.charger_ma.units, @policy.ceiling, ms)
    @work_for(ms)
  } else {
    if @with_margins { @note_margins(ms) }
    @step_on_battery(ms)
  }
}

fn Watch.step_on_battery(edit self, ms: Size) {
  spec load_before = (old self).load()
  spec cutoff = (old @device).design.cutoff_volts.units

  // The watch never rides through a load that takes it under the cutoff.
  claim if ms > 0 and @is_on { (old @battery).can_carry(load_before, cutoff, ms) }

  // Nor does it shut down while the cell can carry on.
  claim if old @is_on and not @is_on {
    not @battery.can_supply(load_before, cutoff, 0)
      or not @battery.can_supply(load_before, cutoff, 1)
  }

  // A shutdown is logged with the load that caused it, and judged by the true charge, whatever the
  // gauge shows.
  spec empty = (old @device).design.empty_percent.units
  claim if old @is_on and not @is_on {
    @today.shutdowns.last() is some(shutdown)
      and shutdown.snapshot.load == load_before
      and shutdown.snapshot.level == @battery.level()
      and shutdown.is_unexpected == (@battery.stored * full >= (empty + 1) * @battery.capacity())
  }

  // The sensors learn of the lowest voltage at the terminals, and of nothing else.
  claim any dip: Int {
    so_far = (old @sensors).reading.lowest_millivolts else dip
    (old @battery).is_lowest(dip, load_before, @now - old @now)
      and @sensors.reading.lowest_millivolts is some(lowest)
      and lowest == min(dip, so_far)
  }

  claim @sensors.reading
    == Reading { ..old @sensors.reading, lowest_millivolts: @sensors.reading.lowest_millivolts }

  load = @load()
  supply = @battery.discharge(load, @device.design.cutoff_volts.units, ms)
  millivolts = supply.lowest_millivolts
  @sensors.notice_voltage(millivolts)
  @today.lowest_millivolts = min(millivolts, @today.lowest_millivolts else millivolts)
  @today.lowest_level = min(@battery.level(), @today.lowest_level)
  @work_for(supply.ms)
  if supply.ms < ms { @shut_down(load) }
}

fn Watch.work_for(edit self, ms: Size) {
  @now += ms
  @today.on_ms += ms
  @jobs.finish(@now)
}

fn Watch.shut_down(edit self, load: Load) {
  level = @battery.level()
  @today.shutdowns.push(Shutdown {
    snapshot: @snapshot(0, level, load, @device.names_in_use(@scene.features, @jobs.running)),
    is_unexpected: level > @device.design.empty_percent.units,
  })

  @jobs.abort()
  @is_on = false
}

// The cell as it would be `ms` from now, at this level and under this load.
fn Watch.snapshot(self, ms: Size, level: Int, load: Load, take features: List<Text>) -> Snapshot {
  Snapshot {
    at: @now % day_ms + ms,
    level,
    gauge_percent: @sensors.reading.percent,
    load,
    features,
    resting_millivolts: @battery.millivolts_at(level, Load { ..load, microamps: 0 }),
    loaded_millivolts: @battery.millivolts_at(level, load),
  }
}

fn Watch.end_minute(edit self) {
  // The sensors get the voltage at the terminals, the current and the temperature.
  claim @sensors.reading
    == (old @sensors).reading_of(@battery.millivolts(@load()), @load().microamps, @millicelsius)

  @today.effective_ms += @battery.effective_ms(minute_ms, @millicelsius)
  @millicelsius += (@weather.millicelsius(@scene) - @millicelsius) / @device.design.thermal_minutes
  load = @load()
  @sensors.sample(@battery.millivolts(load), load.microamps, load.millicelsius)
}
