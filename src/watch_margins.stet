// How near the watch comes to its cutoff, if the pulses that could meet did meet.
//
// Margins are worked out just before each step on the cell, and only ever written to the day's log.
// A `moment` here counts milliseconds from the start of that step.
part of watch

// Says that no unexpected shutdown comes before the day's first moment at risk.
pub spec fn DayLog.is_forewarned(self) -> Bool {
  every shutdown in @shutdowns {
    if shutdown.is_unexpected {
      @first_risk is some(risk) and risk.at <= shutdown.snapshot.at
    }
  }
}

// Says that since `earlier`, with no cue between, the first risk has been kept, a new one isn't
// dated after the watch was last on, and an unexpected shutdown has left one.
spec fn Watch.has_warned_since(self, earlier: Watch) -> Bool {
  if earlier.today.first_risk is not none { return @today.first_risk == earlier.today.first_risk }
  if @today.first_risk is some(risk) {
    return earlier.is_on and risk.at <= earlier.now % day_ms + @today.on_ms - earlier.today.on_ms
  }

  if @with_margins and earlier.is_on and not @is_on {
    @today.shutdowns.last() is some(shutdown) and not shutdown.is_unexpected
  } else {
    true
  }
}

spec fn Watch.differs_only_in_margins(self, other: Watch) -> Bool {
  today = DayLog {
    ..other.today,
    lowest_margin: @today.lowest_margin,
    first_risk: @today.first_risk,
  }

  identical(self, Watch { ..other, today })
}

// Says that the lowest margin is no more than the real load leaves at that moment of a step.
spec fn Watch.is_no_kinder_at(self, load: Load, moment: Int) -> Bool {
  @today.lowest_margin is some(lowest)
    and lowest <= @battery.millivolts_under(load, load, moment) - @device.design.cutoff_volts.units
}

spec fn DayLog.is_no_kinder_than(self, earlier: DayLog) -> Bool {
  before = earlier.lowest_margin else return true
  @lowest_margin is some(lowest) and lowest <= before
}

// Notes the margins of the next `ms`, or of as much of it as the watch will last.
fn Watch.note_margins(edit self, ms: Size) {
  claim @differs_only_in_margins(old self)

  spec real = (old self).load()
  spec cutoff = (old @device).design.cutoff_volts.units
  spec end = (old @battery).endurance(real, cutoff, ms).ms
  spec empty = (old @device).design.empty_percent.units
  claim @today.is_no_kinder_than(old @today)
  claim every moment in 0..=end {
    if @battery.level_after(real, moment) > empty { @is_no_kinder_at(real, moment) }
  }

  // An unexpected shutdown is always a risk, and otherwise only a voltage under the cutoff is.
  spec shuts_down = end < ms and (old @battery).level_after(real, end) > empty
  claim if old @today.first_risk is not none {
    @today.first_risk == old @today.first_risk
  } else if @today.first_risk is some(risk) {
    risk.at <= @now % day_ms + end and (shuts_down or risk.loaded_millivolts < cutoff)
  } else {
    not shuts_down
  }

  load = @load()
  lasts = @battery.endurance(load, @device.design.cutoff_volts.units, ms).ms
  last = @battery.last_above(@device.design.empty_percent, load, lasts) else return

  // A booking's job is due as it opens, so none opens inside a step. But any number may stop
  // counting.
  var from: Size = 0
  while from <= last {
    invariant every moment in 0..from { @is_no_kinder_at(load, moment) }
    invariant if old @today.first_risk is not none {
      @today.first_risk == old @today.first_risk
    } else if @today.first_risk is some(risk) {
      risk.at < @now % day_ms + from
        and (lasts < min(from, ms) or risk.loaded_millivolts < @device.design.cutoff_volts.units)
    } else {
      lasts >= min(from, ms)
    }

    to = @last_before_change(from, last)
    @note_stretch(load, from, to, ends_in_shutdown: to == lasts and lasts < ms)
    from = to + 1
  }
}

// The last moment before an open job next stops counting after `from`, or `limit` if that's sooner.
fn Watch.last_before_change(self, from: Size, limit: Size) -> Size {
  claim min(from, limit) <= result <= limit

  var last = limit
  for opening in @openings {
    stops = @counts_until(opening)
    if from < stops <= last { last = stops - 1 }
  }

  last
}

// The moment from which a booking's job is left out. One that's held back or skipped could have
// begun just before the hold did, so it counts until the hold has lasted as long as it does.
fn Watch.counts_until(self, opening: Opening) -> Int {
  start = @now % day_ms
  if start < opening.from or start >= opening.to { return 0 }
  closes = opening.to - start
  began = @held_since else return closes
  is_stopped = opening.job.kind is :background or @would_skip(opening.job)
  if is_stopped { min(closes, began + opening.job.ms - @now) } else { closes }
}

// Notes the margins of some moments that all have the same worst case.
fn Watch.note_stretch(edit self, load: Load, from: Size, to: Size, ends_in_shutdown: Bool) {
  proved require from <= to and load.microamps * to <= @battery.stored
  proved require load.microamps <= @demand()

  claim @differs_only_in_margins(old self)
  claim @today.is_no_kinder_than(old @today)
  claim every moment in from..=to { @is_no_kinder_at(load, moment) }

  cutoff = @device.design.cutoff_volts.units
  features = @device.worst_case(@scene.features, @possible_jobs(from))
  worst = Load { ..load, microamps: @device.microamps(features, []) }
  prove every moment in from..=to {
    @battery.millivolts_under(worst, load, moment) <= @battery.millivolts_under(load, load, moment)
  } by {
    battery.more_current_sags_more(@battery, worst, load, moment)
  }

  margin = @battery.lowest_under(worst, load, from, to) - cutoff
  @today.lowest_margin = min(margin, @today.lowest_margin else margin)

  // A watch shuts down in the last millisecond that it can carry, when its margin may look safe.
  if @today.first_risk is none and (margin < 0 or ends_in_shutdown) {
    moment = @battery.first_under(worst, load, cutoff, from, to)
    level = @battery.level_at(load, moment)
    @today.first_risk = @snapshot(moment, level, worst, @device.names_in_use(features, []))
  }
}

// The jobs that are running or open, less the open jobs that a hold has ruled out.
fn Watch.possible_jobs(self, moment: Size) -> List<Job> {
  claim @jobs.running.all(entry => result.has(entry.job))

  // No rule hides an open alarm, or an open foreground job that uses no listed feature.
  claim every opening in @openings {
    is_sure = opening.job.kind is :alarm
      or (opening.job.kind is :foreground and not @is_listed(opening.job))
    if is_sure and opening.from <= @now % day_ms and @now % day_ms + moment < opening.to {
      result.has(opening.job)
    }
  }

  // Nor does a hold hide any open job that could have begun just before it and still be running.
  claim every opening in @openings {
    is_outlasted = @held_since is some(began) and began + opening.job.ms <= @now + moment
    if not is_outlasted and opening.from <= @now % day_ms and @now % day_ms + moment < opening.to {
      result.has(opening.job)
    }
  }

  var possible = @jobs.running.map(entry => entry.job)
  for opening in @openings {
    if moment < @counts_until(opening) { possible.push_unique(opening.job) }
  }

  possible
}
