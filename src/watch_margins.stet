// How near the watch comes to its cutoff, if the pulses that could meet did meet.
//
// Margins are worked out just before each step on the cell, and only ever written to the day's log.
// A `moment` here counts milliseconds from the start of that step.
part of watch

// Notes the margins of the next `ms`, or of as much of it as the watch will last.
fn Watch.note_margins(edit self, ms: Size) {
  load = @load()
  lasts = @battery.endurance(load, @device.design.cutoff_volts.units, ms).ms
  last = @battery.last_above(@device.design.empty_percent, load, lasts) else return

  // A booking's job is due as it opens, so none opens inside a step. But any number may close.
  var from: Size = 0
  while from <= last {
    to = @last_before_closing(from, last)
    @note_stretch(load, from, to, ends_in_shutdown: to == lasts and lasts < ms)
    from = to + 1
  }
}

// The last moment before a booking next closes after `from`, or `limit` if that's sooner.
fn Watch.last_before_closing(self, from: Size, limit: Size) -> Size {
  var last = limit
  for opening in @openings {
    closes = opening.to - @now % day_ms
    if from < closes <= last { last = closes - 1 }
  }

  last
}

// Notes the margins of some moments that all have the same worst case.
fn Watch.note_stretch(edit self, load: Load, from: Size, to: Size, ends_in_shutdown: Bool) {
  proved require from <= to and load.microamps * to <= @battery.stored

  cutoff = @device.design.cutoff_volts.units
  features = @device.worst_case(@scene.features, @possible_jobs(from))
  worst = Load { ..load, microamps: @device.microamps(features, []) }
  margin = @battery.lowest_under(worst, load, from, to) - cutoff
  @today.lowest_margin = min(margin, @today.lowest_margin else margin)

  // A watch shuts down in the last millisecond that it can carry, when its margin may look safe.
  if @today.first_risk is none and (margin < 0 or ends_in_shutdown) {
    moment = @battery.first_under(worst, load, cutoff, from, to)
    level = @battery.level_at(load, moment)
    @today.first_risk = Shutdown {
      at: @now % day_ms + moment,
      is_unexpected: true,
      level,
      gauge_percent: @sensors.reading.percent,
      load: worst,
      features: @device.names_in_use(features, []),
      resting_millivolts: @battery.millivolts_at(level, Load { ..load, microamps: 0 }),
      loaded_millivolts: @battery.millivolts_at(level, worst),
    }
  }
}

// The jobs that are running or open, less the open background jobs that the rule is holding back.
fn Watch.possible_jobs(self, moment: Size) -> List<Job> {
  // Being busy holds nothing back here, since a pulse can land on work that has begun.
  is_held = @policy.rule.postpones(@sensors.reading, is_busy: false, is_charging: false)
  start = @now % day_ms
  var possible = @jobs.running.map(entry => entry.job)
  for opening in @openings {
    is_open = opening.from <= start and start + moment < opening.to
    if is_open and not (is_held and opening.job.kind is :background) {
      possible.push_unique(opening.job)
    }
  }

  possible
}
