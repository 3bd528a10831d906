// A watch's whole life. Each month, it lives through the sample days, and then the cell is aged as
// if the whole month had gone that way. Its charge and its waiting jobs carry over.
//
// One pass through the sample days is a round. A round that uses more than the charger could give
// doesn't stand for the days after it, which would start lower, so the month lives those too.
import ./aging { Wear }
import ./battery { Battery, nanocoulombs_per_microamp_hour }
import ./cell { Milliamps, Percent }
import ./jobs { Counts, Jobs }
import ./routine { Day, Wearer, day_ms, max_sample_days }
import ./watch { DayLog, Hardware, Policy, Shutdown, Snapshot, Watch }

pub type Months = Int where 1 <= it <= 240

pub data SampleDay {
  name: Text,
  log: DayLog,
  drawn: Int,      // in nanocoulombs
  counts: Counts,  // for this day alone
  waiting: Int,    // at its end
}

pub data Month { microamp_hours: Int, resistance_factor: Int, days: List<SampleDay> }

spec fn Month.drawn(self) -> Int { @days.sum(day => day.drawn) }
spec fn Month.jobs_due(self) -> Int { @days.sum(day => day.counts.due) }
spec fn Month.alarms_due(self) -> Int { @days.sum(day => day.counts.alarms_due) }

// Says that the month is whole rounds of these days, each with the jobs and alarms in its
// timetable.
spec fn Month.follows(self, days: [Day]) -> Bool {
  0 < days.size <= @days.size
    and @days.size % days.size == 0
    and every i, day in @days { day.follows(days[i % days.size]) }
}

spec fn SampleDay.follows(self, day: Day) -> Bool {
  @name == day.name and @counts.due == day.other_jobs() and @counts.alarms_due == day.alarms()
}

// How much more these days drew than the charger could have given in their time on it.
spec fn shortfall(days: [SampleDay], charger: Milliamps) -> Int {
  days.sum(day => day.drawn) - charger.units * days.sum(day => day.log.charger_ms)
}

// Says that each round has another after it exactly when it fell short and another fits.
spec fn Month.ends_rightly(self, round_size: Int, charger: Milliamps) -> Bool {
  round_size > 0 and every end in round_size..=@days.size {
    if end % round_size == 0 {
      (end < @days.size)
        == (shortfall(@days[end - round_size..end], charger) > 0 and end + round_size <= 31)
    }
  }
}

spec fn Month.is_marked_rightly(self, empty: Percent) -> Bool {
  every day in @days {
    every shutdown in day.log.shutdowns { shutdown.is_marked_rightly(empty) }
  }
}

spec fn Month.is_forewarned(self) -> Bool {
  every day in @days { day.log.is_forewarned() }
}

// What came of a trial's rounds that fell short.
pub type Undercharging =
  | added(days: Int)              // those after each month's first round
  | unrepeated(days_listed: Int)  // the list is too long to go round again

pub data Life {
  months: List<Month>,
  has_stopped_early: Bool,  // because the cell outlived its aging curves
  undercharging: Undercharging?,
  battery: Battery,
  jobs: Jobs,
}

pub fn live(
  hardware: Hardware,
  policy: Policy,
  wearer: Wearer,
  days: [Day],
  length: Months,
  with_margins: Bool = false,
) -> Life {
  require days.size > 0

  claim 1 <= result.months.size <= length
  claim result.has_stopped_early == (result.months.size != length)

  // A month doesn't end while the routine is running the watch down, or go on once it isn't.
  spec charger = hardware.device.design.charger_ma
  claim every month in result.months { month.ends_rightly(days.size, charger) }

  // If a list of under 31 days ever runs it down, the life says so, and otherwise it doesn't. Up to
  // 15 days are repeated, and 16 to 30 can't be.
  spec fell_short = any month in result.months { shortfall(month.days[..days.size], charger) > 0 }
  claim match result.undercharging {
    none => not fell_short or days.size >= 31
    some(:added(added)) => fell_short
      and days.size <= 15
      and added == result.months.sum(month => month.days.size - days.size)
    some(:unrepeated(listed)) => fell_short and 16 <= days.size <= 30 and listed == days.size
  }

  // No month has more capacity than an earlier one.
  claim every i in 1..result.months.size {
    result.months[i].microamp_hours <= result.months[i - 1].microamp_hours
  }

  // Nor does any have less resistance.
  claim every i in 1..result.months.size {
    result.months[i].resistance_factor >= result.months[i - 1].resistance_factor
  }

  // No job or alarm is dropped or doubled, in a day's counts or in the life's.
  claim every month in result.months { month.follows(days) }
  claim result.jobs.counts.due == result.months.sum(month => month.jobs_due())
  claim result.jobs.counts.alarms_due == result.months.sum(month => month.alarms_due())

  // The days' figures for charge are those in the books.
  claim result.battery.drawn == result.months.sum(month => month.drawn())

  spec empty = hardware.device.design.empty_percent
  claim every month in result.months { month.is_marked_rightly(empty) }

  claim if with_margins {
    every month in result.months { month.is_forewarned() }
  }

  var watch = Watch(hardware, policy, wearer.weather(1), with_margins), months = List<Month>()
  for number in 1..length + 1 {
    invariant every month in months { watch.battery.microamp_hours <= month.microamp_hours }
    invariant every month in months { watch.battery.resistance_factor >= month.resistance_factor }
    invariant months.size == number - 1 and watch.is_at_midnight()
    invariant every month in months { month.follows(days) }
    invariant every month in months { month.ends_rightly(days.size, charger) }
    invariant watch.jobs.counts.due == months.sum(month => month.jobs_due())
    invariant watch.jobs.counts.alarms_due == months.sum(month => month.alarms_due())
    invariant watch.battery.drawn == months.sum(month => month.drawn())
    invariant identical(watch.device, hardware.device)
    invariant every month in months { month.is_marked_rightly(empty) }
    invariant watch.with_margins == with_margins
    invariant if with_margins {
      every month in months { month.is_forewarned() }
    }

    month = live_month(edit watch, days, wearer.weather(number))
    wear = month_of_wear(month, hardware.cell.capacity_mah.units)
    months.push(month)
    if number == length or not watch.age(wear) { break }
  }

  Life {
    has_stopped_early: months.size < length,
    undercharging: undercharging_in(months, days.size, hardware.device.design.charger_ma),
    months,
    battery: watch.battery,
    jobs: watch.jobs,
  }
}

fn undercharging_in(months: [Month], round_size: Size, charger: Milliamps) -> Undercharging? {
  // A list that fills the month leaves out no days that would have started lower.
  if round_size >= max_sample_days { return none }

  // A month only has a later round if its first fell short.
  if not months.any(month => falls_short(month.days[..round_size], charger)) { return none }
  if not has_room_for_round(days_lived: round_size, round_size) { return :unrepeated(round_size) }
  :added(months.sum(month => month.days.size - round_size))
}

fn live_month(edit watch: Watch, days: [Day], weather: routine.Weather) -> Month {
  proved require watch.is_at_midnight() and days.size > 0

  claim watch.is_at_midnight()
  claim watch.battery.microamp_hours <= result.microamp_hours <= old watch.battery.microamp_hours
  claim old watch.battery.resistance_factor
    <= result.resistance_factor
    <= watch.battery.resistance_factor

  claim result.is_marked_rightly(watch.device.design.empty_percent)
  claim if watch.with_margins { result.is_forewarned() }
  claim result.follows(days)
  claim result.ends_rightly(days.size, watch.device.design.charger_ma)
  claim watch.battery.drawn == old watch.battery.drawn + result.drawn()
  claim watch.jobs.counts.due == old watch.jobs.counts.due + result.jobs_due()
  claim watch.jobs.counts.alarms_due == old watch.jobs.counts.alarms_due + result.alarms_due()

  charger = watch.device.design.charger_ma
  var month = Month {
    microamp_hours: watch.battery.microamp_hours,
    resistance_factor: watch.battery.resistance_factor,
    days: [],
  }

  loop {
    invariant watch.is_at_midnight()
    invariant month.days.size % days.size == 0
    invariant every i, day in month.days { day.follows(days[i % days.size]) }
    invariant every end in days.size..=month.days.size {
      if end % days.size == 0 {
        shortfall(month.days[end - days.size..end], charger) > 0 and end + days.size <= 31
      }
    }

    invariant month.is_marked_rightly(watch.device.design.empty_percent)
    invariant if watch.with_margins { month.is_forewarned() }
    invariant watch.battery.drawn == old watch.battery.drawn + month.drawn()
    invariant watch.jobs.counts.due == old watch.jobs.counts.due + month.jobs_due()
    invariant watch.jobs.counts.alarms_due == old watch.jobs.counts.alarms_due + month.alarms_due()

    round = live_round(edit watch, days, weather)
    is_short = falls_short(round, charger)
    month.days.append(round)
    if not is_short or not has_room_for_round(month.days.size, days.size) { return month }
  }
}

fn falls_short(round: [SampleDay], charger: Milliamps) -> Bool {
  round.sum(day => day.drawn) > charger.units * round.sum(day => day.log.charger_ms)
}

fn has_room_for_round(days_lived: Int, round_size: Int) -> Bool {
  days_lived + round_size <= max_sample_days
}

fn live_round(edit watch: Watch, days: [Day], weather: routine.Weather) -> List<SampleDay> {
  proved require watch.is_at_midnight()

  claim watch.is_at_midnight()
  claim if watch.with_margins {
    every day in result { day.log.is_forewarned() }
  }

  claim result.size == days.size and every i, day in days { result[i].follows(day) }
  claim watch.battery.drawn == old watch.battery.drawn + result.sum(day => day.drawn)
  claim watch.jobs.counts.due == old watch.jobs.counts.due + result.sum(day => day.counts.due)
  claim watch.jobs.counts.alarms_due
    == old watch.jobs.counts.alarms_due + result.sum(day => day.counts.alarms_due)

  var round = List<SampleDay>()
  for day in days { round.push(live_day(edit watch, day, weather)) }
  round
}

fn live_day(edit watch: Watch, day: Day, weather: routine.Weather) -> SampleDay {
  proved require watch.is_at_midnight()

  claim result.drawn == watch.battery.drawn - old watch.battery.drawn

  counts_before = watch.jobs.counts
  drawn_before = watch.battery.drawn
  log = watch.live(day, weather)
  SampleDay {
    name: day.name,
    log,
    drawn: watch.battery.drawn - drawn_before,
    counts: watch.jobs.counts.since(counts_before),
    waiting: watch.jobs.waiting(),
  }
}

// Stretches the sample days' wear over a twelfth of a year. A cycle is a new cell's whole capacity.
fn month_of_wear(month: Month, new_microamp_hours: Int) -> Wear {
  sampled = month.days.size
  cycle = new_microamp_hours * nanocoulombs_per_microamp_hour
  Wear {
    millidays: thousandths_per_month(month.days.sum(day => day.log.effective_ms), day_ms, sampled),
    millicycles: thousandths_per_month(month.days.sum(day => day.drawn), cycle, sampled),
  }
}

fn thousandths_per_month(amount: Int, unit: Int, sampled_days: Int) -> Size {
  amount.mul_div(365 * 1000, 12 * sampled_days * unit, :half_even)
    else panic("a study's ranges keep a month's wear small")
}

pub type Trouble =
  | unexpected_shutdown
  | risk  // a moment at risk, whether or not the watch shut down

// `month` and `day` count from 1.
pub data Incident { trouble: Trouble, month: Int, day: Int, day_name: Text, snapshot: Snapshot }

pub fn Month.has_unexpected(self) -> Bool {
  @days.any(day => day.log.shutdowns.any(shutdown => shutdown.is_unexpected))
}

pub fn Life.first_unexpected(self) -> Incident? {
  claim (result is none) == not @months.any(month => month.has_unexpected())
  claim if result is some(found) {
    found.trouble is :unexpected_shutdown
      and 1 <= found.month <= @months.size
      and @months[found.month - 1].has_unexpected()
      and every i in 0..found.month - 1 { not @months[i].has_unexpected() }
  }

  // It did happen on the day that's named, and no earlier day of that month had one.
  claim if result is some(found) {
    @months.get(found.month - 1) is some(month)
      and month.days.get(found.day - 1) is some(day)
      and day.name == found.day_name
      and day.log.shutdowns.has(Shutdown { snapshot: found.snapshot, is_unexpected: true })
      and every i in 0..found.day - 1 {
        every shutdown in month.days[i].log.shutdowns { not shutdown.is_unexpected }
      }
  }

  @first(:unexpected_shutdown)
}

pub fn Life.first_risk(self) -> Incident? {
  claim if result is some(found) {
    found.trouble is :risk
      and @months.get(found.month - 1) is some(month)
      and month.days.get(found.day - 1) is some(day)
      and day.name == found.day_name
      and day.log.first_risk == found.snapshot
  }

  // No day's first risk comes before it, and so with margins, no unexpected shutdown does.
  claim every month_index, month in @months {
    every day_index, day in month.days {
      if day.log.first_risk is some(risk) {
        result is some(found)
          and (found.month, found.day, found.snapshot.at)
            <= (month_index + 1, day_index + 1, risk.at)
      }
    }
  }

  @first(:risk)
}

fn Life.first(self, trouble: Trouble) -> Incident? {
  for month_index, month in @months {
    for day_index, day in month.days {
      snapshot = day.first(trouble) else continue
      return Incident {
        trouble,
        month: month_index + 1,
        day: day_index + 1,
        day_name: day.name,
        snapshot,
      }
    }
  }

  none
}

fn SampleDay.first(self, trouble: Trouble) -> Snapshot? {
  match trouble {
    :unexpected_shutdown => @log.shutdowns.first_where(each => each.is_unexpected)?.snapshot
    :risk => @log.first_risk
  }
}
