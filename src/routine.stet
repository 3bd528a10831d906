// A wearer's habits, and their translation into a timetable for each sample day.
import json { Json }
import ./cell { Celsius, Percent, full }
import ./device { Booking, Design, Feature, Mistake }
import ./jobs { Job }
import ./written_time { WrittenTime }

pub const day_ms = 86_400_000
pub const max_sample_days = 31  // in a month

// Something that goes on for a while. If `until` isn't later than `at`, it ends on the next day.
pub data Activity {
  at: WrittenTime,
  until: WrittenTime,
  uses: List<Text> = [],
  exposure_percent: Percent = 0,  // how far the watch is from wrist to outdoor temperature
  charging: Bool = false,
} where not at.is_just_before(until), "can't end later in the same millisecond that it begins"

pub data Habits { activities: List<Activity> = [], jobs: List<Booking> = [] }

pub type Climate = List<Celsius>
  where it.size == 12, "must give a temperature for each of 12 months"

pub type DayNames = List<Text> where 1 <= it.size <= max_sample_days, "must list 1 to 31 days"

// Each of a study's "wearers" is read straight into a Wearer.
pub data Wearer {
  wrist_celsius: Celsius,
  charger_celsius: Celsius,
  outdoor_celsius: Climate,
  every_day: Habits = Habits {},
  days: Map<Text, Habits>,
  sample_days: DayNames,
}

pub Wearer is Json

// What all the activities that are under way come to.
pub data Scene { features: List<Feature> = [], exposure: Int = 0, is_charging: Bool = false }

pub type Change = enter(Scene) | due(Job)
pub data Cue { at: Int, change: Change }  // `at` is in milliseconds since midnight

// A repeating booking is open from `from` until just before `to`. Either may be outside the day.
pub data Opening { job: Job, from: Int, to: Int }

// Openings aren't cues, since a cue ends a step, and so has the rule asked again.
pub data Day { name: Text, cues: List<Cue>, openings: List<Opening> }
  where cues.all(cue => 0 <= cue.at < day_ms)
    and every i in 1..cues.size { cues[i - 1].at <= cues[i].at }

pub spec fn Cue.is_alarm(self) -> Bool { @change is :due(job) and job.kind is :alarm }
pub spec fn Cue.is_other_job(self) -> Bool { @change is :due(job) and job.kind is not :alarm }
pub spec fn Cue.is_charger(self) -> Bool { @change is :enter(scene) and scene.is_charging }
pub spec fn Day.alarms(self) -> Int { @cues.count(cue => cue.is_alarm()) }
pub spec fn Day.other_jobs(self) -> Int { @cues.count(cue => cue.is_other_job()) }

// When the watch next goes on the charger after `ms`, or else the day's end.
pub spec fn Day.next_charge(self, ms: Int) -> Int {
  place = @cues.find_where(cue => cue.at > ms and cue.is_charger()) else return day_ms
  @cues[place].at
}

// Says whether a booking asks for its job at `ms` after the start of the day that it's part of.
spec fn is_due(booking: Booking, ms: Int) -> Bool {
  first = booking.at.ms_since_midnight()
  seconds = booking.every_s else return ms == first
  until = if booking.until is some(time) { time.ms_since_midnight() } else { 0 }
  end = if until > first { until } else { until + day_ms }
  first <= ms < end and (ms - first) % (seconds * 1000) == 0
}

// Once a repeating booking has begun, it leaves its whole interval before the job is next due,
// even if it's made again the next day.
claim every booking: Booking {
  first = booking.at.ms_since_midnight()
  if booking.every_s is some(seconds) {
    every ms in first + 1..first + seconds * 1000 {
      not is_due(booking, ms) and not is_due(booking, ms - day_ms)
    }
  }
}

spec fn times_booked(bookings: [Booking], design: Design, job: Job, ms: Int) -> Int {
  bookings.count(booking => design.is_job(booking.job, job) and is_due(booking, ms))
}

// How many of the bookings on this kind of day ask for the job at `ms` after the day's start.
spec fn Wearer.times_asked(self, day: Str, design: Design, job: Job, ms: Int) -> Int {
  own = if @days.get(day) is some(habits) { times_booked(habits.jobs, design, job, ms) } else { 0 }
  times_booked(design.timers, design, job, ms)
    + times_booked(@every_day.jobs, design, job, ms)
    + own
}

spec fn times_due(cues: [Cue], job: Job, at: Int) -> Int {
  cues.count(cue => cue.at == at and cue.change is :due(due) and due == job)
}

// In each millisecond, a job is due once for each of today's or yesterday's bookings that asks for
// it then. So none is dropped, doubled, moved or made up.
spec fn Wearer.is_timetable(self, cues: [Cue], today: Str, yesterday: Str, design: Design) -> Bool {
  every job: Job {
    every at in 0..day_ms {
      times_due(cues, job, at)
        == @times_asked(today, design, job, at) + @times_asked(yesterday, design, job, at + day_ms)
    }
  }
}

// The temperatures around the watch in one month, in thousandths of a degree.
pub data Weather { wrist: Int, charger: Int, outdoor: Int }

pub fn Wearer.weather(self, month: Int) -> Weather {
  Weather {
    wrist: @wrist_celsius.units,
    charger: @charger_celsius.units,
    outdoor: @outdoor_celsius[(month - 1) % 12].units,
  }
}

pub fn Weather.millicelsius(self, scene: Scene) -> Int {
  if scene.is_charging { @charger } else { @wrist + (@outdoor - @wrist) * scene.exposure / full }
}

// An activity's place in a day. It may begin before that day or end after it.
data Stretch { from: Int, to: Int, scene: Scene }

fn end_after(start: WrittenTime, end: WrittenTime) -> Int {
  end.ms_since_midnight() + if end.cut <= start.cut { day_ms } else { 0 }
}

fn booking_end(booking: Booking) -> Int {
  if booking.until is some(until) { end_after(booking.at, until) } else { day_ms }
}

fn stretch_of(activity: Activity, offset: Int, design: Design, user: Str) -> Stretch {
  Stretch {
    from: offset + activity.at.ms_since_midnight(),
    to: offset + end_after(activity.at, activity.until),
    scene: Scene {
      features: design.find_features(activity.uses, user),
      exposure: activity.exposure_percent.units,
      is_charging: activity.charging,
    },
  }
}

fn scene_at(at: Int, stretches: [Stretch]) -> Scene {
  var scene = Scene {}
  for stretch in stretches {
    if at < stretch.from or at >= stretch.to { continue }
    for feature in stretch.scene.features { scene.features.push_unique(feature) }
    scene.exposure = max(scene.exposure, stretch.scene.exposure)
    scene.is_charging = scene.is_charging or stretch.scene.is_charging
  }

  scene
}

fn scene_cues(stretches: [Stretch]) -> List<Cue> {
  claim every cue in result { cue.change is :enter(_) }

  var edges = Set.of([0])
  for stretch in stretches { edges.extend([stretch.from, stretch.to]) }
  edges.keys()
    .filter(at => 0 <= at < day_ms)
    .map(at => Cue { at, change: :enter(scene_at(at, stretches)) })
}

fn job_cues(booking: Booking, offset: Int, design: Design, user: Str) -> List<Cue> {
  claim if succeeds {
    every other: Job {
      every ms in 0..day_ms {
        times_due(result, other, ms)
          == if design.is_job(booking.job, other) and is_due(booking, ms - offset) { 1 } else { 0 }
      }
    }
  }

  job = design.find_job(booking.job, user)
  step = if booking.every_s is some(seconds) { seconds * 1000 } else { day_ms }
  end = offset + booking_end(booking)

  var cues = List<Cue>(), at = offset + booking.at.ms_since_midnight()
  spec first = at
  while at < min(end, day_ms) {
    invariant first <= at and (at - first) % step == 0
    invariant every other: Job {
      every ms in 0..day_ms {
        times_due(cues, other, ms)
          == if other == job and first <= ms < min(at, end) and (ms - first) % step == 0 {
            1
          } else {
            0
          }
      }
    }

    if at >= 0 { cues.push(Cue { at, change: :due(job) }) }
    at += step
  }

  cues
}

fn opening_of(booking: Booking, offset: Int, design: Design, user: Str) -> Opening? {
  to = offset + booking_end(booking)
  if booking.every_s is none or to <= 0 { return none }
  from = offset + booking.at.ms_since_midnight()
  Opening { job: design.find_job(booking.job, user), from, to }
}

// What's been gathered for one day, in no order yet.
type Draft { stretches: List<Stretch> = [], dues: List<Cue> = [], openings: List<Opening> = [] }

fn Draft.add(edit self, habits: Habits, offset: Int, design: Design, user: Str) {
  claim if succeeds {
    every job: Job {
      every at in 0..day_ms {
        times_due(@dues, job, at)
          == times_due(old @dues, job, at) + times_booked(habits.jobs, design, job, at - offset)
      }
    }
  }

  for activity in habits.activities { @stretches.push(stretch_of(activity, offset, design, user)) }
  for booking in habits.jobs {
    @dues.append(job_cues(booking, offset, design, user))
    if opening_of(booking, offset, design, user) is some(opening) { @openings.push(opening) }
  }
}

// A day's timetable includes whatever runs over from the day before.
fn Wearer.plan_day(self, name: Str, day_before: Str, design: Design, user: Str) -> Day {
  claim if succeeds {
    result.name == name and @is_timetable(result.cues, name, day_before, design)
  }

  timers = Habits { jobs: design.timers }
  var draft = Draft {}
  for (day, offset) in [(day_before, -day_ms), (name, 0)] {
    habits = @days.get(day)
      else fail Mistake { message: "{user}: there's no day {json.quote(day)}" }

    draft.add(timers, offset, design, "timers")
    draft.add(@every_day, offset, design, user)
    draft.add(habits, offset, design, user)
  }

  // The sort is stable, so a watch that goes on the charger is on for an alarm at that same moment.
  var cues = scene_cues(draft.stretches) + draft.dues
  cues.sort_by_int(cue => cue.at)
  Day { name, cues, openings: draft.openings }
}

// The sample days follow each other, and the first follows the last.
pub fn Wearer.plan(self, design: Design, user: Str) -> List<Day> {
  claim if succeeds {
    result.size == @sample_days.size and every i, name in @sample_days {
      yesterday = @sample_days[if i == 0 { result.size - 1 } else { i - 1 }]
      result[i].name == name and @is_timetable(result[i].cues, name, yesterday, design)
    }
  }

  var days = List<Day>()
  for index, name in @sample_days {
    day_before = @sample_days[(index - 1).floor_mod(@sample_days.size)]
    days.push(@plan_day(name, day_before, design, user))
  }

  days
}
