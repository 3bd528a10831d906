// The watch's hardware and firmware: what each feature draws, and which features each job uses.
import json { Json }
import ./cell { Milliamps, Percent, Volts }
import ./jobs { Job, Kind }
import ./written_time { WrittenTime }

// A mistake in a study that no single field shows, such as a name that isn't defined.
pub data Mistake { message: Text }

pub type PulseMs = Int where 1 <= it <= 600_000
pub type Seconds = Int where 1 <= it <= 604_800
pub type Interval = Int where 1 <= it <= 86_400  // in seconds. A booking starts afresh each day.
pub type Minutes = Int where 1 <= it <= 1440

pub data JobType { kind: Kind, uses: List<Text>, ms: PulseMs, expires_after_s: Seconds? = none }
  where (kind is :background) == (expires_after_s is not none),
    "must give expires_after_s if its kind is background, and not otherwise"

// When a job is due: at one time, or at intervals from then until just before `until` or midnight.
pub data Booking {
  job: Text,
  at: WrittenTime,
  every_s: Interval? = none,
  until: WrittenTime? = none,
}
  where until is none or every_s is not none, "can't give until without every_s",
    not (until is some(end) and at.is_just_before(end)),
    "can't end later in the same millisecond that it begins"

// A study's "watch" is read straight into a Design.
pub data Design {
  cutoff_volts: Volts,
  empty_percent: Percent,
  idle_ma: Milliamps,
  charger_ma: Milliamps,
  thermal_minutes: Minutes,
  features_ma: Map<Text, Milliamps>,
  jobs: Map<Text, JobType>,
  timers: List<Booking> = [],
}

pub Design is Json

// A feature's place in the design's features_ma.
pub type Feature = Size

// A Design whose names have been checked and turned into numbers, for the simulation's inner loop.
pub type Device {
  pub readonly design: Design,
  microamps_by_feature: List<Size>,
  features_by_job: List<List<Feature>>,
}
  // The numbers say just what the design's names do.
  claim @microamps_by_feature.size == @design.features_ma.size
  claim every feature, entry in @design.features_ma.entry_list() {
    @microamps_by_feature.get(feature) is some(microamps) and microamps == entry.value.units
  }

  claim @features_by_job.size == @design.jobs.size
  claim every id, features in @features_by_job {
    every feature in 0..@design.features_ma.size {
      features.has(feature) == @design.job_uses(id, feature)
    }
  }

spec fn Design.is_named(self, feature: Int, names: [Text]) -> Bool {
  @features_ma.entry_list().get(feature) is some(entry) and names.has(entry.key)
}

spec fn Design.job_uses(self, id: Int, feature: Int) -> Bool {
  @jobs.entry_list().get(id) is some(job) and @is_named(feature, job.value.uses)
}

// The idle current, plus that of each feature that's steadily on or that a running job names.
pub spec fn Design.demand(self, steady: [Feature], running: [jobs.Running]) -> Int {
  @idle_ma.units
    + range_list(0, @features_ma.size).sum(feature => @demand_of(feature, steady, running))
}

spec fn Design.demand_of(self, feature: Int, steady: [Feature], running: [jobs.Running]) -> Int {
  entry = @features_ma.entry_list().get(feature) else return 0
  is_on = steady.has(feature) or running.any(each => @job_uses(each.job.id, feature))
  if is_on { entry.value.units } else { 0 }
}

pub fn Device.new(design: Design) -> Device {
  claim if succeeds { identical(result.design, design) }

  microamps_by_feature: List<Size> = design.features_ma.map((_, current) => current.units)
  if Milliamps.of(design.idle_ma + design.features_ma.values().sum()) is none {
    fail Mistake { message: "watch: idle_ma and features_ma add up to more than 10000" }
  }

  features_by_job = design.jobs.map((name, job) => design.find_features(job.uses, "job {name}"))
  Device { design, microamps_by_feature, features_by_job }
}

// `user` says who gave the names, for the message if one is unknown.
pub fn Design.find_features(self, names: [Text], user: Str) -> List<Feature> {
  claim if succeeds {
    every feature in 0..@features_ma.size { result.has(feature) == @is_named(feature, names) }
  }

  names.map(name => {
    @features_ma.position(name)
      else fail Mistake { message: "{user}: there's no feature {json.quote(name)}" }
  })
}

pub spec fn Design.is_job(self, name: Str, job: Job) -> Bool {
  given = @jobs.get(name) else return false
  @jobs.entry_list().find_where(entry => entry.key == name) == job.id
    and job.kind == given.kind
    and job.ms == given.ms
    and job.patience_ms == (given.expires_after_s else 0) * 1000
}

pub fn Design.find_job(self, name: Str, user: Str) -> Job {
  claim succeeds == @jobs.has(name)
  claim if succeeds { @is_job(name, result) }

  id = @jobs.position(name)
    else fail Mistake { message: "{user}: there's no job {json.quote(name)}" }

  job = @jobs.value_at(id)
  Job { id, kind: job.kind, ms: job.ms, patience_ms: (job.expires_after_s else 0) * 1000 }
}

fn Device.is_in_use(self, feature: Feature, steady: [Feature], running: [jobs.Running]) -> Bool {
  steady.has(feature) or running.any(entry => @features_by_job[entry.job.id].has(feature))
}

// The current while an activity keeps `steady` on and these jobs run. There's one radio and one
// motor, so a feature draws its current once, however many things are using it.
pub fn Device.microamps(self, steady: [Feature], running: [jobs.Running]) -> Size {
  claim result == @design.demand(steady, running)

  var total: Size = @design.idle_ma.units
  for feature, microamps in @microamps_by_feature {
    if @is_in_use(feature, steady, running) { total += microamps }
  }

  total
}

pub fn Device.names_in_use(self, steady: [Feature], running: [jobs.Running]) -> List<Text> {
  var names = List<Text>()
  for feature, name in @design.features_ma.keys() {
    if @is_in_use(feature, steady, running) { names.push(name) }
  }

  names
}

// The features that draw the most at once, if any of the `possible` jobs could be running.
// Background jobs run one at a time, so only the one that adds the most counts.
pub fn Device.worst_case(self, steady: [Feature], possible: [Job]) -> List<Feature> {
  // Whichever of them really are running, they draw no more.
  claim every running: List<jobs.Running> {
    if jobs.takes_turns(running) and running.all(entry => possible.has(entry.job)) {
      @design.demand(steady, running) <= @design.demand(result, [])
    }
  }

  var features = copy steady
  for done, job in possible {
    invariant every feature in steady { features.has(feature) }
    invariant every i in 0..done {
      possible[i].kind is :background
        or every feature in @features_of(possible[i]) { features.has(feature) }
    }

    if job.kind is not :background { features.extend(@features_by_job[job.id]) }
  }

  spec certain = features
  background = possible.filter(job => job.kind is :background)
  if background.min_by(job => (-@microamps_added(job, features), job.id)) is some(heaviest) {
    features.extend(@features_by_job[heaviest.id])
  }

  prove every running: List<jobs.Running> {
    if jobs.takes_turns(running) and running.all(entry => possible.has(entry.job)) {
      @design.demand(steady, running) <= @design.demand(features, [])
    }
  } by {
    if running.find_where(entry => entry.job.kind is :background) is some(place) {
      more_features_draw_more(@design, steady, running, certain + @features_of(running[place].job))
    } else {
      more_features_draw_more(@design, steady, running, features)
    }
  }

  features
}

spec fn Device.features_of(self, job: Job) -> [Feature] { @features_by_job.get(job.id) else [] }

fn Device.microamps_added(self, job: Job, in_use: [Feature]) -> Int {
  claim result == @design.demand(in_use + @features_of(job), []) - @design.demand(in_use, [])

  var total = 0
  for feature, microamps in @microamps_by_feature {
    if @features_by_job[job.id].has(feature) and not in_use.has(feature) { total += microamps }
  }

  total
}

proof fn more_features_draw_more(
  design: Design,
  steady: [Feature],
  running: [jobs.Running],
  more: [Feature],
) {
  require every feature in 0..design.features_ma.size {
    design.demand_of(feature, steady, running) <= design.demand_of(feature, more, [])
  }

  claim design.demand(steady, running) <= design.demand(more, [])
}
