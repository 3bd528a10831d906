// The watch's short jobs, from the moment that each is due until it's counted. Times are in
// milliseconds since the watch was first switched on.

pub type Kind =
  | alarm       // starts when it's due, or is missed
  | foreground  // starts when it's due, or expires, as it does if a rule skips it
  | background  // waits for its turn, and may be postponed until it expires

pub data Job {
  id: Size,  // its place in the device's list of jobs
  kind: Kind,
  ms: Int,
  patience_ms: Size,  // how long a background job may wait
} where ms > 0

pub data Waiting { job: Job, expires: Int }
pub data Running { job: Job, ends: Int }

// Alarms are counted apart from the other jobs.
pub data Counts {
  due: Int = 0,
  run: Int = 0,
  expired: Int = 0,
  alarms_due: Int = 0,
  alarms_rung: Int = 0,
  alarms_missed: Int = 0,
}

pub fn Counts.since(self, earlier: Counts) -> Counts {
  Counts {
    due: @due - earlier.due,
    run: @run - earlier.run,
    expired: @expired - earlier.expired,
    alarms_due: @alarms_due - earlier.alarms_due,
    alarms_rung: @alarms_rung - earlier.alarms_rung,
    alarms_missed: @alarms_missed - earlier.alarms_missed,
  }
}

pub type Jobs {
  pub readonly queue: Deque<Waiting> = Deque(),
  pub readonly running: List<Running> = [],
  pub readonly counts: Counts = Counts {},
}
  // Only background work is ever kept waiting.
  claim every entry in @queue { entry.job.kind is :background }

  claim takes_turns(@running)

  // Each job is counted once.
  claim @counts.due
    == @counts.run + @counts.expired + @queue.size + @running.count(entry => not is_alarm(entry))

  claim @counts.alarms_due
    == @counts.alarms_rung + @counts.alarms_missed + @running.count(entry => is_alarm(entry))

// Says that no two different background jobs are running.
pub spec fn takes_turns(running: [Running]) -> Bool {
  every one in running {
    every other in running {
      if one.job.kind is :background and other.job.kind is :background { one.job == other.job }
    }
  }
}

fn is_alarm(entry: Running) -> Bool { entry.job.kind is :alarm }

pub fn Jobs.new() -> Jobs { Jobs {} }

// A job is reported as waiting until it has run to its end.
pub fn Jobs.waiting(self) -> Int {
  claim @counts.due == @counts.run + result + @counts.expired

  @queue.size + @running.count(entry => not is_alarm(entry))
}

pub fn Jobs.ringing(self) -> Int { @running.count(entry => is_alarm(entry)) }

// Takes a job that has just come due.
pub fn Jobs.admit(edit self, job: Job, now: Int, is_on: Bool) {
  claim @counts.alarms_due == old @counts.alarms_due + if job.kind is :alarm { 1 } else { 0 }
  claim @counts.due == old @counts.due + if job.kind is :alarm { 0 } else { 1 }
  claim if job.kind is :alarm and is_on {
    @running.last() is some(entry) and entry.job == job and entry.ends == now + job.ms
  }

  // Background work joins the back of the queue, so it can't get past a rule.
  claim if job.kind is :background {
    @queue.items() == (old @queue).items() + [Waiting { job, expires: now + job.patience_ms }]
  } else {
    @queue == old @queue
  }

  spec starts = is_on and job.kind is not :background
  claim @running == old @running + if starts { [Running { job, ends: now + job.ms }] } else { [] }
  claim @counts.run == old @counts.run and @counts.alarms_rung == old @counts.alarms_rung

  if job.kind is :alarm { @counts.alarms_due += 1 } else { @counts.due += 1 }
  match job.kind {
    :background => @queue.push_back(Waiting { job, expires: now + job.patience_ms })
    :alarm | :foreground if is_on => @running.push(Running { job, ends: now + job.ms })
    :alarm => @counts.alarms_missed += 1
    :foreground => @counts.expired += 1
  }
}

// Takes a foreground job that has just come due, and that a rule does without.
pub fn Jobs.skip(edit self) {
  @counts.due += 1
  @counts.expired += 1
}

// The oldest waiting job that hasn't expired. Background jobs run one at a time, so a backlog
// doesn't become a peak of its own.
pub spec fn Jobs.next_in_turn(self, now: Int) -> Job? {
  if @running.any(entry => entry.job.kind is :background) { return none }
  place = try @queue.items().find_where(entry => now < entry.expires)
  @queue.items()[place].job
}

// Says that `after` is `before`, and then the job, if there is one, started at `now`.
pub spec fn has_started(job: Job?, now: Int, before: [Running], after: [Running]) -> Bool {
  started = job else return after == before
  after.last() is some(entry)
    and entry.job == started
    and entry.ends == now + started.ms
    and after == before + [entry]
}

pub fn Jobs.start_background(edit self, now: Int) {
  claim has_started((old self).next_in_turn(now), now, old @running, @running)
  claim @counts == Counts { ..old @counts, expired: @counts.expired }

  // The queue keeps its order, and no job that could still run is thrown away.
  spec queued = (old @queue).items()
  claim @queue.size <= queued.size and @queue.items() == queued[queued.size - @queue.size..]
  claim @counts.expired - old @counts.expired
    == queued[..queued.size - @queue.size].count(entry => entry.expires <= now)

  if @running.any(entry => entry.job.kind is :background) { return }
  while @queue.pop_front() is some(entry) {
    if now < entry.expires {
      @running.push(Running { job: entry.job, ends: now + entry.job.ms })
      return
    }

    @counts.expired += 1
  }
}

pub fn Jobs.expire(edit self, now: Int) {
  claim every entry in @queue { now < entry.expires }
  claim @counts.expired == old @counts.expired + (old @queue).count(entry => entry.expires <= now)

  before = @queue.size
  @queue.retain(entry => now < entry.expires)
  @counts.expired += before - @queue.size
}

// Counts the jobs that have run to their end.
pub fn Jobs.finish(edit self, now: Int) {
  claim @running == (old @running).filter(entry => now < entry.ends)
  claim @counts.expired == old @counts.expired
    and @counts.alarms_missed == old @counts.alarms_missed

  spec ended = (old @running).filter(entry => entry.ends <= now)
  claim @counts.run == old @counts.run + ended.count(entry => entry.job.kind is not :alarm)
  claim @counts.alarms_rung
    == old @counts.alarms_rung + ended.count(entry => entry.job.kind is :alarm)

  @counts.alarms_rung += @running.count(entry => entry.ends <= now and is_alarm(entry))
  @counts.run += @running.count(entry => entry.ends <= now and not is_alarm(entry))
  @running.retain(entry => now < entry.ends)
}

// Loses the jobs that a shutdown cuts short. Those in the queue go on waiting.
pub fn Jobs.abort(edit self) {
  claim @running.is_empty() and @queue == old @queue
  claim @counts.run == old @counts.run and @counts.alarms_rung == old @counts.alarms_rung

  @counts.alarms_missed += @running.count(entry => is_alarm(entry))
  @counts.expired += @running.count(entry => not is_alarm(entry))
  @running.clear()
}

pub fn Jobs.is_busy(self) -> Bool { not @running.is_empty() }

// The earliest of `limit` and the ends of the running jobs.
pub fn Jobs.next_end(self, limit: Int) -> Int {
  claim result <= limit and every entry in @running { result <= entry.ends }

  var earliest = limit
  for entry in @running { earliest = min(earliest, entry.ends) }
  earliest
}
