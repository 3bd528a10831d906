const alarm = Job { id: 0, kind: :alarm, ms: 100, patience_ms: 0 }
const buzz = Job { id: 1, kind: :foreground, ms: 50, patience_ms: 0 }
const sync = Job { id: 2, kind: :background, ms: 200, patience_ms: 1000 }
const upload = Job { id: 3, kind: :background, ms: 300, patience_ms: 5000 }

fn with_due(due: [Job], is_on: Bool) -> Jobs {
  var jobs = Jobs.new()
  for job in due { jobs.admit(job, 0, is_on) }
  jobs
}

fn Jobs.running_ids(self) -> List<Int> { @running.map(entry => Int(entry.job.id)) }

test "alarms and foreground jobs start at once, and count when they end" {
  var jobs = with_due([sync, alarm, buzz], true)
  expect jobs.running_ids() == [0, 1]
  expect jobs.next_end(1000) == 50
  jobs.finish(99)
  expect jobs.counts == Counts { due: 2, run: 1, alarms_due: 1 }
  jobs.finish(100)
  expect jobs.counts == Counts { due: 2, run: 1, alarms_due: 1, alarms_rung: 1 }
  expect jobs.waiting() == 1
}

test "background jobs run one at a time, oldest first" {
  var jobs = with_due([upload, sync], true)
  jobs.start_background(0)
  jobs.start_background(299)
  expect jobs.running_ids() == [3]
  jobs.finish(300)
  jobs.start_background(300)
  expect jobs.running_ids() == [2]
}

test "a job expires when its patience runs out, and then never starts" {
  var jobs = with_due([sync, upload, sync], true)
  jobs.expire(999)
  expect jobs.counts.expired == 0
  jobs.start_background(1000)
  expect jobs.running_ids() == [3]
  jobs.expire(1000)
  expect jobs.counts == Counts { due: 3, expired: 2 }
  expect jobs.waiting() == 1
}

test "while the watch is off, only background jobs wait for it" {
  jobs = with_due([alarm, buzz, sync], false)
  expect jobs.counts == Counts { due: 2, expired: 1, alarms_due: 1, alarms_missed: 1 }
  expect jobs.waiting() == 1
}

test "a shutdown loses what's running, and keeps the queue" {
  var jobs = with_due([alarm, buzz, sync, upload], true)
  jobs.start_background(0)
  jobs.abort()
  expect jobs.counts == Counts { due: 3, expired: 2, alarms_due: 1, alarms_missed: 1 }
  expect jobs.waiting() == 1
}
