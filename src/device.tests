import ./samples { plain_design }

fn running(names: [Str]) -> List<jobs.Running> {
  names.map(name => jobs.Running { job: plain_design().find_job(name, "test"), ends: 1 })
}

test "different features add up" {
  device = Device(plain_design())
  gps = plain_design().find_features(["gps"], "test")
  expect device.microamps([], []) == 1000
  expect device.microamps(gps, running(["wake", "sync"])) == 221_000
  expect device.names_in_use(gps, running(["sync"])) == ["radio", "gps"]
}

test "a feature that two things use draws once" {
  radio = plain_design().find_features(["radio"], "test")
  expect Device(plain_design()).microamps(radio, running(["wake", "buzz", "sync"])) == 201_000
}

test "an unknown name is a mistake" {
  var design = plain_design()
  expect design.find_job("nap", "timers") fails Mistake { message: `timers: there's no job "nap"` }
  design.jobs["beep"] = JobType { kind: :alarm, uses: ["speaker"], ms: 1 }
  expect Device(design) fails Mistake { message: `job beep: there's no feature "speaker"` }
}

test "the most that a watch can draw is 10 A" {
  expect Device(Design { ..plain_design(), idle_ma: 9780 }) succeeds
  expect Device(Design { ..plain_design(), idle_ma: 9780.001 }) fails Mistake { .. }
  heavy: Map<Text, Milliamps> = Map.of_pairs([("radio", 10_000), ("motor", 10_000)])
  expect Device(Design { ..plain_design(), features_ma: heavy }) fails Mistake { .. }
}
