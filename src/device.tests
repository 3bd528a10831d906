import ./samples { plain_design }

fn running(names: [Str]) -> List<jobs.Running> {
  names.map(name => jobs.Running { job: plain_design().find_job(name, "test"), ends: 1 })
}

test "different features add up" {
  device = Device(plain_design())
  gps = plain_design().find_features(["gps"], "test")
  expect device.microamps([], []) == 1000
  expect device.microamps(gps, running(["wake", "sync"])) == 221_000
  expect device.names_in_use(gps, running(["sync"])) == ["radio", "gps"]
}

test "a feature that two things use draws once" {
  radio = plain_design().find_features(["radio"], "test")
  expect Device(plain_design()).microamps(radio, running(["wake", "buzz", "sync"])) == 201_000
}

test "an unknown name is a mistake" {
  var design = plain_design()
  expect design.find_job("nap", "timers") fails Mistake { message: `timers: there's no job "nap"` }
  design.jobs["beep"] = JobType { kind: :alarm, uses: ["speaker"], ms: 1 }
  expect Device(design) fails Mistake { message: `job beep: there's no feature "speaker"` }
}

test "the most that a watch can draw is 10 A" {
  expect Device(Design { ..plain_design(), idle_ma: 9780 }) succeeds
  expect Device(Design { ..plain_design(), idle_ma: 9780.001 }) fails Mistake { .. }
  heavy: Map<Text, Milliamps> = Map.of_pairs([("radio", 10_000), ("motor", 10_000)])
  expect Device(Design { ..plain_design(), features_ma: heavy }) fails Mistake { .. }
}

// On its own, "preview" is the heaviest background job. "sync" and "upload" are equals.
fn worst_case_of(steady: [Text], names: [Str]) -> Text {
  var design = plain_design()
  design.features_ma["wifi"] = 100
  sync = design.jobs["sync"]
  design.jobs["upload"] = JobType { ..sync, uses: ["wifi", "wifi"] }
  design.jobs["preview"] = JobType { ..sync, uses: ["motor", "gps"] }
  design.jobs["map"] = JobType { kind: :foreground, uses: ["gps"], ms: 1 }
  device = Device(design)
  possible = names.map(name => design.find_job(name, "test"))
  features = device.worst_case(design.find_features(steady, "test"), possible)
  device.names_in_use(features, []).join(" + ")
}

test worst_case_of {
  [], []                          => ""
  ["wifi"], ["wake", "map"]       => "motor + gps + wifi"
  [], ["sync", "preview"]         => "motor + gps"
  [], ["sync", "preview", "buzz"] => "radio + motor"
  [], ["upload", "sync"]          => "radio"
  ["radio"], ["upload", "sync"]   => "radio + wifi"
}
