import time { TimeOfDay }
import ./samples { clock, hour, plain_design, wearer_with }

fn describe(cue: Cue) -> Text {
  what = match cue.change {
    :due(job) => "job {job.id}"
    :enter(scene) if scene.is_charging => "charger"
    :enter(scene) => "{scene.features} {scene.exposure / 1000}%"
  }

  "{TimeOfDay.from_ms_since_midnight(cue.at)} {what}"
}

fn timetables(days: [Habits], design: Design = plain_design()) -> List<List<Text>> {
  wearer_with(days).plan(design, "ann").map(day => day.cues.map(cue => describe(cue)))
}

test "overlapping activities share their features, and the greatest exposure counts" {
  run = Activity { at: clock("07:00"), until: clock("08:00"), uses: ["gps"], exposure_percent: 80 }
  call = Activity {
    at: clock("07:30"),
    until: clock("09:00"),
    uses: ["radio"],
    exposure_percent: 20,
  }

  expect timetables([Habits { activities: [call, run] }]) == [
    [
      "00:00:00 [] 0%",
      "07:00:00 [2] 80%",
      "07:30:00 [0, 2] 80%",
      "08:00:00 [0] 20%",
      "09:00:00 [] 0%",
    ],
  ]
}

test "the last sample day's night runs over into the first day" {
  night = Habits {
    activities: [Activity { at: clock("23:00"), until: clock("06:00"), charging: true }],
    jobs: [Booking { job: "buzz", at: clock("23:00"), every_s: 3600, until: clock("02:00") }],
  }

  expect timetables([Habits {}, night]) == [
    ["00:00:00 charger", "00:00:00 job 1", "01:00:00 job 1", "06:00:00 [] 0%"],
    ["00:00:00 [] 0%", "23:00:00 charger", "23:00:00 job 1"],
  ]
}

test "an activity that ends when it starts lasts a whole day" {
  docked = Activity { at: clock("12:00"), until: clock("12:00"), charging: true }
  expect timetables([Habits { activities: [docked] }]) == [["00:00:00 charger", "12:00:00 charger"]]
}

test "the firmware's timers run until midnight, beside the wearer's jobs" {
  timer = Booking { job: "sync", at: clock("00:00"), every_s: 43_200 }
  habits = Habits { jobs: [Booking { job: "wake", at: clock("06:30:00.250") }] }
  expect timetables([habits], Design { ..plain_design(), timers: [timer] })
    == [["00:00:00 [] 0%", "00:00:00 job 2", "06:30:00.250 job 0", "12:00:00 job 2"]]
}

test "a sample day has to be defined" {
  wearer = Wearer { ..wearer_with([Habits {}]), sample_days: ["holiday"] }
  expect wearer.plan(plain_design(), "ann") fails Mistake {
    message: `ann: there's no day "holiday"`,
  }
}

test "the temperature follows the month, the exposure and the charger" {
  wearer = wearer_with([Habits {}])
  expect wearer.weather(each(1, 13)).millicelsius(Scene { exposure: 50_000 }) == 15_000
  expect wearer.weather(7).millicelsius(Scene { exposure: full }) == 20_000
  expect wearer.weather(1).millicelsius(Scene { exposure: full, is_charging: true }) == 25_000
}

test "only a repeating booking is open, until its end or midnight, and into the next day" {
  habits = Habits {
    jobs: [
      Booking { job: "wake", at: clock("06:00") },
      Booking { job: "buzz", at: clock("23:00"), every_s: 86_400, until: clock("02:00") },
      Booking { job: "sync", at: clock("08:00"), every_s: 3600 },
    ],
  }

  days = wearer_with([Habits {}, habits]).plan(plain_design(), "ann")
  expect days.map(day => day.openings.map(open => (open.job.id, open.from, open.to)))
    == [[(1, -hour, 2 * hour)], [(1, 23 * hour, 26 * hour), (2, 8 * hour, 24 * hour)]]
}
