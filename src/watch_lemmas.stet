// Lemmas for the proof of a day's runtime. They tie a place in the timetable to a time of day.
part of watch

// When the watch first goes on the charger, if the first `done` cues are left out.
spec fn first_charge(day: Day, done: Int) -> Int {
  decreases day.cues.size - done

  cue = day.cues.get(done) else return day_ms
  if cue.is_charger() { cue.at } else { first_charge(day, done + 1) }
}

proof fn next_charge_between_cues(day: Day, done: Size) {
  require done <= day.cues.size

  spec from = if done == 0 { -1 } else { day.cues[done - 1].at }
  spec to = if done == day.cues.size { day_ms } else { day.cues[done].at }
  claim every ms in from..to { day.next_charge(ms) == first_charge(day, done) }

  prove every ms in from..to { day.next_charge(ms) == first_charge(day, done) } by {
    no_charge_was_skipped(day, done, ms)
  }
}

proof fn no_charge_was_skipped(day: Day, done: Size, ms: Int) {
  require done <= day.cues.size
  require every i in 0..done { day.cues[i].at <= ms or not day.cues[i].is_charger() }
  require done == day.cues.size or ms < day.cues[done].at
  decreases day.cues.size - done

  claim day.next_charge(ms) == first_charge(day, done)

  if done < day.cues.size and not day.cues[done].is_charger() {
    no_charge_was_skipped(day, done + 1, ms)
  }
}
