// The notes that a trial gets. Every report takes them from here, and only chooses where they go.
import ./life { Life }

// Reports give the kinds in this order. A warning says that the figures could mislead, so even the
// daily report gives it.
pub table Kind  | is_warning: Bool {
  stopped_early | true
  added_days    | false
  unrepeated    | true
}

// `text` is the end of a sentence, which the report begins.
pub data Note { kind: Kind, text: Text }

pub fn about(life: Life) -> List<Note> {
  Kind.all.filter_map(kind => Note { kind, text: try text_of(kind, life) })
}

// Returns none if the trial gets no note of this kind.
fn text_of(kind: Kind, life: Life) -> Text? {
  match kind {
    :stopped_early => {
      if not life.has_stopped_early { return none }
      "the aging curves run out after month {life.months.size}, so the trial stops there."
    }
    :added_days => {
      some(:added(days)) = life.undercharging else return none
      "the routine charges less than it uses, which adds {days.with_noun("day")}."
    }
    :unrepeated => {
      some(:unrepeated(listed)) = life.undercharging else return none
      "the routine charges less than it uses, but {listed} days can't go round again, "
        + "so a shutdown may come months sooner."
    }
  }
}
