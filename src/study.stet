// A study file, and the trials that it asks for: each wearer, at each ceiling, under each rule.
import cores
import json { Json }
import ./aging { Aging }
import ./cell { Cell, Percent }
import ./curve { Milli, covers }
import ./device { Design, Device, Mistake }
import ./life { Life, Months }
import ./routine { Day, Scene, Wearer }
import ./shedding { Rule }
import ./watch { Hardware, Policy }

pub type Ceilings = List<Percent>
  where it.size > 0, "can't be empty",
    it.all(ceiling => it.count(other => other == ceiling) == 1), "can't repeat a ceiling"

pub type Rules = Map<Text, Rule> where it.size > 0, "can't be empty"
pub type Wearers = Map<Text, Wearer> where it.size > 0, "can't be empty"

pub data Study {
  months: Months,
  ceilings_percent: Ceilings,
  rules: Rules,
  cell: Cell,
  aging: Aging,
  watch: Design,
  wearers: Wearers,
}

Study is Json

// An unknown field is refused, since a misspelled condition would otherwise be a rule that does
// nothing. So is an unknown feature in any rule's `skips`.
pub fn parse(source: [u8]) -> Study {
  study = json.decode_strict<Study>(source) catch e {
    place = if e.path.is_empty() { "the study" } else { e.path }
    fail Mistake { message: "{place}: {e.reason}" }
  }

  for name, rule in study.rules { _ = study.watch.find_features(rule.skips, "rule {name}") }
  study
}

// Keeps just the wearer, ceiling and rule that are given. The ceiling needn't be one of the
// study's.
pub fn Study.narrowed(self, wearer: Text?, ceiling: Percent?, rule: Text?) -> Study {
  Study {
    ..self,
    wearers: only(@wearers, wearer, "wearer"),
    rules: only(@rules, rule, "rule"),
    ceilings_percent: if ceiling is some(percent) { [percent] } else { @ceilings_percent },
  }
}

fn only<T: Copy + Owned>(all: Map<Text, T>, wanted: Text?, noun: Str) -> Map<Text, T> {
  name = wanted else return all
  value = all.get(name) else fail Mistake {
    message: "there's no {noun} {json.quote(name)}. The study has {all.keys().join(", ")}",
  }

  Map.of_pairs([(name, value)])
}

pub data Trial { rule_name: Text, ceiling: Percent, life: Life }
pub data Findings { wearer_name: Text, trials: List<Trial> }

// All that a report is given. It says how the study was run, so the two can't disagree.
pub data Results {
  months: Months,  // as asked for
  new_microamp_hours: Int,
  with_margins: Bool,
  wearers: List<Findings>,
}

// The whole study is checked before any of it runs.
pub fn Study.run(self, with_margins: Bool = false) -> Results {
  device = Frozen.of(Device(@watch))
  hardware = Hardware { cell: Frozen.of(@cell), aging: Frozen.of(@aging), device }
  plans = @wearers.map((name, wearer) => (copy name, wearer, @plan(wearer, "wearer {name}")))
  wearers = plans.map(((wearer_name, wearer, days)) => {
    Findings { wearer_name, trials: @trials(hardware, wearer, days, with_margins) }
  })

  Results { months: @months, new_microamp_hours: @cell.capacity_mah.units, with_margins, wearers }
}

fn Study.trials(
  self,
  hardware: Hardware,
  wearer: Wearer,
  days: [Day],
  with_margins: Bool,
) -> List<Trial> {
  choices = @ceilings_percent.flat_map(ceiling => {
    @rules.map((name, rule) => (copy name, Policy { ceiling, rule }))
  })

  cores.map(choices, ((rule_name, policy)) => Trial {
    rule_name,
    ceiling: policy.ceiling,
    life: life.live(hardware, policy, wearer, days, @months, with_margins),
  })
}

// The cell's temperature always lies between those of the scenes that it has been in, and it starts
// on the wrist. So if the curves cover those, they cover all that the cell can reach.
fn Study.plan(self, wearer: Wearer, user: Str) -> List<Day> {
  days = wearer.plan(@watch, user)
  @check_temperature(wearer.weather(1).millicelsius(Scene {}), user)
  for day in days {
    for cue in day.cues {
      :enter(scene) = cue.change else continue
      for month in 1..=12 {
        @check_temperature(wearer.weather(month).millicelsius(scene), user)
      }
    }
  }

  days
}

fn Study.check_temperature(self, millicelsius: Int, user: Str) {
  if covers(@cell.resistance_by_celsius, millicelsius)
      and covers(@aging.pace_by_celsius, millicelsius) {
    return
  }

  celsius = Milli.units(millicelsius).text().without_trailing_zeros()
  fail Mistake {
    message: "{user}: resistance_by_celsius and pace_by_celsius must both reach {celsius} °C",
  }
}
