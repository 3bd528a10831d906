// Rules for postponing background work and skipping foreground jobs. Each of a study's "rules" is
// read straight into a Rule.
import json { Json }
import ./cell { Celsius, Percent, Volts }
import ./curve { Milli }
import ./jobs { Kind }
import ./sensors { Reading }

// Work is postponed while any condition that's given holds.
pub data Rule {
  while_busy: Bool = false,
  below_percent: Percent? = none,
  below_celsius: Celsius? = none,
  after_dip_below_volts: Volts? = none,
  skips: List<Text> = [],  // names of features
}

pub Rule is Json

spec fn is_under(thousandths: Int, limit: Milli?) -> Bool {
  limit is some(given) and thousandths < given.units
}

// Says whether the gauge, the thermometer or a dip holds work back. A hold lasts for as long as the
// answer is yes. Being busy is no hold, since a pulse can land on work that has begun.
//
// The arguments here and below are all that a rule gets to see. Keep the Battery out of them.
pub fn Rule.calls_for_hold(self, reading: Reading, is_charging: Bool) -> Bool {
  claim result
    == (not is_charging
      and (is_under(reading.percent * 1000, @below_percent)
        or is_under(reading.celsius * 1000, @below_celsius)
        or (reading.lowest_millivolts is some(dip) and is_under(dip, @after_dip_below_volts))))

  if is_charging { return false }
  is_low = @below_percent is some(limit) and reading.percent * 1000 < limit.units
  is_cold = @below_celsius is some(limit) and reading.celsius * 1000 < limit.units
  has_dipped = @after_dip_below_volts is some(limit)
    and reading.lowest_millivolts is some(lowest)
    and lowest < limit.units

  is_low or is_cold or has_dipped
}

// Says whether background work has to wait.
pub fn Rule.postpones(self, reading: Reading, is_busy: Bool, is_charging: Bool) -> Bool {
  // Work is never held back from the charger's power, or by a rule with no conditions.
  claim if is_charging or self == (Rule { skips: @skips }) { not result }

  // Off the charger, any one condition is enough, and there's no other reason to postpone.
  claim is_charging
    or result
      == ((@while_busy and is_busy)
        or is_under(reading.percent * 1000, @below_percent)
        or is_under(reading.celsius * 1000, @below_celsius)
        or (reading.lowest_millivolts is some(dip) and is_under(dip, @after_dip_below_volts)))

  (@while_busy and is_busy and not is_charging) or @calls_for_hold(reading, is_charging)
}

// Says whether a job that's due now is dropped.
pub fn Rule.would_skip(
  self,
  kind: Kind,
  uses: [Text],
  reading: Reading,
  is_charging: Bool,
) -> Bool {
  // An alarm always rings, background work waits, and the charger's power is never spared.
  claim if kind is :alarm | :background or is_charging { not result }

  // Nor is a job lost that uses nothing on the list.
  spec is_listed = any feature in @skips { uses.has(feature) }
  claim if @skips.is_empty() or not is_listed { not result }

  // For any other, the gauge, the thermometer or a dip is enough, and there's no other reason.
  claim if kind is :foreground and is_listed and not is_charging {
    result
      == (is_under(reading.percent * 1000, @below_percent)
        or is_under(reading.celsius * 1000, @below_celsius)
        or (reading.lowest_millivolts is some(dip) and is_under(dip, @after_dip_below_volts)))
  }

  kind is :foreground
    and @calls_for_hold(reading, is_charging)
    and uses.any(feature => @skips.has(feature))
}

// No rule lets work through because the watch looks emptier or colder, or its voltage fell further.
pub proof fn worse_readings_free_no_work(
  rule: Rule,
  better: Reading,
  worse: Reading,
  is_busy: Bool,
) {
  require 0 <= worse.percent <= better.percent <= 100,
    -100 <= worse.celsius <= better.celsius <= 200
  require if better.lowest_millivolts is some(dip) {
    worse.lowest_millivolts is some(deeper) and deeper <= dip
  }

  claim if rule.postpones(better, is_busy, false) { rule.postpones(worse, is_busy, false) }
}
