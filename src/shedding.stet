// Rules for postponing background work. Each of a study's "rules" is read straight into a Rule.
import json { Json }
import ./cell { Celsius, Percent, Volts }
import ./sensors { Reading }

// Work is postponed while any condition that's given holds.
pub data Rule {
  while_busy: Bool = false,
  below_percent: Percent? = none,
  below_celsius: Celsius? = none,
  after_dip_below_volts: Volts? = none,
}

pub Rule is Json

// These arguments are all that a rule gets to see. Keep the Battery out of them.
pub fn Rule.postpones(self, reading: Reading, is_busy: Bool, is_charging: Bool) -> Bool {
  // Work is never held back from the charger's power, or by a rule with no conditions.
  claim if is_charging or self == (Rule {}) { not result }

  if is_charging { return false }
  is_low = @below_percent is some(limit) and reading.percent * 1000 < limit.units
  is_cold = @below_celsius is some(limit) and reading.celsius * 1000 < limit.units
  has_dipped = @after_dip_below_volts is some(limit)
    and reading.lowest_millivolts is some(lowest)
    and lowest < limit.units

  (@while_busy and is_busy) or is_low or is_cold or has_dipped
}
