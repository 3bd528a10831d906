const reading = Reading { percent: 30, celsius: 5, lowest_millivolts: 3200 }

fn postpones_when_idle(rule: Rule) -> Bool { rule.postpones(reading, false, false) }

test postpones_when_idle {
  Rule {}                                      => false
  Rule { while_busy: true }                    => false
  Rule { below_percent: 30 }                   => false
  Rule { below_percent: 31 }                   => true
  Rule { below_celsius: 5 }                    => false
  Rule { below_celsius: 6 }                    => true
  Rule { after_dip_below_volts: 3.2 }          => false
  Rule { after_dip_below_volts: 3.201 }        => true
  Rule { below_percent: 10, below_celsius: 6 } => true
}

test "only a rule that says so waits for other jobs" {
  expect Rule { while_busy: true }.postpones(reading, true, false)
  expect not Rule { below_percent: 10 }.postpones(reading, true, false)
}

test "there's no dip straight after a charge" {
  fresh = Reading { ..reading, lowest_millivolts: none }
  expect not Rule { after_dip_below_volts: 100 }.postpones(fresh, false, false)
}

test "a reading can call for a hold, but never on the charger, and while_busy can't" {
  cold = Rule { below_celsius: 6 }
  expect cold.calls_for_hold(reading, is_charging: false)
  expect not cold.calls_for_hold(reading, is_charging: true)
  expect not Rule { while_busy: true }.calls_for_hold(reading, is_charging: false)
}
