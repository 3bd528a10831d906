import ./samples { plain_cell }

fn at_rest(millivolts: Int) -> Sensors { Sensors.new(Frozen.of(plain_cell()), millivolts, 20_000) }

fn gauge_at_rest(millivolts: Int) -> Int { at_rest(millivolts).reading.percent }

test gauge_at_rest {
  2900 => 0
  3009 => 0
  3010 => 1
  3305 => 30
  4000 => 100
  4100 => 100
}

test "the gauge allows for a new cell's sag, and is fooled by an old one's" {
  var sensors = at_rest(3500)
  sensors.sample(3350, 50_000, 0)
  expect sensors.reading.percent == 50
  sensors.sample(3200, 50_000, 0)
  expect sensors.reading.percent == 35
}

test "the gauge holds still on a new cell that's cold and under a steady load" {
  // At 25%, the cell rests at 3.25 V. At 0 °C it has 5.25 ohms, so 60 mA takes it to 2.935 V.
  steep = Cell { ..plain_cell(), resistance_by_charge: [(0, 4), (10, 4), (30, 1), (100, 1)] }
  var sensors = Sensors.new(Frozen.of(steep), 3300, 20_000)
  for _ in 0..3 {
    sensors.sample(2935, 60_000, 0)
    expect sensors.reading.percent == 25
  }
}

test "the thermometer rounds down to a whole degree" {
  var sensors = at_rest(3500)
  sensors.sample(3500, 0, -1)
  expect sensors.reading.celsius == -1
}

test "the deepest dip is remembered until the next charge" {
  var sensors = at_rest(3500)
  for millivolts in [3400, 3100, 3450] { sensors.notice_voltage(millivolts) }
  expect sensors.reading.lowest_millivolts == 3100
  sensors.notice_charger()
  expect sensors.reading.lowest_millivolts is none
}
