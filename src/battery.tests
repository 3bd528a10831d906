import ./samples { hour, plain_aging, plain_cell }

const milliamp_hour = 1000 * nanocoulombs_per_microamp_hour

fn charged_to(percent: Percent) -> Battery {
  Battery.new(Frozen.of(plain_cell()), Frozen.of(plain_aging()), percent)
}

fn load_of(milliamps: Size, celsius: Int = 20) -> Load {
  Load { microamps: milliamps * 1000, millicelsius: celsius * 1000 }
}

test "the voltage sags with the current, and more in the cold" {
  battery = charged_to(30)
  expect battery.millivolts(load_of(0)) == 3300
  expect battery.millivolts(load_of(100)) == 3200
  expect battery.millivolts(load_of(100, celsius: 0)) == 3000
}

test "resistance follows the state of charge" {
  steep = Cell { ..plain_cell(), resistance_by_charge: [(0, 3), (100, 1)] }
  battery = Battery.new(Frozen.of(steep), Frozen.of(plain_aging()), 50)
  expect battery.millivolts(load_of(100)) == 3300
}

test "rounding the resistance doesn't save a watch from its cutoff" {
  // That's 0.1509 ohms when warm, and 0.7545 at -20 °C, so 400 mA takes 3.3 V down to 2.9982 V.
  resistance_by_charge: cell.FactorsByCharge = [(0, 1.006), (100, 1.006)]
  low = Cell { ..plain_cell(), resistance_ohms: 0.15, resistance_by_charge }
  var battery = Battery.new(Frozen.of(low), Frozen.of(plain_aging()), 30.009)
  expect battery.discharge(load_of(400, celsius: -20), 3000, 1)
    == Supply { ms: 0, lowest_millivolts: 2998 }
}

test "a peak that's too large fails at once, and draws nothing" {
  var battery = charged_to(30)
  expect battery.discharge(load_of(101, celsius: 0), 3000, 1).ms == 0
  expect battery.level() == 30_000
}

test "a steady load stops at the millisecond when the voltage reaches the cutoff" {
  var battery = charged_to(30)
  expect battery.discharge(load_of(100), 3000, hour).ms == hour / 5
  expect battery.level() == 10_000
  expect battery.drawn == 20 * milliamp_hour
}

test "an empty cell gives out even above the cutoff" {
  var battery = charged_to(10)
  expect battery.discharge(load_of(100), 2000, hour).ms == hour / 10
  expect battery.stored == 0
}

test "the charger stops at the ceiling, and leaves a fuller cell alone" {
  var battery = charged_to(30)
  battery.charge(20_000, 80, hour)
  expect battery.level() == 50_000
  battery.charge(20_000, 80, 5 * hour)
  expect battery.level() == 80_000
  battery.charge(20_000, 60, hour)
  expect battery.level() == 80_000
  expect battery.charged == 50 * milliamp_hour
}

test "age takes capacity and its share of the charge, and raises resistance" {
  var battery = charged_to(50)
  expect battery.age(Wear { millidays: 500_000, millicycles: 0 })
  expect battery.age(Wear { millidays: 0, millicycles: 500_000 })
  expect battery.microamp_hours == 85_000
  expect battery.level() == 50_000
  expect battery.stranded == 15 * milliamp_hour / 2
  expect battery.millivolts(load_of(100)) == 3250
}

test "a cell isn't aged past the end of its curves" {
  var battery = charged_to(50)
  expect not battery.age(Wear { millidays: 3_000_001, millicycles: 0 })
  expect battery.microamp_hours == 100_000
}

test "a probe sags the voltage, while only the real load drains the cell" {
  battery = charged_to(30)
  expect battery.lowest_under(load_of(250), load_of(10), 0, hour) == 2950
  expect battery.first_under(load_of(250), load_of(10), 3000, 0, hour) == hour / 2 + 1
}

test "a probe finds a peak of resistance that the cell passes through" {
  resistance_by_charge: cell.FactorsByCharge = [(0, 1), (27, 1), (28, 2), (29, 1), (100, 1)]
  peaked = Cell { ..plain_cell(), resistance_by_charge }
  battery = Battery.new(Frozen.of(peaked), Frozen.of(plain_aging()), 30)

  // It rests at 3.28 V at the peak, and a millivolt lower just after it.
  expect battery.lowest_under(load_of(140), load_of(10), 0, hour) == 2999
  expect battery.first_under(load_of(140), load_of(10), 3000, 0, hour) == hour / 5 + 1
  expect battery.lowest_under(load_of(140), load_of(10), hour / 2, hour) == 3060
}

test "a cell is above empty while it holds a whole thousandth of a percent more" {
  expect charged_to(6).last_above(5, load_of(1), 2 * hour) == hour - 3600
  expect charged_to(5.001).last_above(5, load_of(1), hour) == 0
  expect charged_to(5.001).last_above(5, load_of(0), hour) == hour
  expect charged_to(5).last_above(5, load_of(0), hour) is none
}
