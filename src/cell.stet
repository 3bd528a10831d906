// The cell as the power team describes it. A study's "cell" is read straight into a Cell.
import json { Json }
import ./curve { Curve, Milli, covers, height, never_falls }

// These ranges are far beyond any watch. They keep the simulation's sums within 64 bits.
pub type MilliampHours = Milli where 0.1 <= it <= 100_000
pub type Milliamps = Milli where 0 <= it <= 10_000
pub type Ohms = Milli where 0 <= it <= 100
pub type Volts = Milli where 0 <= it <= 100
pub type Celsius = Milli where -100 <= it <= 200
pub type Percent = Milli where 0 <= it <= 100

// 100%, in thousandths of a percent. A "level" is a state of charge in that unit.
pub const full = 100_000

pub type VoltageCurve = Curve
  where is_by_charge(it), "must run from 0 to 100 percent",
    is_0_to_100(it) and never_falls(it), "must give 0 to 100 volts, and never fall"

pub type Factors = Curve where is_0_to_100(it), "must give factors from 0 to 100"
pub type FactorsByCharge = Factors where is_by_charge(it), "must run from 0 to 100 percent"

fn is_by_charge(points: [curve.Point]) -> Bool {
  points.size > 0 and points[0].0 == 0 and points[points.size - 1].0 == 100
}

fn is_0_to_100(points: [curve.Point]) -> Bool { points.all(point => 0 <= point.1 <= 100) }

pub data Cell {
  capacity_mah: MilliampHours,
  resistance_ohms: Ohms,
  volts_by_charge: VoltageCurve,
  resistance_by_charge: FactorsByCharge,
  resistance_by_celsius: Factors,
}

pub Cell is Json

// Multiplies by a factor that's given in thousandths.
pub fn scaled(value: Int, factor: Int) -> Int { value * factor / 1000 }

pub fn Cell.resting_millivolts(self, level: Int) -> Int { height(@volts_by_charge, level) }

// The voltage that a current loses inside a cell whose age gives it this `resistance_factor`. The
// product is only rounded at the end, and upward, so that it never saves a watch from a shutdown.
pub fn Cell.sag_millivolts(
  self,
  level: Int,
  microamps: Int,
  millicelsius: Int,
  resistance_factor: Int,
) -> Int {
  nanovolts = microamps * @resistance_ohms.units
  by_charge = height(@resistance_by_charge, level)
  billionths = by_charge * height(@resistance_by_celsius, millicelsius) * resistance_factor
  nanovolts.mul_div(billionths, 1_000_000 * 1_000_000_000, :ceiling)
    else panic("a study's ranges keep the sag small")
}
