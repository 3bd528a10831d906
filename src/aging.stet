// How a cell grows old. A study's "aging" is read straight into an Aging.
//
// Time and use each take some capacity, and the two losses add up. Resistance follows the total.
import json { Json }
import ./cell { Factors, FactorsByCharge, full, scaled }
import ./curve { Curve, Point, covers, height, never_falls }

pub type LossCurve = Curve
  where starts_at(it, 0), "must start at [0, 0]",
    never_falls(it), "must never fall, since lost capacity never returns"

pub type GrowthCurve = Factors
  where starts_at(it, 1), "must start at [0, 1]",
    never_falls(it), "must never fall",
    it.all(point => point.0 < 100), "must end before 100 percent is lost"

fn starts_at(points: [Point], y: curve.Milli) -> Bool {
  points.size > 0 and points[0].0 == 0 and points[0].1 == y
}

pub data Aging {
  loss_by_days: LossCurve,
  loss_by_cycles: LossCurve,
  pace_by_charge: FactorsByCharge,
  pace_by_celsius: Factors,
  resistance_by_loss: GrowthCurve,
}

pub Aging is Json

// How far a cell has gone along loss_by_days and loss_by_cycles.
pub data Wear { millidays: Size, millicycles: Size }

pub fn Wear.plus(self, more: Wear) -> Wear {
  Wear { millidays: @millidays + more.millidays, millicycles: @millicycles + more.millicycles }
}

// How much time `ms` counts as, for a cell that's at this level and temperature.
pub fn Aging.effective_ms(self, ms: Int, level: Int, millicelsius: Int) -> Int {
  scaled(scaled(ms, height(@pace_by_charge, level)), height(@pace_by_celsius, millicelsius))
}

// The capacity that's lost, in thousandths of a percent. It's none beyond the end of any curve,
// because a guess there would be reported as if it came from the power team's data.
pub fn Aging.loss(self, wear: Wear) -> Int? {
  claim if result is some(loss) { 0 <= loss < full }

  if not covers(@loss_by_days, wear.millidays) { return none }
  if not covers(@loss_by_cycles, wear.millicycles) { return none }
  loss = height(@loss_by_days, wear.millidays) + height(@loss_by_cycles, wear.millicycles)
  if covers(@resistance_by_loss, loss) { loss } else { none }
}

pub fn Aging.resistance_factor(self, loss: Int) -> Int { height(@resistance_by_loss, loss) }

pub proof fn more_wear_never_heals(aging: Aging, less: Wear, more: Wear) {
  require less.millidays <= more.millidays, less.millicycles <= more.millicycles

  claim if aging.loss(less) is some(before) and aging.loss(more) is some(after) {
    before <= after and aging.resistance_factor(before) <= aging.resistance_factor(after)
  }

  if aging.loss(less) is some(before) and aging.loss(more) is some(after) {
    curve.height_never_falls(aging.loss_by_days, less.millidays, more.millidays)
    curve.height_never_falls(aging.loss_by_cycles, less.millicycles, more.millicycles)
    curve.height_never_falls(aging.resistance_by_loss, before, after)
  }
}
