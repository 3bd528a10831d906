// One cell in use: its age, the charge that it holds, and the books that account for that charge.
//
// Charge is counted in nanocoulombs. That's a microamp for a millisecond, so no pulse is rounded.
import ./aging { Aging, Wear }
import ./cell { Cell, Percent, full }
import ./curve { covers, height }

pub const nanocoulombs_per_microamp_hour = 3_600_000
const level_step = nanocoulombs_per_microamp_hour / full  // for each microamp hour of capacity

// What the watch asks of the cell, and in what conditions.
pub data Load { microamps: Size, millicelsius: Int }

// How long the cell carried a load, and how far its voltage fell under it.
pub data Supply { ms: Size, lowest_millivolts: Int }

pub type Battery {
  cell: Frozen<Cell>,
  aging: Frozen<Aging>,
  wear: Wear,
  pub readonly microamp_hours: Int,     // the present capacity
  pub readonly resistance_factor: Int,  // in thousandths
  pub readonly stored: Int,
  pub readonly opening: Int,
  pub readonly charged: Int = 0,
  pub readonly drawn: Int = 0,
  pub readonly stranded: Int = 0,  // what was stored in capacity that has since been lost
}
  // Charge in and out balances.
  claim @opening + @charged == @drawn + @stranded + @stored
  claim every method { @opening == old @opening }
  claim @microamp_hours > 0
  claim 0 <= @stored <= @microamp_hours * nanocoulombs_per_microamp_hour

  // Lost capacity never returns.
  claim @aging.loss(@wear) is some(loss) and @microamp_hours == capacity_after(loss, @cell)
  claim every method { @microamp_hours <= old @microamp_hours }

  // Resistance follows the loss, and never falls.
  claim @aging.loss(@wear) is some(loss) and @resistance_factor == @aging.resistance_factor(loss)
  claim every method { @resistance_factor >= old @resistance_factor }

// A new cell, charged to the ceiling.
pub fn Battery.new(cell: Frozen<Cell>, aging: Frozen<Aging>, ceiling: Percent) -> Battery {
  claim result.microamp_hours == cell.capacity_mah.units and result.resistance_factor == 1000
  claim result.stored * full == ceiling.units * result.capacity()
  claim result.charged == 0 and result.drawn == 0 and result.stranded == 0

  wear = Wear { millidays: 0, millicycles: 0 }
  loss = aging.loss(wear) else panic("every aging curve starts at 0")
  microamp_hours = capacity_after(loss, cell)
  stored = charge_at(ceiling, microamp_hours)
  resistance_factor = aging.resistance_factor(loss)
  Battery { cell, aging, wear, microamp_hours, resistance_factor, stored, opening: stored }
}

// The charge that the cell would hold if it were full.
pub spec fn Battery.capacity(self) -> Int { @microamp_hours * nanocoulombs_per_microamp_hour }

fn capacity_after(loss: Int, cell: Cell) -> Int {
  cell.capacity_mah.units - cell.capacity_mah.units * loss / full
}

// The charge in one thousandth of a percent of a capacity.
fn charge_per_level(microamp_hours: Int) -> Int { microamp_hours * level_step }

fn charge_at(percent: Percent, microamp_hours: Int) -> Int {
  percent.units * charge_per_level(microamp_hours)
}

fn Battery.level_of(self, charge: Int) -> Int { charge / charge_per_level(@microamp_hours) }

// The true state of charge, as a share of the present capacity.
pub fn Battery.level(self) -> Int {
  claim 0 <= result <= full
  claim result * @capacity() <= @stored * full < (result + 1) * @capacity()

  @level_of(@stored)
}

fn Battery.millivolts_at(self, charge: Int, load: Load) -> Int {
  level = @level_of(charge)
  @cell.resting_millivolts(level)
    - @cell.sag_millivolts(level, load.microamps, load.millicelsius, @resistance_factor)
}

// The voltage at the terminals.
pub fn Battery.millivolts(self, load: Load) -> Int {
  require covers(@cell.resistance_by_celsius, load.millicelsius)

  // It's the resting voltage less current times resistance, and is never rounded up.
  spec per_millivolt = 1_000_000 * 1000 * 1000 * 1000
  claim {
    exact = height(@cell.volts_by_charge, @level()) * per_millivolt
      - load.microamps * @cell.resistance_ohms.units * height(@cell.resistance_by_charge, @level())
        * height(@cell.resistance_by_celsius, load.millicelsius) * @resistance_factor

    result * per_millivolt <= exact < (result + 1) * per_millivolt
  }

  @millivolts_at(@stored, load)
}

// The voltage at the terminals once the cell has carried the load for `ms`.
pub fn Battery.millivolts_after(self, load: Load, ms: Int) -> Int {
  @millivolts_at(@stored - load.microamps * ms, load)
}

// Says whether the cell would be able to supply the load after carrying it for `ms`.
pub fn Battery.can_supply(self, load: Load, cutoff_millivolts: Int, ms: Int) -> Bool {
  left = @stored - load.microamps * ms
  left >= 0 and @millivolts_at(left, load) >= cutoff_millivolts
}

// Returns how much of `ms` the cell can go on carrying the load for. It looks at the end, and if
// the cell has given out by then, finds the millisecond.
fn Battery.endurance(self, load: Load, cutoff_millivolts: Int, ms: Size) -> Size {
  proved require @can_supply(load, cutoff_millivolts, 0)

  claim result <= ms and @can_supply(load, cutoff_millivolts, result)
  claim if result < ms { not @can_supply(load, cutoff_millivolts, result + 1) }

  if @can_supply(load, cutoff_millivolts, ms) { return ms }

  var holds = 0, gives_out = ms
  while gives_out - holds > 1 {
    // The moment when the cell gives out stays between the two.
    invariant @can_supply(load, cutoff_millivolts, holds)
      and not @can_supply(load, cutoff_millivolts, gives_out)

    middle = (holds + gives_out) / 2
    if @can_supply(load, cutoff_millivolts, middle) { holds = middle } else { gives_out = middle }
  }

  holds
}

// Supplies the load for `ms`, or until the cell gives out.
pub fn Battery.discharge(edit self, load: Load, cutoff_millivolts: Int, ms: Size) -> Supply {
  claim result.ms <= ms
  claim @stored == old @stored - load.microamps * result.ms
  claim @drawn == old @drawn + load.microamps * result.ms

  // The start is the lower end if the cell's resistance falls fast enough as it empties.
  claim result.lowest_millivolts == min((old self).millivolts(load), @millivolts(load))

  // No load is carried at a voltage under the cutoff, at the start or at the end.
  claim if result.ms > 0 {
    (old self).millivolts(load) >= cutoff_millivolts and @millivolts(load) >= cutoff_millivolts
  }

  // Nor at any moment between them, and no dip is missed.
  claim if result.ms > 0 {
    every moment in 0..=result.ms { (old self).can_supply(load, cutoff_millivolts, moment) }
  }

  claim every moment in 0..=result.ms {
    result.lowest_millivolts <= (old self).millivolts_after(load, moment)
  }

  // It only stops early if the cell can't supply the load now, or couldn't a millisecond later.
  claim if result.ms < ms {
    not @can_supply(load, cutoff_millivolts, 0) or not @can_supply(load, cutoff_millivolts, 1)
  }

  at_start = @millivolts(load)
  lasted: Size = if at_start < cutoff_millivolts {
    0
  } else {
    @endurance(load, cutoff_millivolts, ms)
  }

  charge = load.microamps * lasted
  @stored -= charge
  @drawn += charge
  Supply { ms: lasted, lowest_millivolts: min(at_start, @millivolts(load)) }
}

// Charges at a steady current for `ms`, or until the cell reaches the ceiling.
pub fn Battery.charge(edit self, microamps: Size, ceiling: Percent, ms: Size) {
  claim @stored - old @stored == @charged - old @charged
  claim old @stored <= @stored <= old @stored + microamps * ms

  // The charger never takes the cell past the ceiling, and only holds back for that reason.
  spec limit = ceiling.units * (old @microamp_hours) * nanocoulombs_per_microamp_hour
  claim if @stored > old @stored { @stored * full <= limit }
  claim if @stored < old @stored + microamps * ms { @stored * full >= limit }

  room = charge_at(ceiling, @microamp_hours) - @stored
  if room <= 0 { return }
  accepted = min(microamps * ms, room)
  @stored += accepted
  @charged += accepted
}

// How much time `ms` counts as for aging, at the present charge.
pub fn Battery.effective_ms(self, ms: Int, millicelsius: Int) -> Int {
  @aging.effective_ms(ms, @level(), millicelsius)
}

// Adds to the cell's wear. The state of charge stays as it was, so lost capacity takes its share of
// the charge with it. Returns false, and changes nothing, if the aging curves don't go that far.
pub fn Battery.age(edit self, more: Wear) -> Bool {
  claim @stored <= old @stored and @charged == old @charged and @drawn == old @drawn
  claim result == (@aging.loss((old @wear).plus(more)) is not none)
  claim if result { @wear == (old @wear).plus(more) } else { identical(self, old self) }

  // The charge shrinks in step with the capacity, and just what that takes is booked as lost.
  claim @stored == (old @stored) * @microamp_hours / (old @microamp_hours)
  claim @stranded - old @stranded == old @stored - @stored

  // So a wearer never finds the cell emptier or fuller because a month has ended.
  claim @level() == (old self).level()

  wear = @wear.plus(more)
  loss = @aging.loss(wear) else return false
  proof aging.more_wear_never_heals(@aging, @wear, wear)
  microamp_hours = capacity_after(loss, @cell)
  kept = Int(i128(@stored) * microamp_hours / @microamp_hours)
  proof level_survives_rounding(@stored, @microamp_hours, microamp_hours, @level())

  @stranded += @stored - kept
  @stored = kept
  @wear = wear
  @microamp_hours = microamp_hours
  @resistance_factor = @aging.resistance_factor(loss)
  true
}

// A level is a whole amount of charge at any capacity, so rounding down never crosses one.
proof fn level_survives_rounding(stored: Size, before: Int, after: Int, level: Int) {
  require before > 0, after > 0
  require level * level_step * before <= stored < (level + 1) * level_step * before

  claim level * level_step * after <= stored * after / before < (level + 1) * level_step * after
}
