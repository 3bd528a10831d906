// One cell in use: the charge that it holds, and the books that account for it.
//
// Charge is counted in nanocoulombs. That's a microamp for a millisecond, so no pulse is rounded.
import ./cell { Cell, Percent, full, sag_millivolts }

pub const nanocoulombs_per_microamp_hour = 3_600_000

// What the watch asks of the cell, and in what conditions.
pub data Load { microamps: Size, millicelsius: Int }

pub type Battery {
  cell: Frozen<Cell>,
  pub readonly microamp_hours: Int,  // the present capacity
  pub readonly stored: Int,
  pub readonly opening: Int,
  pub readonly charged: Int = 0,
  pub readonly drawn: Int = 0,
}
  claim @opening + @charged == @drawn + @stored
  claim @microamp_hours > 0
  claim 0 <= @stored <= @microamp_hours * nanocoulombs_per_microamp_hour

// A new cell, charged to the ceiling.
pub fn Battery.new(cell: Frozen<Cell>, ceiling: Percent) -> Battery {
  microamp_hours = cell.capacity_mah.units
  stored = charge_at(ceiling, microamp_hours)
  Battery { cell, microamp_hours, stored, opening: stored }
}

// The charge in one thousandth of a percent of a capacity.
fn charge_per_level(microamp_hours: Int) -> Int {
  microamp_hours * (nanocoulombs_per_microamp_hour / full)
}

fn charge_at(percent: Percent, microamp_hours: Int) -> Int {
  percent.units * charge_per_level(microamp_hours)
}

fn Battery.level_of(self, charge: Int) -> Int { charge / charge_per_level(@microamp_hours) }

// The true state of charge, as a share of the present capacity.
pub fn Battery.level(self) -> Int { @level_of(@stored) }

fn Battery.millivolts_at(self, charge: Int, load: Load) -> Int {
  level = @level_of(charge)
  milliohms = @cell.milliohms(level, load.millicelsius)
  @cell.resting_millivolts(level) - sag_millivolts(load.microamps, milliohms)
}

// The voltage at the terminals.
pub fn Battery.millivolts(self, load: Load) -> Int { @millivolts_at(@stored, load) }

// Says whether the cell would be able to supply the load after carrying it for `ms`.
pub fn Battery.can_supply(self, load: Load, cutoff_millivolts: Int, ms: Int) -> Bool {
  left = @stored - load.microamps * ms
  left >= 0 and @millivolts_at(left, load) >= cutoff_millivolts
}

// Returns how much of `ms` the cell can carry the load for. It looks at both ends, and if the cell
// gives out between them, finds the millisecond.
fn Battery.endurance(self, load: Load, cutoff_millivolts: Int, ms: Size) -> Size {
  claim result <= ms
  claim if result > 0 {
    @can_supply(load, cutoff_millivolts, 0) and @can_supply(load, cutoff_millivolts, result)
  }

  claim if result < ms and @can_supply(load, cutoff_millivolts, 0) {
    not @can_supply(load, cutoff_millivolts, result + 1)
  }

  if not @can_supply(load, cutoff_millivolts, 0) { return 0 }
  if @can_supply(load, cutoff_millivolts, ms) { return ms }

  var holds = 0, gives_out = ms
  while gives_out - holds > 1 {
    invariant 0 <= holds < gives_out <= ms
    invariant @can_supply(load, cutoff_millivolts, holds)
    invariant not @can_supply(load, cutoff_millivolts, gives_out)

    middle = (holds + gives_out) / 2
    if @can_supply(load, cutoff_millivolts, middle) { holds = middle } else { gives_out = middle }
  }

  holds
}

// Supplies the load for `ms`, or until the cell gives out. Returns how long that was.
pub fn Battery.discharge(edit self, load: Load, cutoff_millivolts: Int, ms: Size) -> Size {
  claim result <= ms
  claim @stored == old @stored - load.microamps * result
  claim @drawn == old @drawn + load.microamps * result

  // No load is carried at a voltage under the cutoff, at the start or at the end.
  claim if result > 0 {
    (old self).millivolts(load) >= cutoff_millivolts and @millivolts(load) >= cutoff_millivolts
  }

  // It only stops early if the cell can't supply the load now, or couldn't a millisecond later.
  claim if result < ms {
    not @can_supply(load, cutoff_millivolts, 0) or not @can_supply(load, cutoff_millivolts, 1)
  }

  lasted = @endurance(load, cutoff_millivolts, ms)
  charge = load.microamps * lasted
  @stored -= charge
  @drawn += charge
  lasted
}

// Charges at a steady current for `ms`, or until the cell reaches the ceiling.
pub fn Battery.charge(edit self, microamps: Size, ceiling: Percent, ms: Size) {
  claim @stored - old @stored == @charged - old @charged
  claim old @stored <= @stored <= old @stored + microamps * ms

  // The charger never takes the cell past the ceiling, and only holds back for that reason.
  spec limit = ceiling.units * (old @microamp_hours) * nanocoulombs_per_microamp_hour
  claim if @stored > old @stored { @stored * full <= limit }
  claim if @stored < old @stored + microamps * ms { @stored * full >= limit }

  room = charge_at(ceiling, @microamp_hours) - @stored
  if room <= 0 { return }
  accepted = min(microamps * ms, room)
  @stored += accepted
  @charged += accepted
}
