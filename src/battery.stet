// One cell in use: its age, the charge that it holds, and the books that account for that charge.
//
// Charge is counted in nanocoulombs. That's a microamp for a millisecond, so no pulse is rounded.
import ./aging { Aging, Wear }
import ./cell { Cell, Percent, full }
import ./curve { covers, height }

pub const nanocoulombs_per_microamp_hour = 3_600_000
const level_step = nanocoulombs_per_microamp_hour / full  // for each microamp hour of capacity

// What the watch asks of the cell, and in what conditions.
pub data Load { microamps: Size, millicelsius: Int }

// How long the cell carried a load, and how far its voltage fell under it.
pub data Supply { ms: Size, lowest_millivolts: Int }

pub type Battery {
  cell: Frozen<Cell>,
  aging: Frozen<Aging>,
  wear: Wear,
  pub readonly microamp_hours: Int,     // the present capacity
  pub readonly resistance_factor: Int,  // in thousandths
  pub readonly stored: Int,
  pub readonly opening: Int,
  pub readonly charged: Int = 0,
  pub readonly drawn: Int = 0,
  pub readonly stranded: Int = 0,  // what was stored in capacity that has since been lost
}
  // Charge in and out balances.
  claim @opening + @charged == @drawn + @stranded + @stored
  claim every method { @opening == old @opening }
  claim @microamp_hours > 0
  claim 0 <= @stored <= @microamp_hours * nanocoulombs_per_microamp_hour

  // Lost capacity never returns.
  claim @aging.loss(@wear) is some(loss) and @microamp_hours == capacity_after(loss, @cell)
  claim every method { @microamp_hours <= old @microamp_hours }

  // Resistance follows the loss, and never falls.
  claim @aging.loss(@wear) is some(loss) and @resistance_factor == @aging.resistance_factor(loss)
  claim every method { @resistance_factor >= old @resistance_factor }

// A new cell, charged to the ceiling.
pub fn Battery.new(cell: Frozen<Cell>, aging: Frozen<Aging>, ceiling: Percent) -> Battery {
  claim result.microamp_hours == cell.capacity_mah.units and result.resistance_factor == 1000
  claim result.stored * full == ceiling.units * result.capacity()
  claim result.charged == 0 and result.drawn == 0 and result.stranded == 0

  wear = Wear { millidays: 0, millicycles: 0 }
  loss = aging.loss(wear) else panic("every aging curve starts at 0")
  microamp_hours = capacity_after(loss, cell)
  stored = charge_at(ceiling, microamp_hours)
  resistance_factor = aging.resistance_factor(loss)
  Battery { cell, aging, wear, microamp_hours, resistance_factor, stored, opening: stored }
}

// The charge that the cell would hold if it were full.
pub spec fn Battery.capacity(self) -> Int { @microamp_hours * nanocoulombs_per_microamp_hour }

fn capacity_after(loss: Int, cell: Cell) -> Int {
  cell.capacity_mah.units - cell.capacity_mah.units * loss / full
}

// The charge in one thousandth of a percent of a capacity.
fn charge_per_level(microamp_hours: Int) -> Int { microamp_hours * level_step }

fn charge_at(percent: Percent, microamp_hours: Int) -> Int {
  percent.units * charge_per_level(microamp_hours)
}

fn Battery.level_of(self, charge: Int) -> Int { charge / charge_per_level(@microamp_hours) }

// The true state of charge, as a share of the present capacity.
pub fn Battery.level(self) -> Int {
  claim 0 <= result <= full
  claim result * @capacity() <= @stored * full < (result + 1) * @capacity()

  @level_of(@stored)
}

// The resting voltage less current times resistance, worked out exactly and then rounded down.
// There's no voltage off the cell's curves, where the code panics.
spec fn Battery.exact_millivolts(self, level: Int, load: Load) -> Int {
  if not (0 <= level <= full and covers(@cell.resistance_by_celsius, load.millicelsius)) {
    return 0
  }

  height(@cell.volts_by_charge, level) - @exact_sag(level, load)
}

spec fn Battery.exact_sag(self, level: Int, load: Load) -> Int {
  if not (0 <= level <= full and covers(@cell.resistance_by_celsius, load.millicelsius)) {
    return 0
  }

  sag = load.microamps * @cell.resistance_ohms.units * height(@cell.resistance_by_charge, level)
    * height(@cell.resistance_by_celsius, load.millicelsius) * @resistance_factor

  sag.ceil_div(1_000_000 * 1000 * 1000 * 1000)
}

pub spec fn Battery.level_after(self, load: Load, ms: Int) -> Int {
  (@stored - load.microamps * ms) / (@microamp_hours * level_step)
}

// The voltage that `probe` would give once the cell has carried `load` for `ms`.
pub spec fn Battery.millivolts_under(self, probe: Load, load: Load, ms: Int) -> Int {
  @exact_millivolts(@level_after(load, ms), probe)
}

// The voltage at the terminals once the cell has carried the load for `ms`.
spec fn Battery.millivolts_after(self, load: Load, ms: Int) -> Int {
  @millivolts_under(load, load, ms)
}

// Says whether the cell would be able to supply the load after carrying it for `ms`.
pub spec fn Battery.can_supply(self, load: Load, cutoff_millivolts: Int, ms: Int) -> Bool {
  load.microamps * ms <= @stored and @millivolts_after(load, ms) >= cutoff_millivolts
}

// Says that the cell can supply the load at every moment of `ms`.
pub spec fn Battery.can_carry(self, load: Load, cutoff_millivolts: Int, ms: Int) -> Bool {
  every moment in 0..=ms { @can_supply(load, cutoff_millivolts, moment) }
}

// Says that `millivolts` is the lowest voltage at any moment of carrying the load for `ms`.
pub spec fn Battery.is_lowest(self, millivolts: Int, load: Load, ms: Int) -> Bool {
  (every moment in 0..=ms { millivolts <= @millivolts_after(load, moment) })
    and any moment in 0..=ms { millivolts == @millivolts_after(load, moment) }
}

fn Battery.sag_at(self, level: Int, load: Load) -> Int {
  claim result == @exact_sag(level, load)

  @cell.sag_millivolts(level, load.microamps, load.millicelsius, @resistance_factor)
}

pub fn Battery.millivolts_at(self, level: Int, load: Load) -> Int {
  claim result == @exact_millivolts(level, load)

  @cell.resting_millivolts(level) - @sag_at(level, load)
}

// The voltage at the terminals.
pub fn Battery.millivolts(self, load: Load) -> Int {
  claim result == @exact_millivolts(@level(), load)

  @millivolts_at(@level(), load)
}

// The level once the cell has carried the load for `ms`.
pub fn Battery.level_at(self, load: Load, ms: Size) -> Int {
  claim result == @level_after(load, ms)

  @level_of(@stored - load.microamps * ms)
}

fn Battery.lowest_millivolts(self, load: Load, ms: Size) -> Int {
  proved require load.microamps * ms <= @stored

  claim @is_lowest(result, load, ms)

  @lowest_under(load, load, 0, ms)
}

// The lowest voltage that `probe` would give between two moments of carrying `load`. The probe
// draws nothing, so the charge is the real one throughout.
pub fn Battery.lowest_under(self, probe: Load, load: Load, from: Size, to: Size) -> Int {
  proved require from <= to and load.microamps * to <= @stored

  claim every moment in from..=to { result <= @millivolts_under(probe, load, moment) }
  claim any moment in from..=to { result == @millivolts_under(probe, load, moment) }

  @deepen_dip(@millivolts_at(@level_at(load, to), probe), probe, load, from, to)
}

// Returns `dip`, or the lowest voltage between two moments if that's lower. It only looks inside a
// span whose least charge and greatest resistance, taken together, would make a deeper dip.
fn Battery.deepen_dip(self, dip: Int, probe: Load, load: Load, from: Size, to: Size) -> Int {
  proved require from <= to and load.microamps * to <= @stored
  proved require dip <= @millivolts_under(probe, load, to)
  decreases to - from

  claim result <= dip
  claim every moment in from..=to { result <= @millivolts_under(probe, load, moment) }
  claim result == dip
    or any moment in from..=to { result == @millivolts_under(probe, load, moment) }

  least = @level_at(load, to)
  peak = curve.peak(@cell.resistance_by_charge, least, @level_at(load, from))
  if peak == least or @cell.resting_millivolts(least) - @sag_at(peak, probe) >= dip {
    prove every moment in from..=to { dip <= @millivolts_under(probe, load, moment) } by {
      curve.height_never_falls(@cell.volts_by_charge, least, @level_after(load, moment))
      sag_follows_resistance(self, probe, @level_after(load, moment), peak)
    }

    return dip
  }

  middle = (from + to) / 2
  at_middle = @millivolts_at(@level_at(load, middle), probe)
  later = @deepen_dip(min(dip, at_middle), probe, load, middle + 1, to)
  @deepen_dip(later, probe, load, from, middle)
}

// The first of these moments at which `probe` would give less than the cutoff, or else `to`.
pub fn Battery.first_under(
  self,
  probe: Load,
  load: Load,
  cutoff_millivolts: Int,
  from: Size,
  to: Size,
) -> Size {
  proved require from <= to and load.microamps * to <= @stored

  claim from <= result <= to
  claim every moment in from..result { @millivolts_under(probe, load, moment) >= cutoff_millivolts }
  claim result == to or @millivolts_under(probe, load, result) < cutoff_millivolts

  var first = from, last = to
  while first < last {
    // The moment, if there is one, stays between the two.
    invariant from <= first <= last <= to
    invariant last == to
      or any moment in first..=last { @millivolts_under(probe, load, moment) < cutoff_millivolts }

    middle = (first + last) / 2
    if @lowest_under(probe, load, first, middle) < cutoff_millivolts {
      last = middle
    } else {
      first = middle + 1
    }
  }

  first
}

// The last moment of carrying the load for `ms` at which the cell holds more than `empty`.
pub fn Battery.last_above(self, empty: Percent, load: Load, ms: Size) -> Size? {
  claim if result is some(last) { last <= ms }
  claim every moment in 0..=ms {
    (@level_after(load, moment) > empty.units) == (result is some(last) and moment <= last)
  }

  spare = @stored - (empty.units + 1) * charge_per_level(@microamp_hours)
  if spare < 0 { return none }
  if load.microamps * ms <= spare { ms } else { spare / load.microamps }
}

// What carrying the load for all of `ms` would come to, or none if the cell would give out.
fn Battery.carry(self, load: Load, cutoff_millivolts: Int, ms: Size) -> Supply? {
  claim (result is not none) == @can_carry(load, cutoff_millivolts, ms)
  claim if result is some(supply) {
    supply.ms == ms and @is_lowest(supply.lowest_millivolts, load, ms)
  }

  if load.microamps * ms > @stored { return none }
  lowest_millivolts = @lowest_millivolts(load, ms)
  if lowest_millivolts < cutoff_millivolts { none } else { Supply { ms, lowest_millivolts } }
}

// Returns as much of `ms` as the cell can carry the load for. It tries the whole, and if the cell
// would give out, finds the millisecond.
pub fn Battery.endurance(self, load: Load, cutoff_millivolts: Int, ms: Size) -> Supply {
  claim result.ms <= ms and load.microamps * result.ms <= @stored
  claim @is_lowest(result.lowest_millivolts, load, result.ms)
  claim result.ms == 0 or @can_carry(load, cutoff_millivolts, result.ms)
  claim result.ms == ms or not @can_carry(load, cutoff_millivolts, result.ms + 1)

  if @carry(load, cutoff_millivolts, ms) is some(whole) { return whole }

  var longest = Supply { ms: 0, lowest_millivolts: @lowest_millivolts(load, 0) }, too_long = ms
  while too_long - longest.ms > 1 {
    // The moment when the cell gives out stays between the two.
    invariant (longest.ms == 0 or @can_carry(load, cutoff_millivolts, longest.ms))
      and not @can_carry(load, cutoff_millivolts, too_long)

    middle = (longest.ms + too_long) / 2
    if @carry(load, cutoff_millivolts, middle) is some(part) {
      longest = part
    } else {
      too_long = middle
    }
  }

  longest
}

// Supplies the load for `ms`, or until the cell gives out.
pub fn Battery.discharge(edit self, load: Load, cutoff_millivolts: Int, ms: Size) -> Supply {
  claim result.ms <= ms
  claim result == (old self).endurance(load, cutoff_millivolts, ms)
  claim @stored == old @stored - load.microamps * result.ms
  claim @drawn == old @drawn + load.microamps * result.ms
  claim (old self).is_lowest(result.lowest_millivolts, load, result.ms)

  // No load is carried at a voltage under the cutoff, even for a millisecond.
  claim if result.ms > 0 { (old self).can_carry(load, cutoff_millivolts, result.ms) }

  // It only stops early if the cell can't supply the load now, or couldn't a millisecond later.
  claim if result.ms < ms {
    not @can_supply(load, cutoff_millivolts, 0) or not @can_supply(load, cutoff_millivolts, 1)
  }

  supply = @endurance(load, cutoff_millivolts, ms)
  charge = load.microamps * supply.ms
  @stored -= charge
  @drawn += charge
  supply
}

// Charges at a steady current for `ms`, or until the cell reaches the ceiling.
pub fn Battery.charge(edit self, microamps: Size, ceiling: Percent, ms: Size) {
  claim @stored - old @stored == @charged - old @charged
  claim old @stored <= @stored <= old @stored + microamps * ms

  // The charger never takes the cell past the ceiling, and only holds back for that reason.
  spec limit = ceiling.units * (old @microamp_hours) * nanocoulombs_per_microamp_hour
  claim if @stored > old @stored { @stored * full <= limit }
  claim if @stored < old @stored + microamps * ms { @stored * full >= limit }

  room = charge_at(ceiling, @microamp_hours) - @stored
  if room <= 0 { return }
  accepted = min(microamps * ms, room)
  @stored += accepted
  @charged += accepted
}

// How much time `ms` counts as for aging, at the present charge.
pub fn Battery.effective_ms(self, ms: Int, millicelsius: Int) -> Int {
  @aging.effective_ms(ms, @level(), millicelsius)
}

// Adds to the cell's wear. The state of charge stays as it was, so lost capacity takes its share of
// the charge with it. Returns false, and changes nothing, if the aging curves don't go that far.
pub fn Battery.age(edit self, more: Wear) -> Bool {
  claim @stored <= old @stored and @charged == old @charged and @drawn == old @drawn
  claim result == (@aging.loss((old @wear).plus(more)) is not none)
  claim if result { @wear == (old @wear).plus(more) } else { identical(self, old self) }

  // The charge shrinks in step with the capacity, and just what that takes is booked as lost.
  claim @stored == (old @stored) * @microamp_hours / (old @microamp_hours)
  claim @stranded - old @stranded == old @stored - @stored

  // So a wearer never finds the cell emptier or fuller because a month has ended.
  claim @level() == (old self).level()

  wear = @wear.plus(more)
  loss = @aging.loss(wear) else return false
  proof aging.more_wear_never_heals(@aging, @wear, wear)
  microamp_hours = capacity_after(loss, @cell)
  kept = Int(i128(@stored) * microamp_hours / @microamp_hours)
  proof level_survives_rounding(@stored, @microamp_hours, microamp_hours, @level())

  @stranded += @stored - kept
  @stored = kept
  @wear = wear
  @microamp_hours = microamp_hours
  @resistance_factor = @aging.resistance_factor(loss)
  true
}

// A level is a whole amount of charge at any capacity, so rounding down never crosses one.
proof fn level_survives_rounding(stored: Size, before: Int, after: Int, level: Int) {
  require before > 0, after > 0
  require level * level_step * before <= stored < (level + 1) * level_step * before

  claim level * level_step * after <= stored * after / before < (level + 1) * level_step * after
}

proof fn sag_follows_resistance(battery: Battery, load: Load, level: Int, peak: Int) {
  require 0 <= level <= full, 0 <= peak <= full
  require height(battery.cell.resistance_by_charge, level)
    <= height(battery.cell.resistance_by_charge, peak)

  claim battery.exact_sag(level, load) <= battery.exact_sag(peak, load)

  if battery.aging.loss(battery.wear) is some(loss) {
    curve.height_is_never_negative(battery.aging.resistance_by_loss, loss)
  }
}

pub proof fn more_current_sags_more(battery: Battery, probe: Load, load: Load, ms: Int) {
  require load.microamps <= probe.microamps, load.millicelsius == probe.millicelsius

  claim battery.millivolts_under(probe, load, ms) <= battery.millivolts_under(load, load, ms)

  level = battery.level_after(load, ms)
  if 0 <= level <= full
      and covers(battery.cell.resistance_by_celsius, load.millicelsius)
      and battery.aging.loss(battery.wear) is some(loss) {
    curve.height_is_never_negative(battery.cell.resistance_by_charge, level)
    curve.height_is_never_negative(battery.aging.resistance_by_loss, loss)
    ohms = battery.cell.resistance_ohms.units
    by_charge = height(battery.cell.resistance_by_charge, level)
    by_celsius = height(battery.cell.resistance_by_celsius, load.millicelsius)
    prove load.microamps * ohms * by_charge <= probe.microamps * ohms * by_charge
    prove load.microamps * ohms * by_charge * by_celsius
      <= probe.microamps * ohms * by_charge * by_celsius
    prove battery.exact_sag(level, load) <= battery.exact_sag(level, probe)
  }
}
