// What the watch can know about its battery. Only voltage, current and temperature come in here,
// beside the factory's tables for a new cell, so nothing downstream sees the true charge or age.
import ./cell { Cell }

pub data Reading {
  percent: Int,  // what the fuel gauge shows
  celsius: Int,
  lowest_millivolts: Int?,  // since the watch was last on the charger
}

pub type Sensors { pub readonly factory: Frozen<Cell>, pub readonly reading: Reading }
  // The tables stay those of a new cell.
  claim every method { @factory == old @factory }
  claim 0 <= @reading.percent <= 100

// The first sample is of a cell at rest.
pub fn Sensors.new(factory: Frozen<Cell>, millivolts: Int, millicelsius: Int) -> Sensors {
  reading = Reading { percent: 0, celsius: 0, lowest_millivolts: none }
  var sensors = Sensors { factory, reading }
  sensors.sample(millivolts, 0, millicelsius)
  sensors
}

// Updates the gauge and the thermometer.
pub fn Sensors.sample(edit self, millivolts: Int, microamps: Int, millicelsius: Int) {
  @reading = @reading_of(millivolts, microamps, millicelsius)
}

fn Sensors.millivolts_when_new(self, percent: Int, microamps: Int, millicelsius: Int) -> Int {
  level = percent * 1000
  @factory.resting_millivolts(level) - @factory.sag_millivolts(level, microamps, millicelsius, 1000)
}

// Says that a new cell would give this voltage somewhere between `percent` and the next.
spec fn Sensors.fits(
  self,
  percent: Int,
  millivolts: Int,
  microamps: Int,
  millicelsius: Int,
) -> Bool {
  0 <= percent <= 100
    and (percent == 0 or @millivolts_when_new(percent, microamps, millicelsius) <= millivolts)
    and (percent == 100 or millivolts < @millivolts_when_new(percent + 1, microamps, millicelsius))
}

// The gauge shows the charge at which a new cell would give this voltage under this load, so it
// reads low when an old cell is under load. It searches outward from its last reading.
pub fn Sensors.reading_of(self, millivolts: Int, microamps: Int, millicelsius: Int) -> Reading {
  claim 0 <= millicelsius - result.celsius * 1000 < 1000
  claim result.lowest_millivolts == @reading.lowest_millivolts
  claim @fits(result.percent, millivolts, microamps, millicelsius)

  // So the gauge never swings by itself: it only moves when what it measures does.
  claim if @fits(@reading.percent, millivolts, microamps, millicelsius) {
    result.percent == @reading.percent
  }

  var percent = @reading.percent
  loop {
    if percent < 100 and @millivolts_when_new(percent + 1, microamps, millicelsius) <= millivolts {
      percent += 1
    } else if percent > 0 and millivolts < @millivolts_when_new(percent, microamps, millicelsius) {
      percent -= 1
    } else {
      break
    }
  }

  Reading { ..@reading, percent, celsius: millicelsius.floor_div(1000) }
}

pub fn Sensors.notice_voltage(edit self, millivolts: Int) {
  @reading.lowest_millivolts = min(millivolts, @reading.lowest_millivolts else millivolts)
}

pub fn Sensors.notice_charger(edit self) { @reading.lowest_millivolts = none }
