// What the watch can know about its battery. Only voltage, current and temperature come in here,
// beside the factory's tables for a new cell, so nothing downstream sees the true charge or age.
import ./cell { Cell }

pub data Reading {
  percent: Int,  // what the fuel gauge shows
  celsius: Int,
  lowest_millivolts: Int?,  // since the watch was last on the charger
}

pub type Sensors {
  pub readonly factory: Frozen<Cell>,
  millivolts_by_percent: List<Int>,
  pub readonly reading: Reading,
}
  // The tables stay those of a new cell.
  claim every method {
    @factory == old @factory and @millivolts_by_percent == old @millivolts_by_percent
  }

// The first sample is of a cell at rest.
pub fn Sensors.new(factory: Frozen<Cell>, millivolts: Int, millicelsius: Int) -> Sensors {
  var sensors = Sensors {
    factory,
    millivolts_by_percent: List.filled_by(
      101,
      percent => factory.resting_millivolts(percent * 1000),
    ),
    reading: Reading { percent: 0, celsius: 0, lowest_millivolts: none },
  }

  sensors.sample(millivolts, 0, millicelsius)
  sensors
}

// Updates the gauge and the thermometer.
pub fn Sensors.sample(edit self, millivolts: Int, microamps: Int, millicelsius: Int) {
  @reading = @reading_of(millivolts, microamps, millicelsius)
}

fn Sensors.millivolts_when_new(self, percent: Int, microamps: Int, millicelsius: Int) -> Int {
  level = percent * 1000
  @factory.resting_millivolts(level) - @factory.sag_millivolts(level, microamps, millicelsius, 1000)
}

// The gauge adds back the sag that a new cell would have, and looks up that voltage, so it reads
// low when an old cell is under load.
pub fn Sensors.reading_of(self, millivolts: Int, microamps: Int, millicelsius: Int) -> Reading {
  claim 0 <= millicelsius - result.celsius * 1000 < 1000
  claim result.lowest_millivolts == @reading.lowest_millivolts

  // A new cell would give this voltage somewhere between the percent that's shown and the next.
  claim 0 <= result.percent <= 100
  claim result.percent == 0
    or @millivolts_when_new(result.percent, microamps, millicelsius) <= millivolts
  claim result.percent == 100
    or millivolts < @millivolts_when_new(result.percent + 1, microamps, millicelsius)

  resting =
    millivolts + @factory.sag_millivolts(@reading.percent * 1000, microamps, millicelsius, 1000)
  percent = @millivolts_by_percent[1..].partition_point(step => step <= resting)
  Reading { ..@reading, percent, celsius: millicelsius.floor_div(1000) }
}

pub fn Sensors.notice_voltage(edit self, millivolts: Int) {
  @reading.lowest_millivolts = min(millivolts, @reading.lowest_millivolts else millivolts)
}

pub fn Sensors.notice_charger(edit self) { @reading.lowest_millivolts = none }

// The gauge never swings by itself: it only moves when what it measures does.
pub proof fn steady_load_keeps_gauge_still(
  sensors: Sensors,
  millivolts: Int,
  microamps: Int,
  millicelsius: Int,
) {
  claim {
    first = sensors.reading_of(millivolts, microamps, millicelsius)
    (Sensors { ..sensors, reading: first }).reading_of(millivolts, microamps, millicelsius) == first
  }
}
