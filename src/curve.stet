// Curves that the power team gives as points, joined by straight lines.
//
// A study's numbers have three decimal places, and the simulation works in whole thousandths of
// them, so that its sums are exact: volts become millivolts, and milliamps become microamps.

pub type Milli = Decimal(3)
pub type Number = Milli where -1_000_000 <= it <= 1_000_000
pub type Point = (Number, Number)

pub type Curve = List<Point>
  where is_curve(it), "must have two or more [x, y] points, in order of rising x"

pub fn is_curve(points: [Point]) -> Bool {
  points.size >= 2 and every i in 1..points.size { points[i - 1].0 < points[i].0 }
}

pub fn covers(points: [Point], x: Int) -> Bool {
  points.size > 0 and points[0].0.units <= x <= points[points.size - 1].0.units
}

pub fn never_falls(points: [Point]) -> Bool {
  every i in 1..points.size { points[i - 1].1 <= points[i].1 }
}

// Returns the curve's height at x, rounded down. Both are in thousandths. A curve says nothing
// beyond its ends, so callers have to stay within them.
pub fn height(points: Curve, x: Int) -> Int {
  require covers(points, x)

  right = segment_end(points, x)
  between(points[right - 1], points[right], x)
}

fn segment_end(points: Curve, x: Int) -> Int {
  require covers(points, x)

  claim 1 <= result < points.size
  claim points[result - 1].0.units <= x <= points[result].0.units
  claim every i in 1..result { points[i].0.units < x }

  max(points.partition_point(point => point.0.units < x), 1)
}

fn between(left: Point, right: Point, x: Int) -> Int {
  rise = right.1.units - left.1.units
  run = right.0.units - left.0.units
  left.1.units + (rise * (x - left.0.units)).floor_div(run)
}

// If the points never fall, nor does the line through them, despite rounding.
pub proof fn height_never_falls(points: Curve, a: Int, b: Int) {
  require never_falls(points), covers(points, a), covers(points, b), a <= b

  claim height(points, a) <= height(points, b)
}
