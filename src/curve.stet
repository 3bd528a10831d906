// Curves that the power team gives as points, joined by straight lines.
//
// A study's numbers have three decimal places, and the simulation works in whole thousandths of
// them, so that its sums are exact: volts become millivolts, and milliamps become microamps.

pub type Milli = Decimal(3)
pub type Number = Milli where -1_000_000 <= it <= 1_000_000
pub type Point = (Number, Number)

pub type Curve = List<Point>
  where is_curve(it), "must have two or more [x, y] points, in order of rising x"

pub fn is_curve(points: [Point]) -> Bool {
  points.size >= 2 and every i in 1..points.size { points[i - 1].0 < points[i].0 }
}

pub fn covers(points: [Point], x: Int) -> Bool {
  points.size > 0 and points[0].0.units <= x <= points[points.size - 1].0.units
}

pub fn never_falls(points: [Point]) -> Bool {
  every i in 1..points.size { points[i - 1].1 <= points[i].1 }
}

// Returns the curve's height at x, rounded down. Both are in thousandths. A curve says nothing
// beyond its ends, so callers have to stay within them.
pub fn height(points: Curve, x: Int) -> Int {
  require covers(points, x)

  right = segment_end(points, x)
  between(points[right - 1], points[right], x)
}

fn segment_end(points: Curve, x: Int) -> Int {
  require covers(points, x)

  claim 1 <= result < points.size
  claim points[result - 1].0.units <= x <= points[result].0.units
  claim every i in 1..result { points[i].0.units < x }

  max(points.partition_point(point => point.0.units < x), 1)
}

fn between(left: Point, right: Point, x: Int) -> Int {
  rise = right.1.units - left.1.units
  run = right.0.units - left.0.units
  left.1.units + (rise * (x - left.0.units)).floor_div(run)
}

// Returns an x between `from` and `to` at which the curve is highest.
pub fn peak(points: Curve, from: Int, to: Int) -> Int {
  require covers(points, from), covers(points, to), from <= to

  claim from <= result <= to
  claim every x in from..=to { height(points, x) <= height(points, result) }

  first = segment_end(points, from)
  var best = from, highest = height(points, from)
  for corner in first..segment_end(points, to) {
    invariant from <= best <= to and height(points, from) <= highest == height(points, best)
    invariant every i in first..corner { points[i].1.units <= highest }

    proof height_at_point(points, corner)
    (x, y) = points[corner]
    if y.units > highest { (best, highest) = (x.units, y.units) }
  }

  spec top = max(highest, height(points, to))
  prove every x in from..=to { height(points, x) <= top } by {
    under_ends_and_corners(points, from, to, x, top)
  }

  if height(points, to) > highest { to } else { best }
}

proof fn height_at_point(points: Curve, i: Int) {
  require 1 <= i < points.size

  claim height(points, points[i].0.units) == points[i].1.units

  prove segment_end(points, points[i].0.units) == i
}

proof fn under_ends_and_corners(points: Curve, from: Int, to: Int, x: Int, top: Int) {
  require covers(points, from), covers(points, to), from <= x <= to
  require height(points, from) <= top, height(points, to) <= top
  require every i in segment_end(points, from)..segment_end(points, to) { points[i].1.units <= top }

  claim height(points, x) <= top

  right = segment_end(points, x)
  prove segment_end(points, from) <= right <= segment_end(points, to)
  a = if right == segment_end(points, from) { from } else { points[right - 1].0.units }
  b = if right == segment_end(points, to) { to } else { points[right].0.units }
  line_is_highest_at_an_end(points[right - 1], points[right], a, x, b)
}

proof fn line_is_highest_at_an_end(left: Point, right: Point, a: Int, x: Int, b: Int) {
  require left.0 < right.0, left.0.units <= a <= x <= b <= right.0.units

  claim between(left, right, x) <= max(between(left, right, a), between(left, right, b))
}

// If the points never fall, nor does the line through them, despite rounding.
pub proof fn height_never_falls(points: Curve, a: Int, b: Int) {
  require never_falls(points), covers(points, a), covers(points, b), a <= b

  claim height(points, a) <= height(points, b)
}

pub proof fn height_is_never_negative(points: Curve, x: Int) {
  require covers(points, x), every point in points { point.1 >= 0 }

  claim height(points, x) >= 0
}
