import json

const hill: Curve = [(-10, 1), (0, 3), (3, 2)]

test height {
  hill, -10_000 => 1000
  hill, -5000   => 2000
  hill, 0       => 3000
  hill, 1000    => 2666
  hill, 3000    => 2000
}

test "a curve covers its ends and nothing beyond them" {
  expect covers(hill, each(-10_000, 3000))
  expect not covers(hill, each(-10_001, 3001))
}

test "the widest and steepest curve doesn't overflow" {
  expect height([(-1_000_000, -1_000_000), (1_000_000, 1_000_000)], 999_999_999) == 999_999_999
}

test "a curve needs two points, in order" {
  expect json.decode<Curve>("[[0, 1], [0.5, 2]]") succeeds
  expect json.decode<Curve>(
    each("[]", "[[0, 1]]", "[[1, 1], [0, 2]]", "[[0, 1], [0, 2]]")
  ) fails json.Error { .. }
}
