import ./samples { plain_aging }

fn wear_of(days: Size, cycles: Size) -> Wear {
  Wear { millidays: days * 1000, millicycles: cycles * 1000 }
}

test "the losses from time and use add up" {
  expect plain_aging().loss(wear_of(0, 0)) == 0
  expect plain_aging().loss(wear_of(300, 200)) == 7000
}

test "there's no answer beyond the end of any curve" {
  expect plain_aging().loss(wear_of(3000, 1500)) == 60_000
  expect plain_aging().loss(each(wear_of(3001, 0), wear_of(0, 2001), wear_of(3000, 1501))) is none
}

test "heat and a high charge both speed up time" {
  aging = Aging { ..plain_aging(), pace_by_charge: [(0, 1), (50, 1), (100, 3)] }
  expect aging.effective_ms(1000, 50_000, 30_000) == 1000
  expect aging.effective_ms(1000, 100_000, 40_000) == 6000
}

test "a curve that would give capacity back is refused" {
  expect json.decode<LossCurve>("[[0, 0], [100, 5], [200, 5]]") succeeds
  expect json.decode<LossCurve>(
    each("[[0, 0], [100, 5], [200, 4.999]]", "[[1, 0], [2, 1]]")
  ) fails json.Error { .. }
}
