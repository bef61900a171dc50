import ./samples { shares, values }

test "values fit if they round back and add up" {
  thirds = shares([33, 33, 33], :stated(:half_up))
  expect thirds.accepts(thirds.lines(), values([1000, 1000, 1000, 3000], 3))
  expect thirds.accepts(thirds.lines(), values([334, 333, 333, 1000]))
  expect not thirds.accepts(thirds.lines(), values([330, 330, 330, 1000]))
  expect not thirds.accepts(thirds.lines(), values([335, 333, 332, 1000]))
}

test "a dropped statement isn't checked, but the limits are" {
  halves = shares([60, 60], :stated(:half_up))
  expect halves.lines() == Set.of([1, 2, 3])
  expect halves.accepts(Set.of([1, 2]), values([600, 600, 1000]))
  expect halves.accepts(Set.of([1, 3]), values([600, 400, 1000]))
  expect not halves.accepts(Set.of([3]), values([1001, -1, 1000]))
}

test "each quantity needs a value" {
  halves = shares([50, 50], :stated(:half_even))
  expect not halves.accepts(halves.lines(), values([500, 500]))
}
