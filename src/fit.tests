import ./samples { shares, values }

test "values fit if they round back and add up" {
  thirds = shares([33, 33, 33], :stated(:half_up))
  expect values([1000, 1000, 1000, 3000], 3).fit(thirds, thirds.lines())
  expect values([334, 333, 333, 1000]).fit(thirds, thirds.lines())
  expect not values([330, 330, 330, 1000]).fit(thirds, thirds.lines())
  expect not values([335, 333, 332, 1000]).fit(thirds, thirds.lines())
}

test "a dropped statement isn't checked, but the limits are" {
  halves = shares([60, 60], :stated(:half_up))
  expect halves.lines() == Set.of([1, 2, 3])
  expect values([600, 600, 1000]).fit(halves, Set.of([1, 2]))
  expect values([600, 400, 1000]).fit(halves, Set.of([1, 3]))
  expect not values([1001, -1, 1000]).fit(halves, Set.of([3]))
}

test "each quantity needs a value" {
  halves = shares([50, 50], :stated(:half_even))
  expect not values([500, 500]).fit(halves, halves.lines())
}
