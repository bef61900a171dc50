import ./samples { integers, shares }

fn refutes_all(study: Study, multipliers: [Int]) -> Bool {
  Refutation.combination(integers(multipliers)).refutes(study, study.lines())
}

test "shares that are too large or too small are refuted, by a multiplier of the right sign" {
  expect refutes_all(shares([60, 60], :stated(:half_up)), [1])
  expect not refutes_all(shares([60, 60], :stated(:half_up)), [-1])
  expect refutes_all(shares([40, 40], :stated(:half_up)), [-3])
}

test "a sum that needs both values on a boundary is refuted only if the rule leaves it out" {
  expect not refutes_all(shares([50, 51], :stated(:half_up)), [1])
  expect refutes_all(shares([50, 51], :stated(:half_down)), [1])
  expect refutes_all(shares([50, 51], :stated(:half_even)), [1])
}

test "a refutation can't use a statement that was dropped" {
  study = shares([60, 60], :stated(:half_up))
  lines = each(Set.of([1, 2]), Set.of([1, 3]), Set.of([2, 3]))
  expect not Refutation.combination(integers([1])).refutes(study, lines)
}

test "a figure outside its limits is refuted by itself" {
  study = shares([101, 100], :stated(:half_up))
  expect Refutation.empty_range(0).refutes(study, Set.of([1]))
  expect not Refutation.empty_range(0).refutes(study, Set.of([2]))
  expect not Refutation.empty_range(each(1, 9)).refutes(study, study.lines())
}

test "no multipliers refute shares that fit" (multipliers: List<Int>) {
  expect not refutes_all(shares([33, 33, 33], :stated(:half_up)), multipliers)
}
