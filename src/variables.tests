import ./samples { between, shares }

test "the totals are numbered after the quantities" {
  numbering = Numbering.of(shares([40, 60], :assumed))
  expect numbering.count() == 4 and numbering.total_of(0) == 3
  expect numbering.equation_of(3) == 0 and numbering.equation_of(each(0, 2)) is none
}

test "a total has to be zero unless its equation is dropped" {
  study = shares([40, 60], :assumed)
  limits = study.quantities.map(quantity => quantity.limits)
  expect with_totals(limits, study, Set.of([3])) == limits + [between(0, 0)]
  expect with_totals(limits, study, Set.of([1, 2])) == limits + [Interval {}]
}
