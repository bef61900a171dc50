import ./samples { between, equation, figure, shares, values }
import ./study { Quantity }

fn without_zeros(dense: study.Equation) -> study.Equation {
  study.Equation { ..dense, terms: dense.terms.filter(term => not term.weight.is_zero()) }
}

fn shown_by(whole: Study, dropped: Int, numerators: [Int]) -> List<Int> {
  lines = whole.lines()
  others = lines.difference(Set.of([dropped]))
  users = parts.users_of_quantities(whole)
  expect values(numerators).fit(whole, others)
  var needed = Set<Int>()
  Conflict { study: whole, users, lines }.add_needed(
    edit needed,
    dropped,
    proof_only(others),
    values(numerators),
  )
  needed.keys().sorted()
}

test "one set of values shows that each share of a sum is needed" {
  expect shown_by(shares([20, 20, 20], :stated(:half_up)), 1, [600, 200, 200, 1000]) == [1, 2, 3, 4]
}

test "a share that would have to leave its limits isn't shown to be needed" {
  expect shown_by(shares([60, 60, 5], :stated(:half_up)), 1, [350, 600, 50, 1000]) == [1, 2, 4]
}

test "a fault is passed along a chain of unprinted figures" {
  free = Quantity { limits: between(0, 1000) }
  quantities: List<Quantity> = [
    Quantity { ..free, figure: figure(1, 3, :assumed) },
    free,
    Quantity { ..free, figure: figure(2, 7, :assumed) },
  ]
  chain = Study.new(
    quantities,
    [equation(3, [1, -1]), equation(4, [0, 1, -1])].map(it => without_zeros(it)),
  )
  expect shown_by(chain, 1, [70, 70, 70]) == [1, 2, 3, 4]
}
