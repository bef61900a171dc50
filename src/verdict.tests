import ./samples { SmallStudy, shares, values }

test "a sum that's only reached on a boundary follows the rule" {
  expect judge(shares([50, 51], :stated(:half_up))) == :consistent(values([495, 505, 1000]))
  expect judge(shares([50, 51], each(:stated(:half_down), :stated(:half_even))))
    == :conflict(Set.of([1, 2, 3]))
  expect judge(shares([50, 49], :stated(:half_down))) == :consistent(values([505, 495, 1000]))
  expect judge(shares([50, 49], each(:stated(:half_up), :stated(:half_even))))
    == :conflict(Set.of([1, 2, 3]))
}

test "by the assumed rule, a sum may be reached on either boundary" {
  expect judge(shares([50, 51], :assumed)) == :consistent(values([495, 505, 1000]))
  expect judge(shares([50, 49], :assumed)) == :consistent(values([505, 495, 1000]))
  expect judge(shares([50, each(48, 52)], :assumed)) == :conflict(Set.of([1, 2, 3]))
}

test "by the assumed rule, a tie only goes toward zero if it has to" {
  expect judge(shares([33, 33, 33], :assumed)) == :consistent(values([334, 334, 332, 1000]))
}

test "a figure that the conflict doesn't need is left out" {
  // No share is negative, so the first two are too much whatever the others are.
  expect judge(shares([60, 60, 5, 5], :stated(:half_up))) == :conflict(Set.of([1, 2, 5]))
}

test "an impossible percentage is a conflict by itself" {
  expect judge(shares([0, 101], :stated(:half_up))) == :conflict(Set.of([2]))
}

// Returns the study as it would be if the other lines had never been written.
fn only(study: Study, lines: Set<Int>) -> Study {
  var quantities = copy study.quantities
  for edit quantity in quantities {
    if quantity.figure is some(figure) and not lines.has(figure.line) { quantity.figure = none }
  }

  Study.new(quantities, study.equations.filter(equation => lines.has(equation.line)))
}

test "a conflict stands by itself, and falls without any one line" (small: SmallStudy) {
  study = small.study()
  :conflict(lines) = judge(study) else return
  expect judge(only(study, lines)) == :conflict(lines)
  for dropped in lines {
    expect judge(only(study, lines.difference(Set.of([dropped])))) is :consistent(_)
  }
}
