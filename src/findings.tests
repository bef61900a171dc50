import ./samples { SmallStudy, shares }

fn conflicts_in(study: Study) -> List<Set<Int>> {
  :conflict(first) = verdict.judge(study) else return []
  find_all(study, first).map(finding => finding.conflict)
}

fn agree(study: Study, lines: Set<Int>) -> Bool {
  var solver = Solver.new(study)
  decide(edit solver, study, lines) is :consistent(_)
}

test "each impossible percentage is a conflict of its own" {
  expect conflicts_in(shares([101, 40, 102], :stated(:half_up))) == [Set.of([1]), Set.of([3])]
}

test "conflicts that share a statement count as one" {
  // Any two of these shares are too much, but each such conflict needs the sum.
  expect conflicts_in(shares([60, 60, 60, 60], :stated(:half_up))).size == 1
}

test "the conflicts are minimal and separate, and the rest agree" (small: SmallStudy) {
  study = small.study()
  var rest = study.lines()
  for conflict in conflicts_in(study) {
    expect rest.has_all(conflict) and not agree(study, conflict)
    for dropped in conflict { expect agree(study, conflict.difference(Set.of([dropped]))) }
    rest.remove_all(conflict)
  }

  expect agree(study, rest)
}
