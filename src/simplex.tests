import ./samples { SmallStudy, shares, values }

fn propose_all(study: Study) -> Proposal {
  var solver = Solver.new(study)
  solver.propose(study, study.lines())
}

test "printed values that fit are left as they are" {
  expect propose_all(shares([25, 75], :half_up)) == :fit(values([250, 750, 1000]))
}

test "a value stops short of a boundary that its rule leaves out" {
  expect propose_all(shares([33, 33, 33], :half_up)) == :fit(values([334, 334, 332, 1000]))
}

test "the nudge shrinks until there's room for it" {
  // These 15 shares have to gain 70 ticks, and each can gain less than 5.
  study = shares(List.filled(13, 7) + [2, 0], :half_up)
  expect propose_all(study) is :fit(found) and study.accepts(study.lines(), found)
}

type Line = Int where 1 <= it <= 7

test "each proposal passes its check, whatever was asked before" (
  small: SmallStudy,
  toggles: List<Line>,
) {
  study = small.study()
  var solver = Solver.new(study), lines = study.lines()
  for line in [Line(1), 1] + toggles {
    if lines.has(line) { _ = lines.swap_remove(line) } else { lines.add(line) }
    match solver.propose(study, lines) {
      :fit(found) => expect study.accepts(lines, found)
      :conflict(used, refutation) => expect lines.has_all(used) and refutation.refutes(study, used)
    }
  }
}
