import ./interval
import ./numeral
import ./samples { SmallLine, SmallStudy, equation, figure, shares, toggled_lines, values }
import ./study { Quantity }

fn propose_all(study: Study) -> Proposal {
  var solver = Solver.new(study)
  solver.propose(study, study.lines())
}

test "printed values that fit are left as they are" {
  expect propose_all(shares([25, 75], :stated(:half_up))) == :fit(values([250, 750, 1000]))
}

test "a value stops short of a boundary that its rule leaves out" {
  expect propose_all(shares([33, 33, 33], :stated(:half_up))) == :fit(values([334, 334, 332, 1000]))
}

test "the nudge shrinks until there's room for it" {
  // These 15 shares have to gain 70 ticks, and each can gain less than 5.
  study = shares(List.filled(13, 7) + [2, 0], :stated(:half_up))
  expect propose_all(study) is :fit(found) and found.fit(study, study.lines())
}

test "each proposal passes its check, whatever was asked before" (
  small: SmallStudy,
  toggles: List<SmallLine>,
) {
  study = small.study()
  var solver = Solver.new(study)
  for lines in toggled_lines(study, toggles) {
    match solver.propose(study, lines) {
      :fit(found) => expect found.fit(study, lines)
      :conflict(used, refutation) => expect lines.has_all(used) and refutation.refutes(study, used)
    }
  }
}

// Returns how far the first quantity can go, in ticks, once its own figure is dropped.
fn furthest_of_first(study: Study, way: Way) -> Text {
  var solver = Solver.new(study)
  end = solver.furthest(study, study.lines().difference(Set.of([1])), 0, way) else return "no end"
  numeral.exact_text(end)
}

test "a quantity goes as far as the others let it, and stops short of an open end" {
  expect furthest_of_first(shares([5, 30, 30], :stated(:half_up)), :up) == "410"
  expect furthest_of_first(shares([5, 30, 30], :stated(:half_up)), :down) == "390.5"
  expect furthest_of_first(shares([5, 30, 30], :stated(:half_down)), :up) == "409.5"
}

test "a quantity stops at its own limit" {
  expect furthest_of_first(shares([5, 50, 50], :stated(:half_up)), :down) == "0"
  expect furthest_of_first(shares([5], :stated(:half_up)), each(Way.all)) == "1000"
}

test "a quantity that nothing holds back has no end" {
  free = Quantity { limits: Interval {}, figure: figure(1, 3, :stated(:half_up)) }
  debt = Quantity { limits: Interval { low: interval.End { at: Integer.from_int(0) } } }
  study = Study.new([free, debt], [equation(2, [1, 1])])
  expect furthest_of_first(study, :up) == "0"
  expect furthest_of_first(study, :down) == "no end"
}
