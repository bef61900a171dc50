import ./fit { Values }
import ./refutation { Refutation }
import ./samples { SmallLine, SmallStudy, between, equation, toggled_lines }
import ./simplex { Simplex }
import ./study { Quantity }

fn ranges_of(study: Study, lines: Set<Int>) -> List<Interval> {
  study.quantities.map(it => it.range(lines))
    + study.equations.map(it => if lines.has(it.line) { between(0, 0) } else { Interval {} })
}

// Returns whether the statements agree, once the evidence for that has passed its check.
fn agree(edit guided: Guided, study: Study, lines: Set<Int>) -> Bool {
  ranges = ranges_of(study, lines)
  if ranges.any(it => it.is_empty()) { return false }
  outcome = guided.solve(ranges)
  match outcome {
    :fit(fractions) => expect Values { fractions }.fit(study, lines)
    :stuck(obstacle) => expect Refutation.combination(obstacle.multipliers).refutes(study, lines)
  }

  outcome is :fit(_)
}

test "each outcome passes its check, whatever was asked before" (
  small: SmallStudy,
  toggles: List<SmallLine>,
) {
  study = small.study()
  var guided = Guided.new(study, 1)
  for lines in toggled_lines(study, toggles) { _ = agree(edit guided, study, lines) }
}

// Returns the whole ticks on each side, which are the same if it's on one.
fn ticks_around(end: Fraction) -> List<Integer?> {
  [Round.floor, :ceiling].map(round => end.numerator.div_rounded(end.denominator, round))
}

test "a quantity goes as far as the tableau lets it, to the tick" (small: SmallStudy) {
  study = small.study()
  lines = study.lines().difference(Set.of([1]))
  var guided = Guided.new(study, 1), simplex = Simplex.new(study)
  if not agree(edit guided, study, lines) { return }
  for way in [Way.up, :down] {
    expect guided.furthest(ranges_of(study, lines), 0, way).map(end => ticks_around(end))
      == simplex.furthest(ranges_of(study, lines), 0, way, Int.max_value())
        .map(end => ticks_around(end))
  }
}

test "a sliver beside an open end is found, though it's far narrower than the first nudge" {
  above_zero = Interval { low: End { at: Integer.from_int(0), is_open: true } }
  quantities = [Quantity { limits: above_zero }, Quantity { limits: between(0, 1) }]
  study = Study.new(quantities, [equation(1, [1_000_000, -1])])
  var guided = Guided.new(study, 1)
  expect agree(edit guided, study, study.lines())
}
