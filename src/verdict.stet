// Reaches a verdict on a study. The solver proposes each answer, and it only counts once its
// evidence has passed a proved check.
import ./fit { Values }
import ./needed { Conflict }
import ./parts
import ./solver { Solver }
import ./study { Point, Study }

pub type Verdict = consistent(Values) | conflict(lines: Set<Int>)

// Whether these are statements that no values fit, and all of them are needed for that.
pub spec fn is_minimal_conflict(study: Study, lines: Set<Int>) -> Bool {
  (every line in lines { study.has_statement_on(line) })
    and not study.agrees(lines)
    and every dropped in lines { study.agrees_without(lines, dropped) }
}

// Whether the statements would agree if `rounding half-up` took the assumed rule's place.
pub spec fn agrees_half_up(study: Study) -> Bool {
  any point: Point {
    study.is_fit_by(study.lines(), point) and study.rounds_half_up(point)
  }
}

// Whether the values fit, and only have a tie that went toward zero if all that fit do.
pub spec fn is_fair_offer(study: Study, values: Values) -> Bool {
  study.is_fit_by(study.lines(), values.point())
    and study.rounds_half_up(values.point()) == agrees_half_up(study)
}

pub fn judge(study: Study) -> Verdict {
  claim if result is :consistent(values) { is_fair_offer(study, values) }
  claim if result is :conflict(lines) { is_minimal_conflict(study, lines) }

  // The harm: a study whose figures could all be true is never accused. It follows from the claim
  // above, but is stated apart so that a slip in `is_minimal_conflict` couldn't lose it.
  claim if study.agrees(study.lines()) { result is :consistent(_) }

  // Nor is rounding offered as the explanation for figures that fit without it.
  claim every point: Point {
    if study.is_fit_by(study.lines(), point) and study.is_as_printed(point) {
      result is :consistent(values) and study.is_as_printed(values.point())
    }
  }

  unrounded = study.unrounded()
  var solver = Solver.new(unrounded)
  if decide(edit solver, unrounded, study.lines()) is :consistent(values) {
    return :consistent(values)
  }

  // The solver favors the ends of ranges, so it would offer 42.5% for 42% when there's no need to.
  if study.assumes_a_rule() {
    half_up = study.with_half_up()
    solver = Solver.new(half_up)
    if decide(edit solver, half_up, study.lines()) is :consistent(values) {
      return :consistent(values)
    }
  }

  solver = Solver.new(study)
  match take decide(edit solver, study, study.lines()) {
    :consistent(values) => :consistent(values)
    :conflict(lines) => :conflict(minimize(edit solver, study, lines))
  }
}

// Tries the conflict without each of its lines in turn, and drops those that it doesn't need.
pub fn minimize(edit solver: Solver, study: Study, conflict: Set<Int>) -> Set<Int> {
  proved require not study.agrees(conflict)
  claim conflict.has_all(result) and not study.agrees(result)
  claim every dropped in result { study.agrees_without(result, dropped) }

  candidates = conflict.keys()
  users = parts.users_of_quantities(study)
  var kept = copy conflict, needed = Set<Int>()
  for at, line in candidates {
    invariant conflict.has_all(kept) and not study.agrees(kept)
    invariant every dropped in needed { study.agrees_without(kept, dropped) }
    invariant every tried in candidates[..at] { needed.has(tried) or not kept.has(tried) }

    if needed.has(line) { continue }
    var others = copy kept
    _ = others.swap_remove(line)
    match take decide(edit solver, study, others) {
      :conflict(_) => kept = others
      :consistent(values) => Conflict { study, users, lines: kept }.add_needed(
        edit needed,
        line,
        proof_only(others),
        values,
      )
    }
  }

  kept
}

// Decides whether the statements on these lines agree. A conflict may have lines to spare.
pub fn decide(edit solver: Solver, study: Study, lines: Set<Int>) -> Verdict {
  claim match result {
    :consistent(values) => study.is_fit_by(lines, values.point()) and study.agrees(lines)
    :conflict(used) => lines.has_all(used) and not study.agrees(used) and not study.agrees(lines)
  }

  match take solver.propose(study, lines) {
    :fit(values) => {
      if not values.fit(study, lines) { panic("the solver's values don't fit") }
      :consistent(values)
    }
    :conflict(used, refutation) => {
      if not (lines.has_all(used) and refutation.refutes(study, used)) {
        panic("the solver's refutation doesn't hold")
      }

      :conflict(used)
    }
  }
}
