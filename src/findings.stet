// Finds all that's wrong with a study, as minimal conflicts that share no statement.
import ./correction { Correction, corrections }
import ./simplex { Solver }
import ./study { Study }
import ./verdict { decide, minimize }

// The corrections are tried with the other conflicts dropped.
pub data Finding { conflict: Set<Int>, corrections: List<Correction> }

// `first` is a minimal conflict, which will be one of those that are returned.
pub fn find_all(study: Study, first: Set<Int>) -> List<Finding> {
  var solver = Solver.new(study), rest = study.lines().difference(first)
  conflicts = [first] + remove_conflicts(edit solver, study, edit rest)
  conflicts.map(conflict => Finding {
    conflict,
    corrections: corrections(edit solver, study, conflict, conflict.union(rest)),
  })
}

// Takes one minimal conflict after another out of `rest`, until what's left agrees.
fn remove_conflicts(edit solver: Solver, study: Study, edit rest: Set<Int>) -> List<Set<Int>> {
  var conflicts = List<Set<Int>>()
  while decide(edit solver, study, rest) is :conflict(lines) {
    conflict = minimize(edit solver, study, lines)
    rest.remove_all(conflict)
    conflicts.push(conflict)
  }

  conflicts
}
