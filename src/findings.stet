// Finds all that's wrong with a study, as minimal conflicts that share no statement.
import ./correction { Correction, corrections }
import ./parts { Part, split }
import ./simplex { Solver }
import ./study { Study }
import ./verdict { decide, minimize }

// The corrections are tried with the other conflicts dropped.
pub data Finding { conflict: Set<Int>, corrections: List<Correction> }

// `first` is a minimal conflict, which will be one of those that are returned.
pub fn find_all(study: Study, first: Set<Int>) -> List<Finding> {
  parts = split(study)
  home =
    parts.find_where(part => part.lines.has_all(first)) else panic("the conflict isn't minimal")
  var solvers = parts.map(part => Solver.new(part.study))
  var conflicts: List<Placed> = [Placed { part: home, lines: first }]
  var rest = study.lines().difference(first)
  for at, part in parts {
    while next_conflict(edit solvers[at], part, rest) is some(lines) {
      rest.remove_all(lines)
      conflicts.push(Placed { part: at, lines })
    }
  }

  var findings = List<Finding>()
  for Placed { part: at, lines } in conflicts {
    part = parts[at]
    kept = part.lines.filter(line => rest.has(line) or lines.has(line))
    findings.push(Finding {
      conflict: lines,
      corrections: corrections(edit solvers[at], part.study, lines, kept),
    })
  }

  findings
}

// A conflict, and the position of the part that it's in.
data Placed { part: Size, lines: Set<Int> }

// Returns a minimal conflict among those of the part's statements that are in `rest`.
fn next_conflict(edit solver: Solver, part: Part, rest: Set<Int>) -> Set<Int>? {
  kept = part.lines.filter(line => rest.has(line))
  :conflict(lines) = decide(edit solver, part.study, kept) else return none
  minimize(edit solver, part.study, lines)
}
