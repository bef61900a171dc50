// Finds all that's wrong with a study, as minimal conflicts that share no statement.
part proofs/findings

import ./correction { Correction, corrections, offers }
import ./meaning { Steps }
import ./parts { Part, split }
import ./solver { Solver }
import ./study { Study }
import ./verdict { decide, is_minimal_conflict, minimize }

// The corrections are tried with the other conflicts dropped.
pub data Finding { conflict: Set<Int>, corrections: List<Correction> }

pub spec fn are_separate(findings: [Finding]) -> Bool {
  every at, finding in findings {
    every before, earlier in findings {
      before >= at or every line in finding.conflict { not earlier.conflict.has(line) }
    }
  }
}

pub spec fn accuses(findings: [Finding], line: Int) -> Bool {
  any finding in findings { finding.conflict.has(line) }
}

// Whether `others` has the lines of the conflict and of `rest`, apart from the one being corrected.
pub spec fn Finding.keeps(self, others: Set<Int>, rest: Set<Int>, corrected: Int) -> Bool {
  every line: Int {
    others.has(line) == (line != corrected and (@conflict.has(line) or rest.has(line)))
  }
}

// Whether values are offered only for the conflict's figures, and are just those that would fit.
pub spec fn Finding.is_exact(self, study: Study, rest: Set<Int>) -> Bool {
  (every it in @corrections {
    @conflict.has(it.line) and study.has_figure_on(it.line) and not it.span.is_empty()
  })
    and every line in @conflict {
      every others: Set<Int> {
        if study.has_figure_on(line) and @keeps(others, rest, line) {
          every steps: Steps {
            offers(@corrections, line, steps.count)
              == study.agrees_if_printed(others, line, steps.count)
          }
        }
      }
    }
}

// `first` is a minimal conflict, which will be one of those that are returned.
pub fn find_all(study: Study, first: Set<Int>) -> List<Finding> {
  proved require is_minimal_conflict(study, first)
  claim result.size > 0 and result[0].conflict == first
  claim are_separate(result)
    and every finding in result { is_minimal_conflict(study, finding.conflict) }
  claim any rest: Set<Int> {
    (every line: Int {
      rest.has(line) == (study.has_statement_on(line) and not accuses(result, line))
    })
      and study.agrees(rest)
      and every finding in result { finding.is_exact(study, rest) }
  }

  parts = split(study)
  var solvers = parts.map(part => Solver.new(part.study))
  Sorted { conflicts, rest } = sort_out(edit solvers, study, parts, first)
  var solver = Solver.new(study)
  if decide(edit solver, study, rest) is :conflict(_) {
    panic("a conflict is in none of the parts")
  }

  var findings = List<Finding>()
  for done, Placed { part: at, lines } in conflicts {
    invariant findings.size == done
    invariant every number, finding in findings {
      identical(finding.conflict, conflicts[number].lines)
    }

    // What's found in a part is true of the whole study.
    invariant every finding in findings {
      is_minimal_conflict(study, finding.conflict) and finding.is_exact(study, rest)
    }

    if done > 0 {
      proof conflict_holds_in_whole(parts[at], study, lines, rest)
    }

    findings.push(explain(edit solvers[at], parts[at], proof_only(study), lines, rest))
  }

  findings
}

// A conflict, and the position of the part that it's in.
data Placed { part: Size, lines: Set<Int> }

data Sorted { conflicts: List<Placed>, rest: Set<Int> }

// Whether each statement is in just one of the conflicts, or else in `rest`. The conflicts after
// the first are minimal within their parts.
spec fn is_sorted_out(conflicts: [Placed], rest: Set<Int>, study: Study, parts: [Part]) -> Bool {
  (every line: Int {
    rest.has(line)
      == (study.has_statement_on(line) and not any it in conflicts { it.lines.has(line) })
  })
    and (every at, it in conflicts {
      every before, earlier in conflicts {
        before >= at or every line in it.lines { not earlier.lines.has(line) }
      }
    })
    and every at, it in conflicts {
      it.part < parts.size
        and parts[it.part].lines.has_all(it.lines)
        and (at == 0 or is_minimal_conflict(parts[it.part].study, it.lines))
    }
}

// Takes one conflict after another out of each part, until what's left of it agrees.
fn sort_out(edit solvers: List<Solver>, study: Study, parts: [Part], first: Set<Int>) -> Sorted {
  claim result.conflicts.size > 0 and identical(result.conflicts[0].lines, first)
  claim is_sorted_out(result.conflicts, result.rest, study, parts)

  home =
    parts.find_where(part => part.lines.has_all(first)) else panic("the conflict isn't minimal")
  var conflicts: List<Placed> = [Placed { part: home, lines: first }]
  var rest = study.lines().difference(first)
  for at, part in parts {
    invariant conflicts.size > 0 and identical(conflicts[0].lines, first)
    invariant is_sorted_out(conflicts, rest, study, parts)

    while next_conflict(edit solvers[at], part, rest) is some(lines) {
      invariant conflicts.size > 0 and identical(conflicts[0].lines, first)
      invariant is_sorted_out(conflicts, rest, study, parts)

      rest.remove_all(lines)
      conflicts.push(Placed { part: at, lines })
    }
  }

  Sorted { conflicts, rest }
}

// Returns a minimal conflict among those of the part's statements that are in `rest`.
fn next_conflict(edit solver: Solver, part: Part, rest: Set<Int>) -> Set<Int>? {
  claim if result is some(lines) {
    rest.has_all(lines) and part.lines.has_all(lines) and is_minimal_conflict(part.study, lines)
  }

  kept = part.lines.filter(line => rest.has(line))
  :conflict(lines) = decide(edit solver, part.study, kept) else return none
  minimize(edit solver, part.study, lines)
}

fn explain(
  edit solver: Solver,
  part: Part,
  whole: ProofOnly<Study>,
  conflict: Set<Int>,
  rest: Set<Int>,
) -> Finding {
  proved require part.is_cut_from(whole) and part.lines.has_all(conflict) and whole.agrees(rest)
  claim identical(result.conflict, conflict) and result.is_exact(whole, rest)

  kept = part.lines.filter(line => rest.has(line) or conflict.has(line))
  finding = Finding { conflict, corrections: corrections(edit solver, part.study, conflict, kept) }
  proof reprints_as_in_whole(part, whole, finding, rest, kept)
  finding
}
