// The verdict on a file, with the rules in NOTES.md stated about the file's own lines.
part proofs/audit

import ./correction
import ./findings { Finding }
import ./meaning { Steps, can_be_true }
import ./paper { Paper }
import ./syntax { Line }
import ./verdict { Verdict }

// Whether these are the file's statements, no values make them all true, and without any one of
// them the others can all be true. `verdict.is_minimal_conflict` says the same of a study.
spec fn is_minimal_in_file(lines: [Line], conflict: Set<Int>) -> Bool {
  (every line in conflict { meaning.has_statement_on(line, lines) })
    and not can_be_true(lines, conflict)
    and every dropped in conflict {
      every rest: Set<Int> {
        if conflict.has_all(rest) and not rest.has(dropped) { can_be_true(lines, rest) }
      }
    }
}

pub fn examine(paper: Paper) -> Verdict {
  // Values that are offered make all the statements true at once, whichever you pick.
  claim if result is :consistent(values) {
    every kept: Set<Int> { paper.world_of(values).fits(paper.lines, kept) }
  }

  claim if result is :conflict(lines) { is_minimal_in_file(paper.lines, lines) }

  // The report's warning about ties relies on this.
  claim if result is :consistent(values) { verdict.is_fair_offer(paper.study, values) }

  verdict.judge(paper.study)
}

// Whether `others` has all of the file's statements but the corrected figure and the other
// conflicts.
spec fn are_the_others(
  others: Set<Int>,
  corrected: Int,
  finding: Finding,
  all: [Finding],
  lines: [Line],
) -> Bool {
  every line: Int {
    others.has(line)
      == (meaning.has_statement_on(line, lines)
        and line != corrected
        and (finding.conflict.has(line) or not findings.accuses(all, line)))
  }
}

// `first` is the conflict that `examine` found.
pub fn find_all(paper: Paper, first: Set<Int>) -> List<Finding> {
  proved require verdict.is_minimal_conflict(paper.study, first)
  claim any finding in result { finding.conflict == first }

  // Each conflict is real and minimal, and no two share a statement.
  claim every finding in result { is_minimal_in_file(paper.lines, finding.conflict) }
  claim findings.are_separate(result)

  // Without them, the rest agree.
  claim every rest: Set<Int> {
    if every line in rest {
      meaning.has_statement_on(line, paper.lines) and not findings.accuses(result, line)
    } {
      can_be_true(paper.lines, rest)
    }
  }

  // Only a conflict's printed figures are corrected, and each that's listed has a value.
  claim every finding in result {
    every it in finding.corrections {
      finding.conflict.has(it.line)
        and meaning.has_figure_on(it.line, paper.lines)
        and not it.span.is_empty()
    }
  }

  // Every correction works, and none is missed.
  claim every finding in result {
    every line in finding.conflict {
      every others: Set<Int> {
        if meaning.has_figure_on(line, paper.lines)
            and are_the_others(others, line, finding, result, paper.lines) {
          every steps: Steps {
            correction.offers(finding.corrections, line, steps.count)
              == meaning.can_be_true_if_printed(paper.lines, others, line, steps.count)
          }
        }
      }
    }
  }

  found = findings.find_all(paper.study, first)
  prove every finding in found { is_minimal_in_file(paper.lines, finding.conflict) } by {
    conflict_is_the_files(paper, finding.conflict)
  }

  found
}
