// Proves that a part's conflicts and corrections hold in the whole study.
part of findings

proof fn conflict_holds_in_whole(part: Part, whole: Study, lines: Set<Int>, rest: Set<Int>) {
  require part.is_cut_from(whole), whole.agrees(rest)
  require part.lines.has_all(lines), is_minimal_conflict(part.study, lines)
  claim is_minimal_conflict(whole, lines)

  parts.part_follows_whole(part, whole, lines, lines, 0, 0)
  prove every fewer: Set<Int> {
    if lines.has_all(fewer) and part.study.agrees(fewer) { whole.agrees(fewer) }
  } by {
    parts.whole_follows_part(part, whole, fewer, fewer, rest, 0, 0)
  }
}

proof fn reprints_as_in_whole(
  part: Part,
  whole: Study,
  finding: Finding,
  rest: Set<Int>,
  kept: Set<Int>,
) {
  require part.is_cut_from(whole), part.lines.has_all(finding.conflict), whole.agrees(rest)
  require every line: Int {
    kept.has(line) == (part.lines.has(line) and (rest.has(line) or finding.conflict.has(line)))
  }

  claim every line in finding.conflict {
    whole.has_figure_on(line) == part.study.has_figure_on(line)
  } by {
    parts.has_same_statement(part, whole, line)
  }

  claim every line in finding.conflict {
    every others: Set<Int> {
      every inner: Set<Int> {
        every steps: Steps {
          if finding.keeps(others, rest, line) and correction.leaves_out(inner, kept, line) {
            whole.agrees_if_printed(others, line, steps.count)
              == part.study.agrees_if_printed(inner, line, steps.count)
          }
        }
      }
    }
  } by {
    parts.part_follows_whole(part, whole, others, inner, line, steps.count)
    parts.whole_follows_part(part, whole, others, inner, rest, line, steps.count)
  }
}
