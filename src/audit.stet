// The verdict on a file, with the rules in NOTES.md stated about the file's own lines.
import ./findings { Finding }
import ./meaning { can_be_true }
import ./paper { Paper }
import ./verdict { Verdict }

pub fn examine(paper: Paper) -> Verdict {
  // Values that are offered make all the statements true at once, whichever you pick.
  claim if result is :consistent(values) {
    every kept: Set<Int> { paper.world_of(values).fits(paper.lines, kept) }
  }

  // A conflict is made of the file's statements, and no values make them all true.
  claim if result is :conflict(lines) {
    (every line in lines { meaning.has_statement_on(line, paper.lines) })
      and not can_be_true(paper.lines, lines)
  }

  // Without any one of them, the others can all be true.
  claim if result is :conflict(lines) {
    every dropped in lines {
      every rest: Set<Int> {
        if lines.has_all(rest) and not rest.has(dropped) { can_be_true(paper.lines, rest) }
      }
    }
  }

  verdict.judge(paper.study)
}

// `first` is the conflict that `examine` found.
pub fn find_all(paper: Paper, first: Set<Int>) -> List<Finding> {
  findings.find_all(paper.study, first)
}
