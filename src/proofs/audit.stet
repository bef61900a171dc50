// Proves that a minimal conflict of the study is one of the file.
part of audit

proof fn conflict_is_the_files(paper: Paper, conflict: Set<Int>) {
  require verdict.is_minimal_conflict(paper.study, conflict)
  claim is_minimal_in_file(paper.lines, conflict)
}
