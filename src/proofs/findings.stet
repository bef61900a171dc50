// Proves that a minimal conflict of a part is one of the whole study.
part of findings

proof fn conflict_holds_in_whole(part: Part, whole: Study, lines: Set<Int>, rest: Set<Int>) {
  require part.is_cut_from(whole), whole.agrees(rest)
  require part.lines.has_all(lines), is_minimal_conflict(part.study, lines)
  claim is_minimal_conflict(whole, lines)

  parts.part_follows_whole(part, whole, lines, lines, 0, 0)
  prove every fewer: Set<Int> {
    if lines.has_all(fewer) and part.study.agrees(fewer) { whole.agrees(fewer) }
  } by {
    parts.whole_follows_part(part, whole, fewer, fewer, rest, 0, 0)
  }
}
