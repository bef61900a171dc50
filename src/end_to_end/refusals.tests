// Files that get no verdict.
import server/scenarios { run_command, write_file }
import ../audit
import ../main { file_of, refusal, with_tool }
import ../paper
import ../report

test "a file that isn't understood gets no verdict" with scenarios {
  with_tool(() => {
    expect run_command("missing") == refusal(`"missing": no such file or folder`)
    expect run_command("", input: "\na = 1") == refusal("line 2: a isn't declared")
    expect run_command("", input: "# nothing")
      == refusal("there are no printed figures or relationships to check")
    write_file("latin", [u8(0xe9)])
    expect run_command("latin") == refusal("the study isn't UTF-8 text")
    expect not run_command("", input: "a = \u{1b}[2J").stderr.has(0x1b)
  })
}

test "an unusual line break doesn't hide statements in a comment" with scenarios {
  with_tool(() => {
    impossible = "rounding half-up\npercent a = 60% # Table 1\rpercent b = 60%\ra + b = 100%\r"
    expect run_command("", input: impossible)
      == refusal("line 2: only LF or CR LF can end a line, but found U+000D")
    honest = "rounding half-up\n# Table 2\u{2028}rounding down\npercent a = 12%\n1 = a of 8\n"
    expect run_command("", input: honest)
      == refusal("line 2: only LF or CR LF can end a line, but found U+2028")
  })
}

test "a damaged study gets a report or a mistake" (position: u16, new_byte: Ascii?) {
  var input = file_of([
    "rounding half-up",
    "size n = 60",
    "percent a = 45.5%",
    "change b = ?",
    "total c = 30 step 5",
    "a - b = -1.5%",
    "c = a of n",
    "a = average(b by n, 40% by 7)",
  ]).into_bytes()
  index = Int(position) % input.size
  if new_byte is some(byte) { input[index] = byte } else { _ = input.remove(index) }
  written = paper.read(input.utf8_lossy()) catch _ { return }
  expect report.describe(written, audit.examine(written)).starts_with("Con")
}

test "an average of empty subgroups is refused" with scenarios {
  study = ["size nobody = 0", "percent a = 10%", "percent all = 10%", "all = average(a by nobody)"]
  with_tool(() => {
    expect run_command("", input: file_of(study))
      == refusal("line 4: these subgroups are all empty, so they have no average")
  })
}

test "percentages can't add up to a plain number" with scenarios {
  study = ["percent a = 45%", "percent b = 55%", "a + b = 100"]
  with_tool(() => {
    expect run_command("", input: file_of(study))
      == refusal("line 3: 100 is a plain number, where a percentage is needed")
  })
}
