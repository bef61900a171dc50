// These tests run the real main on a simulated machine.
import server/scenarios { CommandResult, run_command, start_command, write_file }

fn with_tool(scene: fn()) { scenarios.run(main, autostart: false, scene) }

fn file_of(lines: [Str]) -> Text { lines.join("\n") + "\n" }

fn expect_report(study: [Str], exit_code: u8, printed: [Str], command: Str = "study") {
  write_file("study", file_of(study))
  expect run_command(command) == CommandResult { exit_code, stdout: file_of(printed) }
}

test "values are shown exactly, as fractions if need be" with scenarios {
  study = [
    "rounding half-up", "percent yes = 33%", "percent no = ?", "size n = 60", "total cost = 12.50",
    "20 = yes of n", "yes + no = 100%",
  ]
  with_tool(() => expect_report(study, 0, [
    "Consistent: these statements can all be true.",
    "",
    "figure  printed  could be",
    "yes     33%      100/3% (about 33.333333%)",
    "no      ?        200/3% (about 66.666667%)",
    "cost    12.50    12.5",
  ]))
}

test "the decimal beside a fraction rounds back too" with scenarios {
  with_tool(() => {
    expect_report(["rounding half-up", "percent a = 12%", "125000 = a of 1000001"], 0, [
      "Consistent: these statements can all be true.",
      "",
      "figure  printed  could be",
      "a       12%      12500000/1000001% (about 12.49999%)",
    ])
    expect_report(["rounding up", "percent a = 1%", "1 = a of 3000001"], 0, [
      "Consistent: these statements can all be true.",
      "",
      "figure  printed  could be",
      "a       1%       100/3000001% (about 0.00003%)",
    ])
  })
}

test "printed values that fit are kept, even beside a figure that wasn't printed" with scenarios {
  study = [
    "rounding half-up",
    "percent a = 30%",
    "percent b = 45%",
    "percent other = ?",
    "a + b + other = 100%",
  ]
  with_tool(() => expect_report(study, 0, [
    "Consistent: these statements can all be true.",
    "",
    "figure  printed  could be",
    "a       30%      30%",
    "b       45%      45%",
    "other   ?        25%",
  ]))
}

test "a conflict shows its ranges and sizes, and nothing else" with scenarios {
  study = [
    "rounding half-even",
    "size men = 300",
    "size women = 100",
    "size others = 7",
    "percent m = 10.0%  # Table 1",
    "percent w = 50.1%",
    "percent all = 30%",
    "percent rest = 70%",
    "all + rest = 100%",
    "all = average(m by men, w by women)",
  ]
  with_tool(() => expect_report(study, 1, [
    "Conflict: these 4 statements can't all be true. Drop any one, and the others can.",
    "",
    "line 5: percent m = 10.0%  (rounding half-even, so 9.95% <= m <= 10.05%)",
    "line 6: percent w = 50.1%  (rounding half-even, so 50.05% < w < 50.15%)",
    "line 7: percent all = 30%  (rounding half-even, so 29.5% <= all <= 30.5%)",
    "line 10: all = average(m by men, w by women)",
    "",
    "Taken as given:",
    "line 2: size men = 300",
    "line 3: size women = 100",
  ]))
}

test "a conflict names the limits that it may rely on" with scenarios {
  with_tool(() => {
    expect_report(["rounding down", "total part = 12", "total rest = 3", "part + rest = 10"], 1, [
      "Conflict: these 2 statements can't all be true. Drop any one, and the others can.",
      "",
      "line 2: total part = 12  (rounding down, so 12 <= part < 13)",
      "line 4: part + rest = 10",
      "",
      "Taken as given:",
      "line 3: rest is a total, so 0 <= rest",
    ])
    expect_report(["rounding half-up", "percent a = 101%"], 1, [
      "Conflict: this statement can't be true.",
      "",
      "line 2: percent a = 101%  (rounding half-up, so 100.5% <= a < 101.5%)",
      "",
      "Taken as given:",
      "line 2: a is a percent, so 0% <= a <= 100%",
    ])
  })
}

test "a figure with a step is dropped by changing its value to ?" with scenarios {
  with_tool(() => expect_report(["rounding half-up", "total a = ? step 1000", "a = 1234"], 0, [
    "Consistent: these statements can all be true.",
    "",
    "figure  printed  could be",
    "a       ?        1234",
  ]))
}

test "a study can come from standard input" with scenarios {
  with_tool(() => {
    expect run_command(each("", "-"), input: "size n = 3\n1 + 2 = n")
      == CommandResult { stdout: "Consistent: these statements can all be true.\n" }
  })
}

fn refusal(message: Str) -> CommandResult {
  CommandResult { exit_code: 2, stderr: "addsup: {message}\n" }
}

test "a file that isn't understood gets no verdict" with scenarios {
  with_tool(() => {
    expect run_command("missing") == refusal(`"missing": no such file or folder`)
    expect run_command("", input: "\na = 1") == refusal("line 2: a isn't declared")
    expect run_command("", input: "# nothing")
      == refusal("there are no printed figures or relationships to check")
    write_file("latin", [u8(0xe9)])
    expect run_command("latin") == refusal("the study isn't UTF-8 text")
    expect not run_command("", input: "a = \u{1b}[2J").stderr.has(0x1b)
  })
}

test "an unusual line break doesn't hide statements in a comment" with scenarios {
  with_tool(() => {
    impossible = "rounding half-up\npercent a = 60% # Table 1\rpercent b = 60%\ra + b = 100%\r"
    expect run_command("", input: impossible)
      == refusal("line 2: only LF or CR LF can end a line, but found U+000D")
    honest = "rounding half-up\n# Table 2\u{2028}rounding down\npercent a = 12%\n1 = a of 8\n"
    expect run_command("", input: honest)
      == refusal("line 2: only LF or CR LF can end a line, but found U+2028")
  })
}

test "a report that's lost isn't taken for a verdict" with scenarios {
  with_tool(() => {
    write_file("study", "1 = 1")
    process = start_command("study")
    process.close_output()
    expect process.wait_for_exit(1m) == 3
  })
}

test "a damaged study gets a report or a mistake" (position: u16, new_byte: Ascii?) {
  var input = file_of([
    "rounding half-up",
    "size n = 60",
    "percent a = 45.5%",
    "change b = ?",
    "total c = 30 step 5",
    "a - b = -1.5%",
    "c = a of n",
    "a = average(b by n, 40% by 7)",
  ]).into_bytes()
  index = Int(position) % input.size
  if new_byte is some(byte) { input[index] = byte } else { _ = input.remove(index) }
  written = paper.read(input.utf8_lossy()) catch _ { return }
  expect report.describe(written, audit.examine(written)).starts_with("Con")
}

fn expect_all(study: [Str], printed: [Str]) { expect_report(study, 1, printed, "--all study") }

test "--all reports every conflict, in order of their lowest lines" with scenarios {
  study = [
    "rounding half-up",
    "smoker + former + never = 100%",
    "percent male = 48.2%",
    "percent female = 52.8%",
    "male + female = 100%",
    "percent urban = 67%",
    "percent rural = 33%",
    "urban + rural = 100%",
    "percent smoker = 21%",
    "percent former = 13%",
    "percent never = 48%",
  ]
  with_tool(() => expect_all(study, [
    "Conflict: these 4 statements can't all be true. Drop any one, and the others can.",
    "",
    "line 2: smoker + former + never = 100%",
    "line 9: percent smoker = 21%  (rounding half-up, so 20.5% <= smoker < 21.5%)",
    "line 10: percent former = 13%  (rounding half-up, so 12.5% <= former < 13.5%)",
    "line 11: percent never = 48%  (rounding half-up, so 47.5% <= never < 48.5%)",
    "",
    "Conflict: these 3 statements can't all be true. Drop any one, and the others can.",
    "",
    "line 3: percent male = 48.2%  (rounding half-up, so 48.15% <= male < 48.25%)",
    "line 4: percent female = 52.8%  (rounding half-up, so 52.75% <= female < 52.85%)",
    "line 5: male + female = 100%",
    "",
    "2 separate conflicts. Without their statements, the rest agree.",
  ]))
}

test "--all changes nothing for a consistent study or a refused file" with scenarios {
  with_tool(() => {
    start = "rounding half-up\npercent a = 30%\npercent b = 45%\npercent other = ?\n"
    consistent = "{start}a + b + other = 100%\n"
    expect run_command("--all", input: consistent) == run_command("", input: consistent)
    expect run_command("--all", input: consistent).exit_code == 0
    refused = "rounding half-up\npercent a = 60%\npercent b = 60%\na + b = 100%\na + c = 100%\n"
    expect run_command("--all", input: refused) == refusal("line 5: c isn't declared")
  })
}
