// These tests run the real main on a simulated machine.
import server/scenarios { CommandResult, run_command, start_command, write_file }

const tie_warning = "This needs an exact tie to have been rounded toward zero. With rounding half-up, these statements conflict."

fn with_tool(scene: fn()) { scenarios.run(main, autostart: false, scene) }

fn file_of(lines: [Str]) -> Text { lines.join("\n") + "\n" }

fn expect_report(study: [Str], exit_code: u8, printed: [Str], command: Str = "study") {
  write_file("study", file_of(study))
  expect run_command(command) == CommandResult { exit_code, stdout: file_of(printed) }
}

test "values are shown exactly, as fractions if need be" with scenarios {
  study = [
    "rounding half-up", "percent yes = 33%", "percent no = ?", "size n = 60", "total cost = 12.50",
    "20 = yes of n", "yes + no = 100%",
  ]
  with_tool(() => expect_report(study, 0, [
    "Consistent: these statements can all be true.",
    "",
    "figure  printed  could be",
    "yes     33%      100/3% (about 33.333333%)",
    "no      ?        200/3% (about 66.666667%)",
    "cost    12.50    12.5",
  ]))
}

test "the decimal beside a fraction rounds back too" with scenarios {
  with_tool(() => {
    expect_report(["rounding half-up", "percent a = 12%", "125000 = a of 1000001"], 0, [
      "Consistent: these statements can all be true.",
      "",
      "figure  printed  could be",
      "a       12%      12500000/1000001% (about 12.49999%)",
    ])
    expect_report(["rounding up", "percent a = 1%", "1 = a of 3000001"], 0, [
      "Consistent: these statements can all be true.",
      "",
      "figure  printed  could be",
      "a       1%       100/3000001% (about 0.00003%)",
    ])
  })
}

test "printed values that fit are kept, even beside a figure that wasn't printed" with scenarios {
  study = [
    "rounding half-up",
    "percent a = 30%",
    "percent b = 45%",
    "percent other = ?",
    "a + b + other = 100%",
  ]
  with_tool(() => expect_report(study, 0, [
    "Consistent: these statements can all be true.",
    "",
    "figure  printed  could be",
    "a       30%      30%",
    "b       45%      45%",
    "other   ?        25%",
  ]))
}

test "a conflict shows its ranges and sizes, and nothing else" with scenarios {
  study = [
    "rounding half-even",
    "size men = 300",
    "size women = 100",
    "size others = 7",
    "percent m = 10.0%  # Table 1",
    "percent w = 50.1%",
    "percent all = 30%",
    "percent rest = 70%",
    "all + rest = 100%",
    "all = average(m by men, w by women)",
  ]
  with_tool(() => expect_report(study, 1, [
    "Conflict: these 4 statements can't all be true. Drop any one, and the others can.",
    "",
    "line 5: percent m = 10.0%  (rounding half-even, so 9.95% <= m <= 10.05%)",
    "line 6: percent w = 50.1%  (rounding half-even, so 50.05% < w < 50.15%)",
    "line 7: percent all = 30%  (rounding half-even, so 29.5% <= all <= 30.5%)",
    "line 10: all = average(m by men, w by women)",
    "",
    "Taken as given:",
    "line 2: size men = 300",
    "line 3: size women = 100",
  ]))
}

test "a conflict names the limits that it may rely on" with scenarios {
  with_tool(() => {
    expect_report(["rounding down", "total part = 12", "total rest = 3", "part + rest = 10"], 1, [
      "Conflict: these 2 statements can't all be true. Drop any one, and the others can.",
      "",
      "line 2: total part = 12  (rounding down, so 12 <= part < 13)",
      "line 4: part + rest = 10",
      "",
      "Taken as given:",
      "line 3: rest is a total, so 0 <= rest",
    ])
    expect_report(["rounding half-up", "percent a = 101%"], 1, [
      "Conflict: this statement can't be true.",
      "",
      "line 2: percent a = 101%  (rounding half-up, so 100.5% <= a < 101.5%)",
      "",
      "Taken as given:",
      "line 2: a is a percent, so 0% <= a <= 100%",
    ])
  })
}

test "a figure with a step is dropped by changing its value to ?" with scenarios {
  with_tool(() => expect_report(["rounding half-up", "total a = ? step 1000", "a = 1234"], 0, [
    "Consistent: these statements can all be true.",
    "",
    "figure  printed  could be",
    "a       ?        1234",
  ]))
}

test "a study can come from standard input" with scenarios {
  with_tool(() => {
    expect run_command(each("", "-"), input: "size n = 3\n1 + 2 = n")
      == CommandResult { stdout: "Consistent: these statements can all be true.\n" }
  })
}

fn refusal(message: Str) -> CommandResult {
  CommandResult { exit_code: 2, stderr: "addsup: {message}\n" }
}

test "a file that isn't understood gets no verdict" with scenarios {
  with_tool(() => {
    expect run_command("missing") == refusal(`"missing": no such file or folder`)
    expect run_command("", input: "\na = 1") == refusal("line 2: a isn't declared")
    expect run_command("", input: "# nothing")
      == refusal("there are no printed figures or relationships to check")
    write_file("latin", [u8(0xe9)])
    expect run_command("latin") == refusal("the study isn't UTF-8 text")
    expect not run_command("", input: "a = \u{1b}[2J").stderr.has(0x1b)
  })
}

test "an unusual line break doesn't hide statements in a comment" with scenarios {
  with_tool(() => {
    impossible = "rounding half-up\npercent a = 60% # Table 1\rpercent b = 60%\ra + b = 100%\r"
    expect run_command("", input: impossible)
      == refusal("line 2: only LF or CR LF can end a line, but found U+000D")
    honest = "rounding half-up\n# Table 2\u{2028}rounding down\npercent a = 12%\n1 = a of 8\n"
    expect run_command("", input: honest)
      == refusal("line 2: only LF or CR LF can end a line, but found U+2028")
  })
}

test "a report that's lost isn't taken for a verdict" with scenarios {
  with_tool(() => {
    write_file("study", "1 = 1")
    process = start_command("study")
    process.close_output()
    expect process.wait_for_exit(1m) == 3
  })
}

test "a damaged study gets a report or a mistake" (position: u16, new_byte: Ascii?) {
  var input = file_of([
    "rounding half-up",
    "size n = 60",
    "percent a = 45.5%",
    "change b = ?",
    "total c = 30 step 5",
    "a - b = -1.5%",
    "c = a of n",
    "a = average(b by n, 40% by 7)",
  ]).into_bytes()
  index = Int(position) % input.size
  if new_byte is some(byte) { input[index] = byte } else { _ = input.remove(index) }
  written = paper.read(input.utf8_lossy()) catch _ { return }
  expect report.describe(written, audit.examine(written)).starts_with("Con")
}

fn expect_all(study: [Str], printed: [Str]) { expect_report(study, 1, printed, "--all study") }

test "--all corrects only the figures that the rest of the table doesn't clear" with scenarios {
  study = [
    "rounding half-up",
    "",
    "size men = 120",
    "size women = 80",
    "",
    "percent yes = 42%",
    "percent no = 35%",
    "percent unsure = 22%",
    "yes + no + unsure = 100%      # only 99% as printed",
    "",
    "percent men_yes = 54.0%",
    "percent women_yes = 38.8%",
    "yes = average(men_yes by men, women_yes by women)",
  ]
  with_tool(() => expect_all(study, [
    "Conflict: these 4 statements can't all be true. Drop any one, and the others can.",
    "",
    "line 6: percent yes = 42%  (rounding half-up, so 41.5% <= yes < 42.5%)",
    "line 11: percent men_yes = 54.0%  (rounding half-up, so 53.95% <= men_yes < 54.05%)",
    "line 12: percent women_yes = 38.8%  (rounding half-up, so 38.75% <= women_yes < 38.85%)",
    "line 13: yes = average(men_yes by men, women_yes by women)",
    "",
    "Taken as given:",
    "line 3: size men = 120",
    "line 4: size women = 80",
    "",
    "Any one of these would explain it:",
    "line 11: men_yes would fit if printed as 44.1% to 45.0%",
    "line 12: women_yes would fit if printed as 23.9% to 25.3%",
    "",
    "1 conflict. Without its statements, the rest agree.",
  ]))
}

test "--all reports every conflict, in order of their lowest lines" with scenarios {
  study = [
    "rounding half-up",
    "smoker + former + never = 100%",
    "percent male = 48.2%",
    "percent female = 52.8%",
    "male + female = 100%",
    "percent urban = 67%",
    "percent rural = 33%",
    "urban + rural = 100%",
    "percent smoker = 21%",
    "percent former = 13%",
    "percent never = 48%",
  ]
  with_tool(() => expect_all(study, [
    "Conflict: these 4 statements can't all be true. Drop any one, and the others can.",
    "",
    "line 2: smoker + former + never = 100%",
    "line 9: percent smoker = 21%  (rounding half-up, so 20.5% <= smoker < 21.5%)",
    "line 10: percent former = 13%  (rounding half-up, so 12.5% <= former < 13.5%)",
    "line 11: percent never = 48%  (rounding half-up, so 47.5% <= never < 48.5%)",
    "",
    "Any one of these would explain it:",
    "line 9: smoker would fit if printed as 38% to 40%",
    "line 10: former would fit if printed as 30% to 32%",
    "line 11: never would fit if printed as 65% to 67%",
    "",
    "Conflict: these 3 statements can't all be true. Drop any one, and the others can.",
    "",
    "line 3: percent male = 48.2%  (rounding half-up, so 48.15% <= male < 48.25%)",
    "line 4: percent female = 52.8%  (rounding half-up, so 52.75% <= female < 52.85%)",
    "line 5: male + female = 100%",
    "",
    "Any one of these would explain it:",
    "line 3: male would fit if printed as 47.2% to 47.3%",
    "line 4: female would fit if printed as 51.8% to 51.9%",
    "",
    "2 separate conflicts. Without their statements, the rest agree.",
  ]))
}

test "corrections follow each figure's rule, step and limits" with scenarios {
  study = [
    "rounding half-even",
    "percent a = 31%",
    "percent b = 68%",
    "a + b = 100%",
    "rounding floor",
    "total spent = 12000 step 1000",
    "total staff = 15500 step 500",
    "total other = ?",
    "spent = staff + other",
    "size n = 120",
    "55 = 45.8% of n",
    "percent lost = 104.0%",
  ]
  with_tool(() => expect_all(study, [
    "Conflict: these 3 statements can't all be true. Drop any one, and the others can.",
    "",
    "line 2: percent a = 31%  (rounding half-even, so 30.5% < a < 31.5%)",
    "line 3: percent b = 68%  (rounding half-even, so 67.5% <= b <= 68.5%)",
    "line 4: a + b = 100%",
    "",
    "Any one of these would explain it:",
    "line 2: a would fit if printed as 32%",
    "line 3: b would fit if printed as 69%",
    "",
    "Conflict: these 3 statements can't all be true. Drop any one, and the others can.",
    "",
    "line 6: total spent = 12000 step 1000  (rounding floor, so 12000 <= spent < 13000)",
    "line 7: total staff = 15500 step 500  (rounding floor, so 15500 <= staff < 16000)",
    "line 9: spent = staff + other",
    "",
    "Taken as given:",
    "line 8: other is a total, so 0 <= other",
    "",
    "Any one of these would explain it:",
    "line 6: spent would fit if printed as 15000 or more",
    "line 7: staff would fit if printed as 0 to 12500",
    "",
    "Conflict: this statement can't be true.",
    "",
    "line 11: 55 = 45.8% of n  (numbers written here are taken as exact, not as rounded)",
    "",
    "Taken as given:",
    "line 10: size n = 120",
    "",
    "No single figure explains it.",
    "",
    "Conflict: this statement can't be true.",
    "",
    "line 12: percent lost = 104.0%  (rounding floor, so 104% <= lost < 104.1%)",
    "",
    "Taken as given:",
    "line 12: lost is a percent, so 0% <= lost <= 100%",
    "",
    "Any one of these would explain it:",
    "line 12: lost would fit if printed as 0.0% to 100.0%",
    "",
    "4 separate conflicts. Without their statements, the rest agree.",
  ]))
}

test "--all says when no single figure explains a conflict" with scenarios {
  study = [
    "rounding half-up",
    "percent x = 90%",
    "percent y = 80%",
    "percent z = 70%",
    "x + y + z = 100%",
  ]
  with_tool(() => expect_all(study, [
    "Conflict: these 3 statements can't all be true. Drop any one, and the others can.",
    "",
    "line 3: percent y = 80%  (rounding half-up, so 79.5% <= y < 80.5%)",
    "line 4: percent z = 70%  (rounding half-up, so 69.5% <= z < 70.5%)",
    "line 5: x + y + z = 100%",
    "",
    "Taken as given:",
    "line 2: x is a percent, so 0% <= x <= 100%",
    "",
    "No single figure explains it.",
    "",
    "1 conflict. Without its statements, the rest agree.",
  ]))
}

test "corrections may be negative, finer than the figure or without an end" with scenarios {
  study = [
    "rounding half-up",
    "percent before = 40.0%",
    "percent after = 38.0%",
    "change growth = 2.0%",
    "growth = after - before",
    "percent yes = 12% step 0.5%",
    "size n = 200",
    "27 = yes of n",
    "number balance = 3",
    "total debt = ?",
    "balance + debt = 0",
  ]
  with_tool(() => expect_all(study, [
    "Conflict: these 4 statements can't all be true. Drop any one, and the others can.",
    "",
    "line 2: percent before = 40.0%  (rounding half-up, so 39.95% <= before < 40.05%)",
    "line 3: percent after = 38.0%  (rounding half-up, so 37.95% <= after < 38.05%)",
    "line 4: change growth = 2.0%  (rounding half-up, so 1.95% <= growth < 2.05%)",
    "line 5: growth = after - before",
    "",
    "Any one of these would explain it:",
    "line 2: before would fit if printed as 35.9% to 36.1%",
    "line 3: after would fit if printed as 41.9% to 42.1%",
    "line 4: growth would fit if printed as -2.1% to -1.9%",
    "",
    "Conflict: these 2 statements can't all be true. Drop any one, and the others can.",
    "",
    "line 6: percent yes = 12% step 0.5%  (rounding half-up, so 11.75% <= yes < 12.25%)",
    "line 8: 27 = yes of n",
    "",
    "Taken as given:",
    "line 7: size n = 200",
    "",
    "Any one of these would explain it:",
    "line 6: yes would fit if printed as 13.5%",
    "",
    "Conflict: these 2 statements can't all be true. Drop any one, and the others can.",
    "",
    "line 9: number balance = 3  (rounding half-up, so 2.5 <= balance < 3.5)",
    "line 11: balance + debt = 0",
    "",
    "Taken as given:",
    "line 10: debt is a total, so 0 <= debt",
    "",
    "Any one of these would explain it:",
    "line 9: balance would fit if printed as 0 or less",
    "",
    "3 separate conflicts. Without their statements, the rest agree.",
  ]))
}

test "each correction is tried with the other conflicts dropped" with scenarios {
  study = [
    "rounding half-up",
    "percent a = 30%",
    "percent b = 60%",
    "a + b = 100%",
    "percent c = 45%",
    "percent d = 65%",
    "c + d = 100%",
    "a + c = 75%",
  ]
  with_tool(() => expect_all(study, [
    "Conflict: these 3 statements can't all be true. Drop any one, and the others can.",
    "",
    "line 2: percent a = 30%  (rounding half-up, so 29.5% <= a < 30.5%)",
    "line 3: percent b = 60%  (rounding half-up, so 59.5% <= b < 60.5%)",
    "line 4: a + b = 100%",
    "",
    "Any one of these would explain it:",
    "line 2: a would fit if printed as 40% to 41%",
    "line 3: b would fit if printed as 70% to 71%",
    "",
    "Conflict: these 3 statements can't all be true. Drop any one, and the others can.",
    "",
    "line 5: percent c = 45%  (rounding half-up, so 44.5% <= c < 45.5%)",
    "line 6: percent d = 65%  (rounding half-up, so 64.5% <= d < 65.5%)",
    "line 7: c + d = 100%",
    "",
    "Any one of these would explain it:",
    "line 5: c would fit if printed as 35% to 36%",
    "line 6: d would fit if printed as 55% to 56%",
    "",
    "2 separate conflicts. Without their statements, the rest agree.",
  ]))
}

test "a correction has the places that were written, and zero has no sign" with scenarios {
  with_tool(() => {
    expect corrected("change a = -1.00% step 0.5%", "0.1%") == "0.00%"
    expect corrected("number a = 3 step 0.50", "-1.4") == "-1.50"
    expect corrected("number a = -0.0", "123456789012345678901234.56")
      == "123456789012345678901234.6"
  })
}

// Returns what's offered for the figure `a`, when it has to be exactly `value`.
fn corrected(figure: Str, value: Str) -> Text {
  output = run_command("--all", input: "rounding half-up\n{figure}\na = {value}\n").stdout
  (_, some(rest)) = output.cut_text("line 2: a would fit if printed as ") else return output
  rest.cut('\n').0
}

test "the help describes --all" with scenarios {
  with_tool(() => expect run_command("--help").stdout.contains("--all"))
}

test "the help says what's assumed with no rounding line" with scenarios {
  with_tool(() => {
    help = run_command("--help").stdout.words().list().join(" ")
    expect help.contains("may be left out")
      and help.contains("assumed to be rounded to the nearest")
  })
}

test "--all changes nothing for a consistent study or a refused file" with scenarios {
  with_tool(() => {
    start = "rounding half-up\npercent a = 30%\npercent b = 45%\npercent other = ?\n"
    consistent = "{start}a + b + other = 100%\n"
    expect run_command("--all", input: consistent) == run_command("", input: consistent)
    expect run_command("--all", input: consistent).exit_code == 0
    refused = "rounding half-up\npercent a = 60%\npercent b = 60%\na + b = 100%\na + c = 100%\n"
    expect run_command("--all", input: refused) == refusal("line 5: c isn't declared")
  })
}

test "with no rounding line, printed values that fit are kept" with scenarios {
  study = ["percent a = 30%", "percent b = 45%", "percent other = ?", "a + b + other = 100%"]
  with_tool(() => expect_report(study, 0, [
    "Consistent: these statements can all be true.",
    "",
    "figure  printed  could be",
    "a       30%      30%",
    "b       45%      45%",
    "other   ?        25%",
  ]))
}

test "with no rounding line, kinds, steps and sizes work as ever" with scenarios {
  study = [
    "# rounding isn't described in the paper",
    "size n = 160",
    "percent smokers = 23.1%",
    "37 = smokers of n",
    "total visits = 12000 step 1000",
    "visits = 11620",
    "change growth = -3%",
    "growth = -2.6%",
  ]
  with_tool(() => expect_report(study, 0, [
    "Consistent: these statements can all be true.",
    "",
    "figure   printed  could be",
    "smokers  23.1%    23.125%",
    "visits   12000    11620",
    "growth   -3%      -2.6%",
  ]))
}

test "with no rounding line, a conflict says what was assumed" with scenarios {
  study = [
    "size men = 120",
    "size women = 80",
    "percent yes = 42%",
    "percent men_yes = 54.0%",
    "percent women_yes = 38.8%",
    "yes = average(men_yes by men, women_yes by women)",
  ]
  conflict = [
    "Conflict: these 4 statements can't all be true. Drop any one, and the others can.",
    "",
    "line 3: percent yes = 42%  (assumed to be rounded to the nearest 1%)",
    "line 4: percent men_yes = 54.0%  (assumed to be rounded to the nearest 0.1%)",
    "line 5: percent women_yes = 38.8%  (assumed to be rounded to the nearest 0.1%)",
    "line 6: yes = average(men_yes by men, women_yes by women)",
    "",
    "Taken as given:",
    "line 1: size men = 120",
    "line 2: size women = 80",
  ]
  corrections = [
    "",
    "Any one of these would explain it:",
    "line 3: yes would fit if printed as 48%",
    "line 4: men_yes would fit if printed as 43.3% to 45.0%",
    "line 5: women_yes would fit if printed as 22.7% to 25.3%",
    "",
    "1 conflict. Without its statements, the rest agree.",
  ]
  with_tool(() => {
    expect_report(study, 1, conflict)
    expect_all(study, copy conflict[..] + corrections)
  })
}

test "an assumed step is shown with no trailing zeros after its point" with scenarios {
  study = [
    "total spent = 12000 step 1000",
    "total staff = 9500 step 500",
    "total other = 400.50 step 0.50",
    "spent = staff + other",
  ]
  with_tool(() => expect_all(study, [
    "Conflict: these 4 statements can't all be true. Drop any one, and the others can.",
    "",
    "line 1: total spent = 12000 step 1000  (assumed to be rounded to the nearest 1000)",
    "line 2: total staff = 9500 step 500  (assumed to be rounded to the nearest 500)",
    "line 3: total other = 400.50 step 0.50  (assumed to be rounded to the nearest 0.5)",
    "line 4: spent = staff + other",
    "",
    "Any one of these would explain it:",
    "line 1: spent would fit if printed as 10000",
    "line 2: staff would fit if printed as 11000 to 12000",
    "line 3: other would fit if printed as 1750.00 to 3250.00",
    "",
    "1 conflict. Without its statements, the rest agree.",
  ]))
}

test "a rule is only assumed if there's no rounding line anywhere" with scenarios {
  study = "size n = 125\npercent smokers = 16%\n21 = smokers of n"
  with_tool(() => {
    expect_report([study], 1, [
      "Conflict: these 2 statements can't all be true. Drop any one, and the others can.",
      "",
      "line 2: percent smokers = 16%  (assumed to be rounded to the nearest 1%)",
      "line 3: 21 = smokers of n",
      "",
      "Taken as given:",
      "line 1: size n = 125",
    ])
    expect_report(["rounding down", study], 0, [
      "Consistent: these statements can all be true.",
      "",
      "figure   printed  could be",
      "smokers  16%      16.8%",
    ])
    expect run_command(each("", "--all"), input: "{study}\nrounding down\n")
      == refusal(`line 2: state the rule above this figure, as in "rounding half-up"`)
  })
}

test "with no rounding line, a paper that rounds a tie to even isn't accused" with scenarios {
  study = ["percent a = 12%", "percent b = 88%", "1 = a of 8", "7 = b of 8"]
  with_tool(() => expect_report(study, 0, [
    "Consistent: these statements can all be true.",
    "",
    "figure  printed  could be",
    "a       12%      12.5%",
    "b       88%      87.5%",
    "",
    tie_warning,
  ]))
}

test "a study that's consistent by half-up gets the same values without that line" with scenarios {
  study = "percent a = 42%\npercent b = 35%\npercent c = 22%\na + b + c = 100%\n"
  with_tool(() => {
    stated = run_command("", input: "rounding half-up\n{study}")
    expect stated.exit_code == 0 and run_command("", input: study) == stated
  })
}

test "with no rounding line, the decimal beside a fraction still rounds half-up" with scenarios {
  with_tool(() => expect_report(["percent a = 12%", "125000 = a of 1000001"], 0, [
    "Consistent: these statements can all be true.",
    "",
    "figure  printed  could be",
    "a       12%      12500000/1000001% (about 12.49999%)",
  ]))
}

test "with no rounding line, a tie is corrected to both of its figures" with scenarios {
  with_tool(
    () => expect_all(
      ["change a = 3%", "a = -12.5%"],
      [
        "Conflict: these 2 statements can't all be true. Drop any one, and the others can.",
        "",
        "line 1: change a = 3%  (assumed to be rounded to the nearest 1%)",
        "line 2: a = -12.5%  (numbers written here are taken as exact, not as rounded)",
        "",
        "Any one of these would explain it:",
        "line 1: a would fit if printed as -13% to -12%",
        "",
        "1 conflict. Without its statements, the rest agree.",
      ],
    )
  )
}

test "a conflict says that a written percentage was taken as exact" with scenarios {
  with_tool(() => expect_report(["size n = 120", "55 = 45.8% of n   # table 2"], 1, [
    "Conflict: this statement can't be true.",
    "",
    "line 2: 55 = 45.8% of n  (numbers written here are taken as exact, not as rounded)",
    "",
    "Taken as given:",
    "line 1: size n = 120",
  ]))
}

test "a relationship gets one note, however many numbers it has" with scenarios {
  study = ["percent overall = 42.6%", "overall = average(45.0% by 120, 38.8% by 80)"]
  with_tool(() => expect_report(study, 1, [
    "Conflict: these 2 statements can't all be true. Drop any one, and the others can.",
    "",
    "line 1: percent overall = 42.6%  (assumed to be rounded to the nearest 0.1%)",
    "line 2: {study[1]}  (numbers written here are taken as exact, not as rounded)",
  ]))
}

test "--all notes a written decimal, but not 100.0% or a comment" with scenarios {
  study = [
    "rounding half-up",
    "total a = 3.2",
    "total b = 4.1",
    "a + b = 7.4",
    "percent yes = 30%",
    "percent no = 60%",
    "yes + no = 100.0%   # 90.0% as printed",
  ]
  with_tool(() => expect_all(study, [
    "Conflict: these 3 statements can't all be true. Drop any one, and the others can.",
    "",
    "line 2: total a = 3.2  (rounding half-up, so 3.15 <= a < 3.25)",
    "line 3: total b = 4.1  (rounding half-up, so 4.05 <= b < 4.15)",
    "line 4: a + b = 7.4  (numbers written here are taken as exact, not as rounded)",
    "",
    "Any one of these would explain it:",
    "line 2: a would fit if printed as 3.3 to 3.4",
    "line 3: b would fit if printed as 4.2 to 4.3",
    "",
    "Conflict: these 3 statements can't all be true. Drop any one, and the others can.",
    "",
    "line 5: percent yes = 30%  (rounding half-up, so 29.5% <= yes < 30.5%)",
    "line 6: percent no = 60%  (rounding half-up, so 59.5% <= no < 60.5%)",
    "line 7: yes + no = 100.0%",
    "",
    "Any one of these would explain it:",
    "line 5: yes would fit if printed as 40% to 41%",
    "line 6: no would fit if printed as 70% to 71%",
    "",
    "2 separate conflicts. Without their statements, the rest agree.",
  ]))
}

// Expects the same table of values with and without --all.
fn expect_values(study: [Str], rows: [Str]) {
  heading = "Consistent: these statements can all be true.\n\nfigure  printed  could be"
  for command in ["study", "--all study"] {
    expect_report(study, 0, [heading, rows.join("\n")], command)
  }
}

test "a study that only a tie toward zero explains gets a warning" with scenarios {
  with_tool(() => {
    expect_values(
      ["percent a = 30%", "percent b = 69%", "a + b = 100%"],
      ["a       30%      30.5%", "b       69%      69.5%", "", tie_warning],
    )
    expect_values(
      ["size n = 8", "percent ill = 12%", "1 = ill of n"],
      ["ill     12%      12.5%", "", tie_warning],
    )
    expect_values(["change g = -2%", "g = -2.5%"], ["g       -2%      -2.5%", "", tie_warning])
    expect_values(["change g = 0%", "g = -0.5%"], ["g       0%       -0.5%", "", tie_warning])
  })
}

test "there's no warning if the ties went away from zero, or a rule is stated" with scenarios {
  with_tool(() => {
    away = ["size n = 8", "percent ill = 13%", "1 = ill of n", "change g = -3%", "g = -2.5%"]
    expect_values(away, ["ill     13%      12.5%", "g       -3%      -2.5%"])
    stated = ["rounding half-down", "percent a = 30%", "percent b = 69%", "a + b = 100%"]
    expect_values(stated, ["a       30%      30.5%", "b       69%      69.5%"])
  })
}
