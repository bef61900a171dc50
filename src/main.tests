// These tests run the real main on a simulated machine. They cover its command line, input and
// output. Those in end_to_end/ cover what it says, with a file for each topic.
import server/scenarios { CommandResult, run_command, start_command, write_file }

pub fn with_tool(scene: fn()) { scenarios.run(main, autostart: false, scene) }

pub fn file_of(lines: [Str]) -> Text { lines.join("\n") + "\n" }

pub fn expect_report(study: [Str], exit_code: u8, printed: [Str], command: Str = "study") {
  write_file("study", file_of(study))
  expect run_command(command) == CommandResult { exit_code, stdout: file_of(printed) }
}

pub fn expect_all(study: [Str], printed: [Str]) { expect_report(study, 1, printed, "--all study") }

pub fn refusal(message: Str) -> CommandResult {
  CommandResult { exit_code: 2, stderr: "addsup: {message}\n" }
}

test "a study can come from standard input" with scenarios {
  with_tool(() => {
    expect run_command(each("", "-"), input: "size n = 3\n1 + 2 = n")
      == CommandResult { stdout: "Consistent: these statements can all be true.\n" }
  })
}

test "a study's lines may end with CR LF" with scenarios {
  study = [
    "rounding half-up",
    "size n = 60",
    "percent yes = 33%",
    "percent no = ? step 5%",
    "20 = yes of n",
    "yes + no = 100%",
  ]
  printed = [
    "Consistent: these statements can all be true.",
    "",
    "figure  printed  could be",
    "yes     33%      100/3% (about 33.3333%)",
    "no      ?        200/3% (about 66.6667%)",
  ]
  with_tool(() => {
    expect run_command("-", input: study.join("\r\n") + "\r\n")
      == CommandResult { stdout: file_of(printed) }
  })
}

test "a report that's lost isn't taken for a verdict" with scenarios {
  with_tool(() => {
    write_file("study", "1 = 1")
    process = start_command("study")
    process.close_output()
    expect process.wait_for_exit(1m) == 3
  })
}

test "--all changes nothing for a consistent study or a refused file" with scenarios {
  with_tool(() => {
    start = "rounding half-up\npercent a = 30%\npercent b = 45%\npercent other = ?\n"
    consistent = "{start}a + b + other = 100%\n"
    expect run_command("--all", input: consistent) == run_command("", input: consistent)
    expect run_command("--all", input: consistent).exit_code == 0
    refused = "rounding half-up\npercent a = 60%\npercent b = 60%\na + b = 100%\na + c = 100%\n"
    expect run_command("--all", input: refused) == refusal("line 5: c isn't declared")
  })
}

test "the help describes --all" with scenarios {
  with_tool(() => expect run_command("--help").stdout.contains("--all"))
}

test "the help says what's assumed with no rounding line" with scenarios {
  with_tool(() => {
    help = run_command("--help").stdout.words().list().join(" ")
    expect help.contains("may be left out")
      and help.contains("assumed to be rounded to the nearest")
  })
}
