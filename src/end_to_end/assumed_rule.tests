// Studies with no `rounding` line. Those that turn on an exact tie are in ties.tests.
import server/scenarios { run_command }
import ../main { expect_all, expect_report, refusal, with_tool }

test "a rule is only assumed if there's no rounding line anywhere" with scenarios {
  study = "size n = 125\npercent smokers = 16%\n21 = smokers of n"
  with_tool(() => {
    expect_report([study], 1, [
      "Conflict: these 2 statements can't all be true. Drop any one, and the others can.",
      "",
      "line 2: percent smokers = 16%  (assumed to be rounded to the nearest 1%)",
      "line 3: 21 = smokers of n",
      "",
      "Taken as given:",
      "line 1: size n = 125",
    ])
    expect_report(["rounding down", study], 0, [
      "Consistent: these statements can all be true.",
      "",
      "figure   printed  could be",
      "smokers  16%      16.8%",
    ])
    expect run_command(each("", "--all"), input: "{study}\nrounding down\n")
      == refusal(`line 2: state the rule above this figure, as in "rounding half-up"`)
  })
}

test "with no rounding line, printed values that fit are kept" with scenarios {
  study = ["percent a = 30%", "percent b = 45%", "percent other = ?", "a + b + other = 100%"]
  with_tool(() => expect_report(study, 0, [
    "Consistent: these statements can all be true.",
    "",
    "figure  printed  could be",
    "a       30%      30%",
    "b       45%      45%",
    "other   ?        25%",
  ]))
}

test "with no rounding line, kinds, steps and sizes work as ever" with scenarios {
  study = [
    "# rounding isn't described in the paper",
    "size n = 160",
    "percent smokers = 23.1%",
    "37 = smokers of n",
    "total visits = 12000 step 1000",
    "visits = 11620",
    "change growth = -3%",
    "growth = -2.6%",
  ]
  with_tool(() => expect_report(study, 0, [
    "Consistent: these statements can all be true.",
    "",
    "figure   printed  could be",
    "smokers  23.1%    23.125%",
    "visits   12000    11620",
    "growth   -3%      -2.6%",
  ]))
}

test "a study that's consistent by half-up gets the same values without that line" with scenarios {
  study = "percent a = 42%\npercent b = 35%\npercent c = 22%\na + b + c = 100%\n"
  with_tool(() => {
    stated = run_command("", input: "rounding half-up\n{study}")
    expect stated.exit_code == 0 and run_command("", input: study) == stated
  })
}

test "with no rounding line, the decimal beside a fraction still rounds half-up" with scenarios {
  with_tool(() => expect_report(["percent a = 12%", "125000 = a of 1000001"], 0, [
    "Consistent: these statements can all be true.",
    "",
    "figure  printed  could be",
    "a       12%      12500000/1000001% (about 12.49999%)",
  ]))
}

test "with no rounding line, a conflict says what was assumed" with scenarios {
  study = [
    "size men = 120",
    "size women = 80",
    "percent yes = 42%",
    "percent men_yes = 54.0%",
    "percent women_yes = 38.8%",
    "yes = average(men_yes by men, women_yes by women)",
  ]
  conflict = [
    "Conflict: these 4 statements can't all be true. Drop any one, and the others can.",
    "",
    "line 3: percent yes = 42%  (assumed to be rounded to the nearest 1%)",
    "line 4: percent men_yes = 54.0%  (assumed to be rounded to the nearest 0.1%)",
    "line 5: percent women_yes = 38.8%  (assumed to be rounded to the nearest 0.1%)",
    "line 6: yes = average(men_yes by men, women_yes by women)",
    "",
    "Taken as given:",
    "line 1: size men = 120",
    "line 2: size women = 80",
  ]
  corrections = [
    "",
    "Any one of these would explain it:",
    "line 3: yes would fit if printed as 48%",
    "line 4: men_yes would fit if printed as 43.3% to 45.0%",
    "line 5: women_yes would fit if printed as 22.7% to 25.3%",
    "",
    "1 conflict. Without its statements, the rest agree.",
  ]
  with_tool(() => {
    expect_report(study, 1, conflict)
    expect_all(study, copy conflict[..] + corrections)
  })
}

test "an assumed step is shown with no trailing zeros after its point" with scenarios {
  study = [
    "total spent = 12000 step 1000",
    "total staff = 9500 step 500",
    "total other = 400.50 step 0.50",
    "spent = staff + other",
  ]
  with_tool(() => expect_all(study, [
    "Conflict: these 4 statements can't all be true. Drop any one, and the others can.",
    "",
    "line 1: total spent = 12000 step 1000  (assumed to be rounded to the nearest 1000)",
    "line 2: total staff = 9500 step 500  (assumed to be rounded to the nearest 500)",
    "line 3: total other = 400.50 step 0.50  (assumed to be rounded to the nearest 0.5)",
    "line 4: spent = staff + other",
    "",
    "Any one of these would explain it:",
    "line 1: spent would fit if printed as 10000",
    "line 2: staff would fit if printed as 11000 to 12000",
    "line 3: other would fit if printed as 1750.00 to 3250.00",
    "",
    "1 conflict. Without its statements, the rest agree.",
  ]))
}
