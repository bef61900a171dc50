// What `--all` says that a misprinted figure could have been.
import server/scenarios { run_command }
import ../main { expect_all, with_tool }

// Returns what's offered for the figure `a`, when it has to be exactly `value`.
fn corrected(figure: Str, value: Str) -> Text {
  output = run_command("--all", input: "rounding half-up\n{figure}\na = {value}\n").stdout
  (_, some(rest)) = output.cut_text("line 2: a would fit if printed as ") else return output
  rest.cut('\n').0
}

test "--all corrects only the figures that the rest of the table doesn't clear" with scenarios {
  study = [
    "rounding half-up",
    "",
    "size men = 120",
    "size women = 80",
    "",
    "percent yes = 42%",
    "percent no = 35%",
    "percent unsure = 22%",
    "yes + no + unsure = 100%      # only 99% as printed",
    "",
    "percent men_yes = 54.0%",
    "percent women_yes = 38.8%",
    "yes = average(men_yes by men, women_yes by women)",
  ]
  with_tool(() => expect_all(study, [
    "Conflict: these 4 statements can't all be true. Drop any one, and the others can.",
    "",
    "line 6: percent yes = 42%  (rounding half-up, so 41.5% <= yes < 42.5%)",
    "line 11: percent men_yes = 54.0%  (rounding half-up, so 53.95% <= men_yes < 54.05%)",
    "line 12: percent women_yes = 38.8%  (rounding half-up, so 38.75% <= women_yes < 38.85%)",
    "line 13: yes = average(men_yes by men, women_yes by women)",
    "",
    "Taken as given:",
    "line 3: size men = 120",
    "line 4: size women = 80",
    "",
    "Any one of these would explain it:",
    "line 11: men_yes would fit if printed as 44.1% to 45.0%",
    "line 12: women_yes would fit if printed as 23.9% to 25.3%",
    "",
    "1 conflict. Without its statements, the rest agree.",
  ]))
}

test "each correction is tried with the other conflicts dropped" with scenarios {
  study = [
    "rounding half-up",
    "percent a = 30%",
    "percent b = 60%",
    "a + b = 100%",
    "percent c = 45%",
    "percent d = 65%",
    "c + d = 100%",
    "a + c = 75%",
  ]
  with_tool(() => expect_all(study, [
    "Conflict: these 3 statements can't all be true. Drop any one, and the others can.",
    "",
    "line 2: percent a = 30%  (rounding half-up, so 29.5% <= a < 30.5%)",
    "line 3: percent b = 60%  (rounding half-up, so 59.5% <= b < 60.5%)",
    "line 4: a + b = 100%",
    "",
    "Any one of these would explain it:",
    "line 2: a would fit if printed as 40% to 41%",
    "line 3: b would fit if printed as 70% to 71%",
    "",
    "Conflict: these 3 statements can't all be true. Drop any one, and the others can.",
    "",
    "line 5: percent c = 45%  (rounding half-up, so 44.5% <= c < 45.5%)",
    "line 6: percent d = 65%  (rounding half-up, so 64.5% <= d < 65.5%)",
    "line 7: c + d = 100%",
    "",
    "Any one of these would explain it:",
    "line 5: c would fit if printed as 35% to 36%",
    "line 6: d would fit if printed as 55% to 56%",
    "",
    "2 separate conflicts. Without their statements, the rest agree.",
  ]))
}

test "--all says when no single figure explains a conflict" with scenarios {
  study = [
    "rounding half-up",
    "percent x = 90%",
    "percent y = 80%",
    "percent z = 70%",
    "x + y + z = 100%",
  ]
  with_tool(() => expect_all(study, [
    "Conflict: these 3 statements can't all be true. Drop any one, and the others can.",
    "",
    "line 3: percent y = 80%  (rounding half-up, so 79.5% <= y < 80.5%)",
    "line 4: percent z = 70%  (rounding half-up, so 69.5% <= z < 70.5%)",
    "line 5: x + y + z = 100%",
    "",
    "Taken as given:",
    "line 2: x is a percent, so 0% <= x <= 100%",
    "",
    "No single figure explains it.",
    "",
    "1 conflict. Without its statements, the rest agree.",
  ]))
}

test "corrections follow each figure's rule, step and limits" with scenarios {
  study = [
    "rounding half-even",
    "percent a = 31%",
    "percent b = 68%",
    "a + b = 100%",
    "rounding floor",
    "total spent = 12000 step 1000",
    "total staff = 15500 step 500",
    "total other = ?",
    "spent = staff + other",
    "size n = 120",
    "55 = 45.8% of n",
    "percent lost = 104.0%",
  ]
  with_tool(() => expect_all(study, [
    "Conflict: these 3 statements can't all be true. Drop any one, and the others can.",
    "",
    "line 2: percent a = 31%  (rounding half-even, so 30.5% < a < 31.5%)",
    "line 3: percent b = 68%  (rounding half-even, so 67.5% <= b <= 68.5%)",
    "line 4: a + b = 100%",
    "",
    "Any one of these would explain it:",
    "line 2: a would fit if printed as 32%",
    "line 3: b would fit if printed as 69%",
    "",
    "Conflict: these 3 statements can't all be true. Drop any one, and the others can.",
    "",
    "line 6: total spent = 12000 step 1000  (rounding floor, so 12000 <= spent < 13000)",
    "line 7: total staff = 15500 step 500  (rounding floor, so 15500 <= staff < 16000)",
    "line 9: spent = staff + other",
    "",
    "Taken as given:",
    "line 8: other is a total, so 0 <= other",
    "",
    "Any one of these would explain it:",
    "line 6: spent would fit if printed as 15000 or more",
    "line 7: staff would fit if printed as 0 to 12500",
    "",
    "Conflict: this statement can't be true.",
    "",
    "line 11: 55 = 45.8% of n  (numbers written here are taken as exact, not as rounded)",
    "",
    "Taken as given:",
    "line 10: size n = 120",
    "",
    "No single figure explains it.",
    "",
    "Conflict: this statement can't be true.",
    "",
    "line 12: percent lost = 104.0%  (rounding floor, so 104% <= lost < 104.1%)",
    "",
    "Taken as given:",
    "line 12: lost is a percent, so 0% <= lost <= 100%",
    "",
    "Any one of these would explain it:",
    "line 12: lost would fit if printed as 0.0% to 100.0%",
    "",
    "4 separate conflicts. Without their statements, the rest agree.",
  ]))
}

test "corrections may be negative, finer than the figure or without an end" with scenarios {
  study = [
    "rounding half-up",
    "percent before = 40.0%",
    "percent after = 38.0%",
    "change growth = 2.0%",
    "growth = after - before",
    "percent yes = 12% step 0.5%",
    "size n = 200",
    "27 = yes of n",
    "number balance = 3",
    "total debt = ?",
    "balance + debt = 0",
  ]
  with_tool(() => expect_all(study, [
    "Conflict: these 4 statements can't all be true. Drop any one, and the others can.",
    "",
    "line 2: percent before = 40.0%  (rounding half-up, so 39.95% <= before < 40.05%)",
    "line 3: percent after = 38.0%  (rounding half-up, so 37.95% <= after < 38.05%)",
    "line 4: change growth = 2.0%  (rounding half-up, so 1.95% <= growth < 2.05%)",
    "line 5: growth = after - before",
    "",
    "Any one of these would explain it:",
    "line 2: before would fit if printed as 35.9% to 36.1%",
    "line 3: after would fit if printed as 41.9% to 42.1%",
    "line 4: growth would fit if printed as -2.1% to -1.9%",
    "",
    "Conflict: these 2 statements can't all be true. Drop any one, and the others can.",
    "",
    "line 6: percent yes = 12% step 0.5%  (rounding half-up, so 11.75% <= yes < 12.25%)",
    "line 8: 27 = yes of n",
    "",
    "Taken as given:",
    "line 7: size n = 200",
    "",
    "Any one of these would explain it:",
    "line 6: yes would fit if printed as 13.5%",
    "",
    "Conflict: these 2 statements can't all be true. Drop any one, and the others can.",
    "",
    "line 9: number balance = 3  (rounding half-up, so 2.5 <= balance < 3.5)",
    "line 11: balance + debt = 0",
    "",
    "Taken as given:",
    "line 10: debt is a total, so 0 <= debt",
    "",
    "Any one of these would explain it:",
    "line 9: balance would fit if printed as 0 or less",
    "",
    "3 separate conflicts. Without their statements, the rest agree.",
  ]))
}

test "a correction has the places that were written, and zero has no sign" with scenarios {
  with_tool(() => {
    expect corrected("change a = -1.00% step 0.5%", "0.1%") == "0.00%"
    expect corrected("number a = 3 step 0.50", "-1.4") == "-1.50"
    expect corrected("number a = -0.0", "123456789012345678901234.56")
      == "123456789012345678901234.6"
  })
}

test "a negative figure is corrected by its own rule" with scenarios {
  study = [
    "rounding up",
    "change g = -3%",
    "rounding ceiling",
    "change h = -4%",
    "g = h",
  ]
  with_tool(() => expect_all(study, [
    "Conflict: these 3 statements can't all be true. Drop any one, and the others can.",
    "",
    "line 2: change g = -3%  (rounding up, so -3% <= g < -2%)",
    "line 4: change h = -4%  (rounding ceiling, so -5% < h <= -4%)",
    "line 5: g = h",
    "",
    "Any one of these would explain it:",
    "line 2: g would fit if printed as -5% to -4%",
    "line 4: h would fit if printed as -3% to -2%",
    "",
    "1 conflict. Without its statements, the rest agree.",
  ]))
}

test "limits apply to the value behind a correction, and not to what's printed" with scenarios {
  study = ["rounding ceiling", "size n = 20", "percent a = 30% step 30%", "19 = a of n"]
  with_tool(() => expect_all(study, [
    "Conflict: these 2 statements can't all be true. Drop any one, and the others can.",
    "",
    "line 3: percent a = 30% step 30%  (rounding ceiling, so 0% < a <= 30%)",
    "line 4: 19 = a of n",
    "",
    "Taken as given:",
    "line 2: size n = 20",
    "",
    "Any one of these would explain it:",
    "line 3: a would fit if printed as 120%",
    "",
    "1 conflict. Without its statements, the rest agree.",
  ]))
}
