// The values that are offered for a consistent study.
import server/scenarios
import ../main { expect_report, with_tool }

test "values are shown exactly, as fractions if need be" with scenarios {
  study = [
    "rounding half-up", "percent yes = 33%", "percent no = ?", "size n = 60", "total cost = 12.50",
    "20 = yes of n", "yes + no = 100%",
  ]
  with_tool(() => expect_report(study, 0, [
    "Consistent: these statements can all be true.",
    "",
    "figure  printed  could be",
    "yes     33%      100/3% (about 33.333333%)",
    "no      ?        200/3% (about 66.666667%)",
    "cost    12.50    12.5",
  ]))
}

test "the decimal beside a fraction rounds back too" with scenarios {
  with_tool(() => {
    expect_report(["rounding half-up", "percent a = 12%", "125000 = a of 1000001"], 0, [
      "Consistent: these statements can all be true.",
      "",
      "figure  printed  could be",
      "a       12%      12500000/1000001% (about 12.49999%)",
    ])
    expect_report(["rounding up", "percent a = 1%", "1 = a of 3000001"], 0, [
      "Consistent: these statements can all be true.",
      "",
      "figure  printed  could be",
      "a       1%       100/3000001% (about 0.00003%)",
    ])
  })
}

test "printed values that fit are kept, even beside a figure that wasn't printed" with scenarios {
  study = [
    "rounding half-up",
    "percent a = 30%",
    "percent b = 45%",
    "percent other = ?",
    "a + b + other = 100%",
  ]
  with_tool(() => expect_report(study, 0, [
    "Consistent: these statements can all be true.",
    "",
    "figure  printed  could be",
    "a       30%      30%",
    "b       45%      45%",
    "other   ?        25%",
  ]))
}

test "a figure with a step is dropped by changing its value to ?" with scenarios {
  with_tool(() => expect_report(["rounding half-up", "total a = ? step 1000", "a = 1234"], 0, [
    "Consistent: these statements can all be true.",
    "",
    "figure  printed  could be",
    "a       ?        1234",
  ]))
}

test "an empty subgroup has no weight, and -0.0 is read as 0.0" with scenarios {
  study = [
    "size nobody = 0",
    "size rest = 50",
    "change x = 7.0%",
    "change y = -0.0%",
    "change all = 0.0%",
    "all = average(x by nobody, y by rest)",
  ]
  with_tool(() => expect_report(study, 0, [
    "Consistent: these statements can all be true.",
    "",
    "figure  printed  could be",
    "x       7.0%     7%",
    "y       0.0%     0%",
    "all     0.0%     0%",
  ]))
}

test "a study with no figures has no table of values" with scenarios {
  study = ["size men = 120", "size women = 80", "men + women = 200"]
  with_tool(() => expect_report(study, 0, ["Consistent: these statements can all be true."]))
}
