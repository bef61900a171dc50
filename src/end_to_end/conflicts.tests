// How a conflict is worded, and which conflicts `--all` lists.
import server/scenarios
import ../main { expect_all, expect_report, with_tool }

test "a conflict shows its ranges and sizes, and nothing else" with scenarios {
  study = [
    "rounding half-even",
    "size men = 300",
    "size women = 100",
    "size others = 7",
    "percent m = 10.0%  # Table 1",
    "percent w = 50.1%",
    "percent all = 30%",
    "percent rest = 70%",
    "all + rest = 100%",
    "all = average(m by men, w by women)",
  ]
  with_tool(() => expect_report(study, 1, [
    "Conflict: these 4 statements can't all be true. Drop any one, and the others can.",
    "",
    "line 5: percent m = 10.0%  (rounding half-even, so 9.95% <= m <= 10.05%)",
    "line 6: percent w = 50.1%  (rounding half-even, so 50.05% < w < 50.15%)",
    "line 7: percent all = 30%  (rounding half-even, so 29.5% <= all <= 30.5%)",
    "line 10: all = average(m by men, w by women)",
    "",
    "Taken as given:",
    "line 2: size men = 300",
    "line 3: size women = 100",
  ]))
}

test "a conflict names the limits that it may rely on" with scenarios {
  with_tool(() => {
    expect_report(["rounding down", "total part = 12", "total rest = 3", "part + rest = 10"], 1, [
      "Conflict: these 2 statements can't all be true. Drop any one, and the others can.",
      "",
      "line 2: total part = 12  (rounding down, so 12 <= part < 13)",
      "line 4: part + rest = 10",
      "",
      "Taken as given:",
      "line 3: rest is a total, so 0 <= rest",
    ])
    expect_report(["rounding half-up", "percent a = 101%"], 1, [
      "Conflict: this statement can't be true.",
      "",
      "line 2: percent a = 101%  (rounding half-up, so 100.5% <= a < 101.5%)",
      "",
      "Taken as given:",
      "line 2: a is a percent, so 0% <= a <= 100%",
    ])
  })
}

test "a conflict says that a written percentage was taken as exact" with scenarios {
  with_tool(() => expect_report(["size n = 120", "55 = 45.8% of n   # table 2"], 1, [
    "Conflict: this statement can't be true.",
    "",
    "line 2: 55 = 45.8% of n  (numbers written here are taken as exact, not as rounded)",
    "",
    "Taken as given:",
    "line 1: size n = 120",
  ]))
}

test "a relationship gets one note, however many numbers it has" with scenarios {
  study = ["percent overall = 42.6%", "overall = average(45.0% by 120, 38.8% by 80)"]
  with_tool(() => expect_report(study, 1, [
    "Conflict: these 2 statements can't all be true. Drop any one, and the others can.",
    "",
    "line 1: percent overall = 42.6%  (assumed to be rounded to the nearest 0.1%)",
    "line 2: {study[1]}  (numbers written here are taken as exact, not as rounded)",
  ]))
}

test "--all notes a written decimal, but not 100.0% or a comment" with scenarios {
  study = [
    "rounding half-up",
    "total a = 3.2",
    "total b = 4.1",
    "a + b = 7.4",
    "percent yes = 30%",
    "percent no = 60%",
    "yes + no = 100.0%   # 90.0% as printed",
  ]
  with_tool(() => expect_all(study, [
    "Conflict: these 3 statements can't all be true. Drop any one, and the others can.",
    "",
    "line 2: total a = 3.2  (rounding half-up, so 3.15 <= a < 3.25)",
    "line 3: total b = 4.1  (rounding half-up, so 4.05 <= b < 4.15)",
    "line 4: a + b = 7.4  (numbers written here are taken as exact, not as rounded)",
    "",
    "Any one of these would explain it:",
    "line 2: a would fit if printed as 3.3 to 3.4",
    "line 3: b would fit if printed as 4.2 to 4.3",
    "",
    "Conflict: these 3 statements can't all be true. Drop any one, and the others can.",
    "",
    "line 5: percent yes = 30%  (rounding half-up, so 29.5% <= yes < 30.5%)",
    "line 6: percent no = 60%  (rounding half-up, so 59.5% <= no < 60.5%)",
    "line 7: yes + no = 100.0%",
    "",
    "Any one of these would explain it:",
    "line 5: yes would fit if printed as 40% to 41%",
    "line 6: no would fit if printed as 70% to 71%",
    "",
    "2 separate conflicts. Without their statements, the rest agree.",
  ]))
}

test "--all reports every conflict, in order of their lowest lines" with scenarios {
  study = [
    "rounding half-up",
    "smoker + former + never = 100%",
    "percent male = 48.2%",
    "percent female = 52.8%",
    "male + female = 100%",
    "percent urban = 67%",
    "percent rural = 33%",
    "urban + rural = 100%",
    "percent smoker = 21%",
    "percent former = 13%",
    "percent never = 48%",
  ]
  with_tool(() => expect_all(study, [
    "Conflict: these 4 statements can't all be true. Drop any one, and the others can.",
    "",
    "line 2: smoker + former + never = 100%",
    "line 9: percent smoker = 21%  (rounding half-up, so 20.5% <= smoker < 21.5%)",
    "line 10: percent former = 13%  (rounding half-up, so 12.5% <= former < 13.5%)",
    "line 11: percent never = 48%  (rounding half-up, so 47.5% <= never < 48.5%)",
    "",
    "Any one of these would explain it:",
    "line 9: smoker would fit if printed as 38% to 40%",
    "line 10: former would fit if printed as 30% to 32%",
    "line 11: never would fit if printed as 65% to 67%",
    "",
    "Conflict: these 3 statements can't all be true. Drop any one, and the others can.",
    "",
    "line 3: percent male = 48.2%  (rounding half-up, so 48.15% <= male < 48.25%)",
    "line 4: percent female = 52.8%  (rounding half-up, so 52.75% <= female < 52.85%)",
    "line 5: male + female = 100%",
    "",
    "Any one of these would explain it:",
    "line 3: male would fit if printed as 47.2% to 47.3%",
    "line 4: female would fit if printed as 51.8% to 51.9%",
    "",
    "2 separate conflicts. Without their statements, the rest agree.",
  ]))
}

test "0% gets the note on exact numbers, but 100 and 100.00% don't" with scenarios {
  study = [
    "percent a = 30%",
    "a = 0%",
    "total t = 40",
    "t = 100",
    "percent p = 60%",
    "p = 100.00%",
  ]
  with_tool(() => expect_all(study, [
    "Conflict: these 2 statements can't all be true. Drop any one, and the others can.",
    "",
    "line 1: percent a = 30%  (assumed to be rounded to the nearest 1%)",
    "line 2: a = 0%  (numbers written here are taken as exact, not as rounded)",
    "",
    "Any one of these would explain it:",
    "line 1: a would fit if printed as 0%",
    "",
    "Conflict: these 2 statements can't all be true. Drop any one, and the others can.",
    "",
    "line 3: total t = 40  (assumed to be rounded to the nearest 1)",
    "line 4: t = 100",
    "",
    "Any one of these would explain it:",
    "line 3: t would fit if printed as 100",
    "",
    "Conflict: these 2 statements can't all be true. Drop any one, and the others can.",
    "",
    "line 5: percent p = 60%  (assumed to be rounded to the nearest 1%)",
    "line 6: p = 100.00%",
    "",
    "Any one of these would explain it:",
    "line 5: p would fit if printed as 100%",
    "",
    "3 separate conflicts. Without their statements, the rest agree.",
  ]))
}
