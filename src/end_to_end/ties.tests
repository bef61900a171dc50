// Values that are exactly on a tie, and the warning about them.
import server/scenarios
import ../main { expect_all, expect_report, with_tool }

const tie_warning = "This needs an exact tie to have been rounded toward zero. With rounding half-up, these statements conflict."

// Expects the same table of values with and without --all.
fn expect_values(study: [Str], rows: [Str]) {
  heading = "Consistent: these statements can all be true.\n\nfigure  printed  could be"
  for command in ["study", "--all study"] {
    expect_report(study, 0, [heading, rows.join("\n")], command)
  }
}

test "with no rounding line, a paper that rounds a tie to even isn't accused" with scenarios {
  study = ["percent a = 12%", "percent b = 88%", "1 = a of 8", "7 = b of 8"]
  with_tool(() => expect_report(study, 0, [
    "Consistent: these statements can all be true.",
    "",
    "figure  printed  could be",
    "a       12%      12.5%",
    "b       88%      87.5%",
    "",
    tie_warning,
  ]))
}

test "a study that only a tie toward zero explains gets a warning" with scenarios {
  with_tool(() => {
    expect_values(
      ["percent a = 30%", "percent b = 69%", "a + b = 100%"],
      ["a       30%      30.5%", "b       69%      69.5%", "", tie_warning],
    )
    expect_values(
      ["size n = 8", "percent ill = 12%", "1 = ill of n"],
      ["ill     12%      12.5%", "", tie_warning],
    )
    expect_values(["change g = -2%", "g = -2.5%"], ["g       -2%      -2.5%", "", tie_warning])
    expect_values(["change g = 0%", "g = -0.5%"], ["g       0%       -0.5%", "", tie_warning])
  })
}

test "there's no warning if the ties went away from zero, or a rule is stated" with scenarios {
  with_tool(() => {
    away = ["size n = 8", "percent ill = 13%", "1 = ill of n", "change g = -3%", "g = -2.5%"]
    expect_values(away, ["ill     13%      12.5%", "g       -3%      -2.5%"])
    stated = ["rounding half-down", "percent a = 30%", "percent b = 69%", "a + b = 100%"]
    expect_values(stated, ["a       30%      30.5%", "b       69%      69.5%"])
  })
}

test "with no rounding line, a tie is corrected to both of its figures" with scenarios {
  with_tool(
    () => expect_all(
      ["change a = 3%", "a = -12.5%"],
      [
        "Conflict: these 2 statements can't all be true. Drop any one, and the others can.",
        "",
        "line 1: change a = 3%  (assumed to be rounded to the nearest 1%)",
        "line 2: a = -12.5%  (numbers written here are taken as exact, not as rounded)",
        "",
        "Any one of these would explain it:",
        "line 1: a would fit if printed as -13% to -12%",
        "",
        "1 conflict. Without its statements, the rest agree.",
      ],
    )
  )
}
