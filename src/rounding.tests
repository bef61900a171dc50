// Shows the interval of a figure that was printed in steps of 10.
fn shown(steps: Int, rule: Round) -> Text {
  printed = Printed { steps: Integer.from_int(steps), half_step: Integer.from_int(5), rule }
  Interval { low: some(low), high: some(high) } = printed.interval() else panic("an end is missing")
  opening = if low.is_open { "(" } else { "[" }
  closing = if high.is_open { ")" } else { "]" }
  "{opening}{low.at}, {high.at}{closing}"
}

fn around_zero(rule: Round) -> Text { [-2, -1, 0, 1, 2].map(steps => shown(steps, rule)).join(" ") }

test "each boundary belongs to the figure that its rule says" {
  expect around_zero(:half_up) == "(-25, -15] (-15, -5] (-5, 5) [5, 15) [15, 25)"
  expect around_zero(:half_down) == "[-25, -15) [-15, -5) [-5, 5] (5, 15] (15, 25]"
  expect around_zero(:half_even) == "[-25, -15] (-15, -5) [-5, 5] (5, 15) [15, 25]"
  expect around_zero(:up) == "[-20, -10) [-10, 0) [0, 0] (0, 10] (10, 20]"
  expect around_zero(:down) == "(-30, -20] (-20, -10] (-10, 10) [10, 20) [20, 30)"
  expect around_zero(:ceiling) == "(-30, -20] (-20, -10] (-10, 0] (0, 10] (10, 20]"
  expect around_zero(:floor) == "[-20, -10) [-10, 0) [0, 10) [10, 20) [20, 30)"
}
