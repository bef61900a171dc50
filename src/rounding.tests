import ./samples { quotient }

// Shows the interval of a figure that was printed in steps of 10.
fn shown(steps: Int, rule: Rule) -> Text {
  printed = Printed { steps: Integer.from_int(steps), half_step: Integer.from_int(5), rule }
  Interval { low: some(low), high: some(high) } = printed.interval() else panic("an end is missing")
  opening = if low.is_open { "(" } else { "[" }
  closing = if high.is_open { ")" } else { "]" }
  "{opening}{low.at}, {high.at}{closing}"
}

fn around_zero(rule: Rule) -> Text { [-2, -1, 0, 1, 2].map(steps => shown(steps, rule)).join(" ") }

test "each boundary belongs to the figure that its rule says" {
  expect around_zero(:stated(:half_up)) == "(-25, -15] (-15, -5] (-5, 5) [5, 15) [15, 25)"
  expect around_zero(:stated(:half_down)) == "[-25, -15) [-15, -5) [-5, 5] (5, 15] (15, 25]"
  expect around_zero(:stated(:half_even)) == "[-25, -15] (-15, -5) [-5, 5] (5, 15) [15, 25]"
  expect around_zero(:stated(:up)) == "[-20, -10) [-10, 0) [0, 0] (0, 10] (10, 20]"
  expect around_zero(:stated(:down)) == "(-30, -20] (-20, -10] (-10, 10) [10, 20) [20, 30)"
  expect around_zero(:stated(:ceiling)) == "(-30, -20] (-20, -10] (-10, 0] (0, 10] (10, 20]"
  expect around_zero(:stated(:floor)) == "[-20, -10) [-10, 0) [0, 10) [10, 20) [20, 30)"
}

test "by the assumed rule, a tie belongs to both of its figures" {
  expect around_zero(:assumed) == "[-25, -15] [-15, -5] [-5, 5] [5, 15] [15, 25]"
}

fn steps_for(ticks: Int, rule: Rule, way: Way) -> Int? {
  printed = Printed { steps: Integer.from_int(0), half_step: Integer.from_int(5), rule }
  printed.for_value(quotient(ticks, 1), way).steps.to_int()
}

test "only a tie that the rule leaves open goes the way that's asked for" {
  expect steps_for(25, :assumed, :up) == 3 and steps_for(25, :assumed, :down) == 2
  expect steps_for(-25, :assumed, :up) == -2 and steps_for(-25, :assumed, :down) == -3
  way = each(Way.all)
  expect steps_for(24, :assumed, way) == 2 and steps_for(-26, :assumed, way) == -3
  expect steps_for(25, :stated(:half_even), way) == 2
}
