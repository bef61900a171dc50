import big { Integer }
import ./interval { End }
import ./numeral { power_of_ten }
import ./samples { between, equation }
import ./study { Quantity, Study }

// Returns a searcher that has split `whole` into thirds, though its tableau could only afford one
// pivot.
fn after_thirds_of(whole: Integer) -> Searcher {
  end = End { at: whole }
  ranges: List<Interval> = [Interval {}, Interval {}, Interval { low: end, high: end }]

  // The equations are repeated, to make a pivot cost something.
  equations =
    List.filled_by(20, at => equation(at + 1, if at < 10 { [3, 0, -1] } else { [0, 3, -1] }))
  var searcher = Searcher.new(
    parts.split(Study.new(List.filled(3, Quantity { limits: Interval {} }), equations))[0]
  )
  searcher.allowance = 1
  expect searcher.solve(ranges + List.filled(20, between(0, 0))) is :fit(values)
    and values[0] == Fraction { numerator: whole, denominator: Integer.from_int(3) }
  searcher
}

test "floats take over once the tableau has used up its allowance" {
  expect after_thirds_of(power_of_ten(each(2, 40))).guided is not none
}

test "the tableau carries on if the numbers are too large for floats" {
  expect after_thirds_of(power_of_ten(400)).guided is none
}
