import ./numeral
import ./samples { Small }

// Each row has a weight for each unknown, and then a constant.
fn system_of(rows: [[Small; 4]; 3]) -> List<List<(Size, Integer)>> {
  rows.map(row => List.filled_by(4, at => (Size(at), Integer.from_int(row[at]))))
}

test "the solution is exact" {
  values = solve(system_of([[3, 0, 0, -1], [1, 1, 0, -1], [0, 3, -2, 1]])) else panic("no solution")
  expect values.map(it => numeral.exact_text(it)) == ["1/3", "2/3", "1.5"]
}

test "a system is solved unless its determinant is zero" (rows: [[Small; 4]; 3]) {
  [a, b, c] = rows
  determinant = a[0] * (b[1] * c[2] - b[2] * c[1])
    - a[1] * (b[0] * c[2] - b[2] * c[0])
    + a[2] * (b[0] * c[1] - b[1] * c[0])
  solution = solve(system_of(rows))
  expect (solution is none) == (determinant == 0)

  values = (solution else return) + [Fraction.whole(Integer.from_int(1))]
  for terms in system_of(rows) {
    expect fraction.weighted_sum(Map.of_pairs(terms), values).numerator.is_zero()
  }
}
