type Coefficient = Int where -4 <= it <= 4
type Index = Int where 0 <= it < 3

// Defines variables 3 to 5 in terms of variables 0 to 2.
fn tableau_of(weights: [[Coefficient; 3]; 3]) -> Tableau {
  var tableau = Tableau.new(6)
  for at, row in weights {
    tableau.define(3 + at, List.filled_by(3, i => (Size(i), Integer.from_int(row[i]))))
  }

  tableau
}

test "a pivot solves for the other variable, in lowest terms" {
  var tableau = tableau_of([[2, 2, 0], [4, 4, 1], [0, 0, 1]])
  tableau.pivot(0, 0)
  expect tableau.rows[0].scale.to_int() == 2
  expect tableau.rows[1].scale.to_int() == 1
  expect tableau.rows[1].weights
    == Map.of_pairs([(Size(2), Integer.from_int(1)), (Size(3), Integer.from_int(2))])
}

test "pivots keep a solution, and the indexes stay right" (
  weights: [[Coefficient; 3]; 3],
  start: [Coefficient; 3],
  pivots: List<(Index, u8)>,
) {
  var tableau = tableau_of(weights), solution = start.map(n => Int(n))
  for row in weights {
    solution.push(row[0] * start[0] + row[1] * start[1] + row[2] * start[2])
  }

  for (at, choice) in pivots {
    choices = tableau.rows[at].weights.keys()
    if not choices.is_empty() { tableau.pivot(at, choices[Int(choice) % choices.size]) }
  }

  for at, row in tableau.rows {
    var sum = Integer.from_int(0)
    for variable, weight in row.weights { sum = sum.add(weight.mul_int(solution[variable])) }
    expect row.scale.sign() > 0 and row.scale.mul_int(solution[row.basic]) == sum
    for variable in 0..6 {
      expect tableau.columns[variable].has(at) == row.weights.has(variable)
      expect (tableau.row_of[variable] == at) == (row.basic == variable)
    }
  }
}
