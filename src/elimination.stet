// Solves a square system of sparse linear equations exactly, by Gaussian elimination.
import big { Integer }
import ./fraction { Fraction }
import ./tableau { Row, Tableau }

// Each equation's terms add up to zero. The unknowns are numbered from 0, and the variable after
// them stands for the number 1. Returns none unless there's just one solution.
pub fn solve(equations: [List<(Size, Integer)>]) -> List<Fraction>? {
  count = equations.size
  var tableau = Tableau.new(2 * count + 1)
  for at, terms in equations { tableau.define(count + 1 + at, terms) }

  var solved = List<Row>()
  for _ in 0..count {
    (at, unknown) = try next_pivot(tableau)
    solved.push(tableau.eliminate(at, unknown))
  }

  var values = List.filled(count + 1, Fraction.whole(Integer.from_int(1)))
  for row in reverse solved {
    values[row.basic] = fraction.weighted_sum(row.weights, values).over(row.scale)
  }

  values.truncate(count)
  values
}

// Picks a row and an unknown that will add few terms to the other rows, by Markowitz's rule. It
// only tries the shortest row and the rarest unknown.
fn next_pivot(tableau: Tableau) -> (Size, Size)? {
  count = tableau.rows.size
  shortest = try tableau.rows.find_min_by(row => (row.weights.is_empty(), row.weights.size))
  rarest = try tableau.columns[..count].find_min_by(rows => (rows.is_empty(), rows.size))
  var choices = tableau.columns[rarest].keys().map(at => (at, Size(rarest)))
  for unknown, _ in tableau.rows[shortest].weights {
    if unknown < count { choices.push((shortest, unknown)) }
  }

  choices.min_by(
    ((at, unknown)) => (tableau.rows[at].weights.size - 1) * (tableau.columns[unknown].size - 1)
  )
}
