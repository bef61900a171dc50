// Solves a square system of sparse linear equations exactly, by Gaussian elimination.
import big { Integer }
import ./fraction { Fraction }
import ./tableau { Row, Tableau }

// Each equation's terms add up to zero. The unknowns are numbered from 0, and the variable after
// them stands for the number 1. Returns none unless there's just one solution.
pub fn solve(equations: [List<(Size, Integer)>]) -> List<Fraction>? {
  count = equations.size
  var tableau = Tableau.new(2 * count + 1)
  for at, terms in equations { tableau.define(count + 1 + at, terms) }

  var rows = TermCounts {}, unknowns = TermCounts {}, solved = List<Row>()
  var changed_rows = List.filled_by(count, at => Size(at)), changed_unknowns = copy changed_rows
  for _ in 0..count {
    shortest = try rows.smallest(changed_rows, at => tableau.rows[at].weights.size)
    rarest = try unknowns.smallest(changed_unknowns, at => tableau.columns[at].size)
    (at, unknown) = try best_pivot(tableau, shortest, rarest)
    changed_rows = tableau.columns[unknown].keys()
    changed_unknowns = unknowns_in(tableau, at)
    solved.push(tableau.eliminate(at, unknown))
  }

  var values = List.filled(count + 1, Fraction.whole(Integer.from_int(1)))
  for row in reverse solved {
    values[row.basic] = fraction.weighted_sum(row.weights, values).over(row.scale)
  }

  values.truncate(count)
  values
}

// Picks a row and an unknown that will add few terms to the other rows, by Markowitz's rule.
fn best_pivot(tableau: Tableau, shortest_row: Size, rarest_unknown: Size) -> (Size, Size)? {
  choices = tableau.columns[rarest_unknown].keys().map(at => (at, rarest_unknown))
    + unknowns_in(tableau, shortest_row).map(unknown => (shortest_row, unknown))
  choices.min_by(((at, unknown)) => {
    (tableau.rows[at].weights.size - 1) * (tableau.columns[unknown].size - 1)
  })
}

fn unknowns_in(tableau: Tableau, row: Size) -> List<Size> {
  tableau.rows[row].weights.keys().filter(variable => variable < tableau.rows.size)
}

// How many terms each row has, or how many rows have each unknown. An entry is a count and a
// position. Those that are out of date are only dropped when they come up.
type TermCounts { entries: Heap<(Int, Size)> = Heap() }

// Returns the position whose count is the smallest above zero.
fn TermCounts.smallest(edit self, changed: [Size], count_of: fn(Size) -> Int) -> Size? {
  for at in changed { @entries.push((count_of(at), at), (a, b) => a < b) }
  loop {
    (count, at) = try @entries.peek()
    if count > 0 and count == count_of(at) { return at }
    _ = @entries.pop((a, b) => a < b)
  }
}
