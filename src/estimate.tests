import ./samples { Small }

// Two equations in three variables, which are followed by the equations' totals.
fn estimate_of(rows: [[Small; 3]; 2]) -> Estimate {
  var columns = List.filled(5, List<Entry>())
  for equation, row in rows {
    for at, weight in row { columns[at].push(Entry { equation, weight: F64(weight) }) }
    columns[3 + equation].push(Entry { equation, weight: 1.0 })
  }

  Estimate.new(columns, 2, 1)
}

fn around(value: Int, room: F64) -> Variable {
  Variable { low: F64(value) - room, high: F64(value) + room, value: F64(value) }
}

test "two equations are found to conflict, though each could hold" {
  var estimate = estimate_of([[1, -1, 0], [0, 1, -1]])
  var variables = [around(0, 1.0), around(2, 2.0), around(4, 1.0), around(0, 0.0), around(0, 0.0)]
  expect estimate.search(edit variables) is not none
}

test "values are found if there are any, even on the bounds" (
  rows: [[Small; 3]; 2],
  truth: [Small; 3],
) {
  totals = rows.map(row => row[0] * truth[0] + row[1] * truth[1] + row[2] * truth[2])
  var estimate = estimate_of(rows)
  var variables = List.filled(3, around(0, 3.0)) + totals.map(total => around(-total, 0.0))
  expect estimate.search(edit variables) is none
  expect variables.all(it => it.low - 1e-6 < it.value < it.high + 1e-6)
  for at, row in rows {
    total = math.dot(row.map(weight => F64(weight)), variables[..3].map(it => it.value))
    expect (total - F64(totals[at])).abs() < 1e-6
  }
}
