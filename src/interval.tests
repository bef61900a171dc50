import ./samples { Small, quotient }

data SmallEnd { at: Small, is_open: Bool }

fn small_interval(low: SmallEnd?, high: SmallEnd?) -> Interval {
  Interval {
    low: low.map(end => End { at: Integer.from_int(end.at), is_open: end.is_open }),
    high: high.map(end => End { at: Integer.from_int(end.at), is_open: end.is_open }),
  }
}

// Lists the interval's members from -4 to 4, counted in halves.
fn halves_in(interval: Interval) -> List<Int> {
  List.filled_by(17, i => i - 8).filter(n => interval.contains(quotient(n, 2)))
}

test "a closed end is in the interval, and an open one isn't" {
  interval = small_interval(SmallEnd { at: -1, is_open: false }, SmallEnd { at: 1, is_open: true })
  expect halves_in(interval) == [-2, -1, 0, 1]
}

test "an interval is empty just when it has no members" (low: SmallEnd?, high: SmallEnd?) {
  interval = small_interval(low, high)
  expect interval.is_empty() == halves_in(interval).is_empty()
}

test "an intersection has the members of both" (ends: [SmallEnd?; 4]) {
  a = small_interval(ends[0], ends[1])
  b = small_interval(ends[2], ends[3])
  expect halves_in(a.intersection(b)) == halves_in(a).filter(n => halves_in(b).has(n))
}
