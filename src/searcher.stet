// Searches one part of a study, and chooses how. The exact tableau is the quickest while it stays
// sparse, or has little to do. So it always goes first, and floats only guide the search once it
// has used up its allowance.
//
// If the floats get lost, the tableau carries on with twice the allowance. So in the end it has all
// that it needs, and no study goes without an answer.
import ./estimate { Lost }
import ./fraction { Fraction }
import ./guided { Guided }
import ./interval { Interval, Way }
import ./outcome { Outcome }
import ./parts { Part }
import ./simplex { Simplex, TooSlow }

pub type Searcher {
  pub readonly part: Part,
  simplex: Simplex,
  // What the tableau's pivots may cost in one search.
  allowance: Int,
  guided: Guided? = none,
}

pub fn Searcher.new(take part: Part) -> Searcher {
  // This is about what a guided search would cost. It keeps a float for each pair of equations.
  equations = part.study.equations
  allowance =
    10_000 + 10 * equations.sum(it => it.terms.size) + equations.size * equations.size / 10
  Searcher { simplex: Simplex.new(part.study), allowance, part }
}

pub fn Searcher.solve(edit self, ranges: [Interval]) -> Outcome {
  @run(
    (edit simplex, allowance) => simplex.solve(ranges, allowance),
    (edit guided) => guided.solve(ranges),
  )
}

// Returns what `Solver.furthest` does.
pub fn Searcher.furthest(edit self, ranges: [Interval], quantity: Size, way: Way) -> Fraction? {
  @run(
    (edit simplex, allowance) => simplex.furthest(ranges, quantity, way, allowance),
    (edit guided) => guided.furthest(ranges, quantity, way),
  )
}

fn Searcher.run<T>(
  edit self,
  by_tableau: fn(edit Simplex, Int) -> T fails TooSlow,
  by_floats: fn(edit Guided) -> T fails Lost,
) -> T {
  loop {
    return by_tableau(edit @simplex, @allowance) catch _ {
      // The allowance doubles whenever the floats get lost. So as a seed, it keeps the next try
      // from getting lost in the same way, while the same file still always gets the same answer.
      var guided = @guided.take() else Guided.new(@part.study, seed: @allowance)
      answer = by_floats(edit guided) catch _ {
        @allowance *= 2
        continue
      }

      @guided = guided
      answer
    }
  }
}
