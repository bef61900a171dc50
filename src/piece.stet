// Chooses how to search one part of a study. The exact tableau is the quickest while it stays
// sparse, so it goes first, and floating point only guides the search once that has used up its
// allowance.
//
// If the floats get lost, the tableau carries on with twice the allowance. So in the end it has all
// that it needs, and no study goes without an answer.
import ./fraction { Fraction }
import ./guided { Guided }
import ./interval { Interval }
import ./parts { Part }
import ./search { Outcome }
import ./simplex { Simplex }

pub type Piece {
  pub readonly part: Part,
  simplex: Simplex,
  // What the tableau's pivots may cost in one search.
  allowance: Int,
  guided: Guided? = none,
}

pub fn Piece.new(take part: Part) -> Piece {
  // This is about what a guided search would cost. It keeps a float for each pair of equations.
  equations = part.study.equations
  allowance =
    10_000 + 10 * equations.sum(it => it.terms.size) + equations.size * equations.size / 10
  Piece { simplex: Simplex.new(part.study), allowance, part }
}

pub fn Piece.solve(edit self, ranges: [Interval]) -> Outcome {
  (if edit @guided is some(guided) {
    guided.solve(ranges)
  } else {
    @simplex.solve(ranges, @allowance)
  }) catch _ {
    @change_method()
    @solve(ranges)
  }
}

// Returns what `Solver.furthest` does.
pub fn Piece.furthest(edit self, ranges: [Interval], quantity: Size, sign: Int) -> Fraction? {
  (if edit @guided is some(guided) {
    guided.furthest(ranges, quantity, sign)
  } else {
    @simplex.furthest(ranges, quantity, sign, @allowance)
  }) catch _ {
    @change_method()
    @furthest(ranges, quantity, sign)
  }
}

fn Piece.change_method(edit self) {
  if @guided.take() is none {
    @guided = Guided.new(@part.study, seed: @allowance)
  } else {
    @allowance *= 2
  }
}
