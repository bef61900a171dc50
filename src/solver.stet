// Searches for values that fit, in one part of a study at a time. Nothing here is trusted: it only
// proposes answers, with evidence that's checked elsewhere.
import big { Integer }
import ./fit { Values }
import ./fraction { Fraction }
import ./interval { Interval, Way }
import ./outcome { Obstacle }
import ./parts { Part }
import ./refutation { Refutation }
import ./searcher { Searcher }
import ./study { Study }
import ./variables { Numbering, with_totals }

// A conflict has the lines that its refutation uses.
pub type Proposal = fit(Values) | conflict(lines: Set<Int>, Refutation)

// Each search starts where the last one ended, so a search of nearly the same lines is quick.
pub type Solver { searchers: List<Searcher> }

pub fn Solver.new(study: Study) -> Solver {
  in_order = parts.split(study).sorted_by(part => part.rows[..])
  Solver { searchers: in_order.map(part => Searcher.new(part)) }
}

// Decides whether the statements on these lines agree. The study has to have the equations of the
// one given to `new`, but its quantities may have other ranges.
pub fn Solver.propose(edit self, study: Study, lines: Set<Int>) -> Proposal {
  ranges = study.quantities.map(quantity => quantity.range(lines))
  if ranges.find_where(range => range.is_empty()) is some(at) {
    return :conflict(lines_behind(study, lines, [Size(at)]), :empty_range(at))
  }

  var found = List<Fraction?>.filled(ranges.size, none)
  for edit searcher in @searchers {
    match take searcher.solve(ranges_in(searcher.part, ranges, lines)) {
      :fit(values) => for at, value in take values { found[searcher.part.places[at]] = value }
      :stuck(obstacle) => return conflict(study, lines, searcher.part, obstacle)
    }
  }

  var fractions = List<Fraction>()
  for at, value in take found { fractions.push(value else unconstrained(ranges[at])) }
  :fit(Values { fractions })
}

// Returns how far the quantity can go this way, or none if there's no end. If it can only come
// close to a number, the result is short of that by too little to pass a whole tick. The quantity
// has to be a figure's, and the statements on these lines have to agree.
pub fn Solver.furthest(
  edit self,
  study: Study,
  lines: Set<Int>,
  quantity: Size,
  way: Way,
) -> Fraction? {
  ranges = study.quantities.map(it => it.range(lines))
  for edit searcher in @searchers {
    at = searcher.part.places.find(quantity) else continue
    return searcher.furthest(ranges_in(searcher.part, ranges, lines), at, way)
  }

  panic("the quantity is in none of the parts")
}

// A quantity that's in no part is a size or an unprinted figure, so any end that it has is closed.
fn unconstrained(range: Interval) -> Fraction {
  Fraction.whole(range.low?.at else Integer.from_int(0))
}

// Returns a range for each of the part's variables, given one for each quantity of the whole study.
fn ranges_in(part: Part, ranges: [Interval], lines: Set<Int>) -> List<Interval> {
  with_totals(part.places.map(at => ranges[at]), part.study, lines)
}

fn conflict(study: Study, lines: Set<Int>, part: Part, obstacle: Obstacle) -> Proposal {
  var multipliers = List.filled(study.equations.size, Integer.from_int(0))
  for at, row in part.rows { multipliers[row] = obstacle.multipliers[at] }
  :conflict(lines_behind(part.study, lines, obstacle.variables), :combination(multipliers))
}

// Returns those of the lines that put bounds on these variables.
fn lines_behind(study: Study, lines: Set<Int>, variables: [Size]) -> Set<Int> {
  numbering = Numbering.of(study)
  Set.of(variables.filter_map(variable => {
    if numbering.equation_of(variable) is some(equation) {
      some(study.equations[equation].line)
    } else {
      study.quantities[variable].figure?.line
    }
  })).intersection(lines)
}
