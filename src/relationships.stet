// The equation for each kind of relationship. Quantities are given by their places in the study.
import big { Integer }
import ./study { Equation, Point, Term }

pub data Group { rate: Size, size: Integer }

// Says that `overall` is the average of the groups' rates, weighted by their sizes.
pub fn average(line: Int, overall: Size, groups: [Group]) -> Equation {
  claim result.line == line
  claim every point: Point {
    (result.total(point) == 0)
      == (point.numerator(overall) * groups.sum(group => group.size.value())
        == groups.sum(group => group.size.value() * point.numerator(group.rate)))
  }

  var terms = List<Term>(), everyone = Integer.from_int(0)
  for at, group in groups {
    invariant everyone.value() == groups[..at].sum(done => done.size.value())
    invariant every point: Point {
      terms.sum(term => term.weight.value() * point.numerator(term.quantity))
        == groups[..at].sum(done => done.size.value() * point.numerator(done.rate))
    }

    terms.push(Term { weight: group.size, quantity: group.rate })
    everyone = everyone.add(group.size)
  }

  terms.push(Term { weight: everyone.neg(), quantity: overall })
  Equation { line, terms }
}

// Says that `part` is `rate` percent of `size`.
pub fn portion(line: Int, part: Size, rate: Size, size: Integer) -> Equation {
  claim result.line == line
  claim every point: Point {
    (result.total(point) == 0)
      == (100 * point.numerator(part) == point.numerator(rate) * size.value())
  }

  terms = [
    Term { weight: size, quantity: rate },
    Term { weight: Integer.from_int(-100), quantity: part },
  ]
  Equation { line, terms }
}
