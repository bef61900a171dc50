import big
import ./verdict
import ./samples { SmallStudy, between, figure }

fn lines_of_parts(study: Study) -> List<List<Int>> {
  split(study).map(it => it.lines.keys().sorted())
}

fn sum(line: Int, quantities: [Size]) -> Equation {
  Equation {
    line,
    terms: quantities.map(at => Term { weight: big.Integer.from_int(1), quantity: at }),
  }
}

test "a size doesn't tie statements together, but an unprinted figure does" {
  figures = List.filled_by(3, at => Quantity {
    limits: between(0, 90),
    figure: figure(at + 1, 3, :stated(:up)),
  })

  equations = [sum(4, [0, 3]), sum(5, [1, 3]), sum(6, [3])]
  expect lines_of_parts(Study.new(figures + [Quantity { limits: between(7, 7) }], copy equations))
    == [[1, 4], [2, 5], [3], [6]]
  expect lines_of_parts(Study.new(figures + [Quantity { limits: between(7, 8) }], equations))
    == [[1, 2, 4, 5, 6], [3]]
}

test "a study agrees just if each of its parts does" (small: SmallStudy) {
  dense = small.study()
  equations = dense.equations.map(it => Equation {
    ..it,
    terms: it.terms.filter(term => term.weight.sign() > 0),
  })

  whole = Study.new(copy dense.quantities, equations)
  expect lines_of_parts(whole).flat_map(it => it).sorted() == whole.lines().keys().sorted()
  expect (verdict.judge(whole) is :consistent(_))
    == split(whole).all(part => verdict.judge(part.study) is :consistent(_))
}
