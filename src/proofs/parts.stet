// Proves that what's found about a part is true of the whole study.
part of parts

// A part has the whole's statement on each of its lines.
pub proof fn has_same_statement(part: Part, whole: Study, line: Int) {
  require part.is_cut_from(whole), part.lines.has(line)
  claim whole.has_statement_on(line)
  claim whole.has_figure_on(line) == part.study.has_figure_on(line)
}

proof fn has_only_statement(part: Part, whole: Study, line: Int) {
  require part.is_cut_from(whole), part.lines.has(line)
  claim every at, quantity in whole.quantities {
    not quantity.is_printed_on(line) or part.places.has(at)
  }

  claim every row, equation in whole.equations { equation.line != line or part.rows.has(row) }

  study.count_statements(line, whole.quantities, whole.equations)
}

// `inner` has some of the lines in `kept`.
pub proof fn part_follows_whole(
  part: Part,
  whole: Study,
  kept: Set<Int>,
  inner: Set<Int>,
  line: Int,
  steps: Int,
) {
  require part.is_cut_from(whole), kept.has_all(inner)
  claim if whole.agrees(kept) { part.study.agrees(inner) }
  claim if whole.agrees_if_printed(kept, line, steps) {
    part.study.agrees_if_printed(inner, line, steps)
  }

  prove every point: Point {
    if whole.is_fit_by(kept, point) {
      part.study.is_fit_by(inner, part.share_of(point))
        and (not whole.would_print(point, line, steps)
          or part.study.would_print(part.share_of(point), line, steps))
    }
  } by {
    share_fits(part, whole, kept, inner, point)
  }
}

spec fn Part.share_of(self, point: Point) -> Point {
  Point { numerators: @places.map(place => point.numerator(place)), denominator: point.denominator }
}

proof fn share_fits(part: Part, whole: Study, kept: Set<Int>, inner: Set<Int>, point: Point) {
  spec share = part.share_of(point)

  require part.is_cut_from(whole), kept.has_all(inner), whole.is_fit_by(kept, point)

  claim part.study.is_fit_by(inner, share)
  claim every at, place in part.places { share.at(at) == point.at(place) }

  prove every at, equation in part.study.equations {
    equation.total(share) == whole.equations[part.rows[at]].total(point)
  }
}

// Whether each line in `kept` is in `inner` if it's the part's, and otherwise in `outer`.
pub spec fn Part.divides(self, kept: Set<Int>, inner: Set<Int>, outer: Set<Int>) -> Bool {
  every line in kept {
    if @lines.has(line) { inner.has(line) } else { outer.has(line) }
  }
}

pub proof fn whole_follows_part(
  part: Part,
  whole: Study,
  kept: Set<Int>,
  inner: Set<Int>,
  outer: Set<Int>,
  line: Int,
  steps: Int,
) {
  require part.is_cut_from(whole), part.divides(kept, inner, outer), whole.agrees(outer)
  claim if part.study.agrees(inner) { whole.agrees(kept) }
  claim if part.lines.has(line) and part.study.agrees_if_printed(inner, line, steps) {
    whole.agrees_if_printed(kept, line, steps)
  }

  prove every inside: Point {
    every outside: Point {
      if part.study.is_fit_by(inner, inside) and whole.is_fit_by(outer, outside) {
        whole.is_fit_by(kept, part.joined(inside, outside))
          and (not (part.lines.has(line) and part.study.would_print(inside, line, steps))
            or whole.would_print(part.joined(inside, outside), line, steps))
      }
    }
  } by {
    joined_is_allowed(part, whole, kept, inner, outer, inside, outside)
    joined_adds_up(part, whole, kept, inner, outer, inside, outside)
    if part.lines.has(line) and part.study.would_print(inside, line, steps) {
      joined_prints_alike(part, whole, inside, outside, line, steps)
    }
  }
}

// Has the values of `inside` for the part's quantities, and those of `outside` for the others.
spec fn Part.joined(self, inside: Point, outside: Point) -> Point {
  Point {
    numerators: range_list(0, outside.numerators.size)
      .map(at => @joined_numerator(inside, outside, at)),
    denominator: inside.denominator * outside.denominator,
  }
}

spec fn Part.joined_numerator(self, inside: Point, outside: Point, place: Int) -> Int {
  if @places.find_where(it => it == place) is some(at) {
    outside.denominator * inside.numerator(at)
  } else {
    inside.denominator * outside.numerator(place)
  }
}

proof fn joined_values(part: Part, whole: Study, inside: Point, outside: Point) {
  spec joined = part.joined(inside, outside)

  require part.is_cut_from(whole), outside.numerators.size == whole.quantities.size

  claim every at, place in part.places {
    joined.numerator(place) == outside.denominator * inside.numerator(at)
  }

  claim every place, _ in whole.quantities {
    part.places.has(place)
      or joined.numerator(place) == inside.denominator * outside.numerator(place)
  }
}

proof fn joined_is_allowed(
  part: Part,
  whole: Study,
  kept: Set<Int>,
  inner: Set<Int>,
  outer: Set<Int>,
  inside: Point,
  outside: Point,
) {
  spec joined = part.joined(inside, outside)

  require part.is_cut_from(whole), part.divides(kept, inner, outer)
  require part.study.is_fit_by(inner, inside), whole.is_fit_by(outer, outside)

  claim every place, quantity in whole.quantities { quantity.allows(kept, joined.at(place)) }

  prove every place, quantity in whole.quantities { quantity.allows(kept, joined.at(place)) } by {
    if part.places.find(place) is some(at) {
      study.equals_are_allowed_alike(quantity, kept, inside.at(at), joined.at(place))
    } else {
      if quantity.figure is some(figure) and part.lines.has(figure.line) {
        has_only_statement(part, whole, figure.line)
      }

      study.equals_are_allowed_alike(quantity, kept, outside.at(place), joined.at(place))
    }
  }
}

proof fn joined_adds_up(
  part: Part,
  whole: Study,
  kept: Set<Int>,
  inner: Set<Int>,
  outer: Set<Int>,
  inside: Point,
  outside: Point,
) {
  spec joined = part.joined(inside, outside)

  require part.is_cut_from(whole), part.divides(kept, inner, outer)
  require part.study.is_fit_by(inner, inside), whole.is_fit_by(outer, outside)

  claim every equation in whole.equations {
    if kept.has(equation.line) { equation.total(joined) == 0 }
  }

  joined_values(part, whole, inside, outside)

  // A quantity with only one value has it on both sides.
  prove every at, place in part.places {
    if is_fixed(whole.quantities[place]) {
      joined.numerator(place) == inside.denominator * outside.numerator(place)
    }
  } by {
    fixed_values_match(whole.quantities[place], inside.at(at), outside.at(place))
  }

  prove every row, equation in whole.equations {
    if kept.has(equation.line) { equation.total(joined) == 0 }
  } by {
    if part.rows.find(row) is some(at) {
      totals_scale(
        equation.terms,
        joined,
        outside.denominator,
        part.study.equations[at].terms,
        inside,
      )
    } else {
      if part.lines.has(equation.line) { has_only_statement(part, whole, equation.line) }
      totals_scale(equation.terms, joined, inside.denominator, equation.terms, outside)
    }
  }
}

proof fn fixed_values_match(quantity: Quantity, a: Ratio, b: Ratio) {
  require is_fixed(quantity), quantity.limits.has(a), quantity.limits.has(b)
  claim b.denominator * a.numerator == a.denominator * b.numerator
}

proof fn joined_prints_alike(
  part: Part,
  whole: Study,
  inside: Point,
  outside: Point,
  line: Int,
  steps: Int,
) {
  spec joined = part.joined(inside, outside)

  require part.is_cut_from(whole), part.lines.has(line), part.study.would_print(inside, line, steps)
  require inside.denominator > 0,
    outside.denominator > 0,
    outside.numerators.size == whole.quantities.size

  claim whole.would_print(joined, line, steps)

  has_only_statement(part, whole, line)
  prove every place, quantity in whole.quantities {
    quantity.would_print(joined.at(place), line, steps)
  } by {
    if part.places.find(place) is some(at) {
      study.equals_print_alike(quantity, inside.at(at), joined.at(place), line, steps)
    }
  }
}

proof fn totals_scale(terms: [Term], point: Point, factor: Int, others: [Term], other: Point) {
  require terms.size == others.size
  require every at, term in terms {
    term.weight == others[at].weight
      and point.numerator(term.quantity) == factor * other.numerator(others[at].quantity)
  }

  claim terms.sum(term => term.weight.value() * point.numerator(term.quantity))
    == factor * others.sum(term => term.weight.value() * other.numerator(term.quantity))

  if terms.size > 0 {
    totals_scale(terms[..terms.size - 1], point, factor, others[..others.size - 1], other)
  }
}
