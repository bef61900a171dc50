// What the lines of a file say, as README.md describes them. This is only for claims. It knows
// nothing of ticks, intervals or equations, and shares no arithmetic with the code that it judges.
import big
import ./ratio { Ratio }
import ./syntax {
  Addend, Declaration, Entry, Kind, Line, Operand, Relationship, Rounded, Rule, Subgroup,
}

// A way that things could really be: an unrounded value for each name. Any fractions will do, since
// they can always be put over one denominator.
pub spec data World { names: List<Text>, numerators: List<Int>, denominator: Int }

pub spec fn World.named(self, name: Text) -> Ratio {
  numerator = if @names.find(name) is some(at) { @numerators.get(at) else 0 } else { 0 }
  Ratio { numerator, denominator: @denominator }
}

// A number that's written in a relationship is exact.
pub spec fn World.of(self, operand: Operand) -> Ratio {
  match operand {
    :name(name) => @named(name)
    :literal(literal) => literal.numeral.value()
  }
}

pub spec fn is_within_limits(x: Ratio, kind: Kind) -> Bool {
  match kind {
    :percent => 0 <= x.numerator <= 100 * x.denominator
    :total => 0 <= x.numerator
    :change | :number => true
  }
}

// With no step of its own, a figure is rounded to its last digit.
pub spec fn step_size(rounded: Rounded) -> Ratio {
  if rounded.step is some(step) { return step.value() }
  Ratio { numerator: 1, denominator: big.power(10, rounded.value.places) }
}

pub spec data Steps { count: Int }

// Whether `dividend / divisor` may be rounded to `whole`. The meaning of each stated rule is the
// big library's. By the assumed one, no whole number is nearer.
pub spec fn is_rounded(whole: Int, dividend: Int, divisor: Int, rule: Rule) -> Bool {
  match rule {
    :stated(round) => big.is_rounded_quotient(whole, dividend, divisor, round)
    :assumed => -divisor <= 2 * (whole * divisor - dividend) <= divisor
  }
}

// Whether rounding `x` to a whole number of steps gives what was printed.
pub spec fn rounds_to(x: Ratio, rounded: Rounded, rule: Rule) -> Bool {
  step = step_size(rounded)
  exact = x.over(step)
  any steps: Steps {
    Ratio.whole(steps.count).times(step).equals(rounded.value.value())
      and is_rounded(steps.count, exact.numerator, exact.denominator, rule)
  }
}

// Whether a figure could be `x`. If its printed value isn't kept, only its limits apply.
pub spec fn could_be(declaration: Declaration, x: Ratio, rule: Rule?, is_kept: Bool) -> Bool {
  is_within_limits(x, declaration.kind)
    and if is_kept and declaration.rounded is some(rounded) {
      rule is some(known) and rounds_to(x, rounded, known)
    } else {
      true
    }
}

// The value of the first `count` addends.
pub spec fn World.total(self, addends: [Addend], count: Int) -> Ratio {
  if count <= 0 or count > addends.size { return Ratio.whole(0) }
  addend = addends[count - 1]
  value = @of(addend.operand)
  @total(addends, count - 1).plus(if addend.is_subtracted { value.negated() } else { value })
}

// The size of the first `count` subgroups together.
pub spec fn World.everyone(self, subgroups: [Subgroup], count: Int) -> Ratio {
  if count <= 0 or count > subgroups.size { return Ratio.whole(0) }
  @everyone(subgroups, count - 1).plus(@of(subgroups[count - 1].size))
}

// The sum of the first `count` subgroups' rates, each times its size.
pub spec fn World.weighted(self, subgroups: [Subgroup], count: Int) -> Ratio {
  if count <= 0 or count > subgroups.size { return Ratio.whole(0) }
  subgroup = subgroups[count - 1]
  @weighted(subgroups, count - 1).plus(@of(subgroup.rate).times(@of(subgroup.size)))
}

pub spec fn World.satisfies(self, relationship: Relationship) -> Bool {
  match relationship {
    :sum(left, right) => @total(left, left.size).equals(@total(right, right.size))
    :average(overall, subgroups) => @of(overall)
      .times(@everyone(subgroups, subgroups.size))
      .equals(@weighted(subgroups, subgroups.size))
    :portion(part, rate, size) =>
      @of(part).times(Ratio.whole(100)).equals(@of(rate).times(@of(size)))
  }
}

// Whether a reader might take it for a rounded figure: it's a written percentage other than 100%,
// or a plain number with a decimal point.
pub spec fn looks_rounded(operand: Operand) -> Bool {
  :literal(literal) = operand else return false
  match literal.unit {
    :percentage => not literal.numeral.value().equals(Ratio.whole(100))
    :plain => literal.numeral.places > 0
  }
}

pub spec fn has_a_rounded_look(relationship: Relationship) -> Bool {
  match relationship {
    :sum(left, right) =>
      left.any(it => looks_rounded(it.operand)) or right.any(it => looks_rounded(it.operand))
    :average(overall, subgroups) => looks_rounded(overall)
      or subgroups.any(it => looks_rounded(it.rate) or looks_rounded(it.size))
    :portion(part, rate, size) => looks_rounded(part) or looks_rounded(rate) or looks_rounded(size)
  }
}

pub spec fn has_a_rounded_look_on(number: Int, lines: [Line]) -> Bool {
  any line in lines {
    line.number == number and line.entry is :relationship(it) and has_a_rounded_look(it)
  }
}

pub spec fn is_printed_figure(entry: Entry) -> Bool {
  entry is :figure(declaration) and declaration.rounded is not none
}

// A statement is a printed figure or a relationship.
pub spec fn has_statement_on(number: Int, lines: [Line]) -> Bool {
  any line in lines {
    line.number == number and (is_printed_figure(line.entry) or line.entry is :relationship(_))
  }
}

// The rule on the nearest `rounding` line above `lines[at]`.
pub spec fn rule_above(lines: [Line], at: Int) -> Round? {
  if at <= 0 or at > lines.size { return none }
  if lines[at - 1].entry is :rounding(rule) { rule } else { rule_above(lines, at - 1) }
}

pub spec fn states_a_rule(lines: [Line]) -> Bool {
  any line in lines { line.entry is :rounding(_) }
}

// The rule for a figure at `lines[at]`. It's only assumed if the file has no `rounding` line at
// all.
pub spec fn rule_for(lines: [Line], at: Int) -> Rule? {
  if not states_a_rule(lines) { return :assumed }
  :stated(try rule_above(lines, at))
}

// Whether the name that's declared here, if any, has a value that the declaration allows.
pub spec fn World.obeys(self, entry: Entry, rule: Rule?, is_kept: Bool) -> Bool {
  match entry {
    :size(name, size) => @named(name).equals(size.value())
    :figure(declaration) => could_be(declaration, @named(declaration.name), rule, is_kept)
    :rounding(_) | :relationship(_) => true
  }
}

pub spec fn World.obeys_first(self, count: Int, lines: [Line], kept: Set<Int>) -> Bool {
  every at in 0..min(count, lines.size) {
    @obeys(lines[at].entry, rule_for(lines, at), kept.has(lines[at].number))
  }
}

pub spec fn World.satisfies_first(self, count: Int, lines: [Line], kept: Set<Int>) -> Bool {
  every at in 0..min(count, lines.size) {
    if lines[at].entry is :relationship(relationship) and kept.has(lines[at].number) {
      @satisfies(relationship)
    }
  }
}

// Whether these values have the file's sizes and limits, and make the kept statements true.
pub spec fn World.fits(self, lines: [Line], kept: Set<Int>) -> Bool {
  @denominator > 0
    and @obeys_first(lines.size, lines, kept)
    and @satisfies_first(lines.size, lines, kept)
}

pub spec fn can_be_true(lines: [Line], kept: Set<Int>) -> Bool {
  any world: World { world.fits(lines, kept) }
}

// Whether `x` would be printed as this many of the figure's steps.
pub spec fn rounds_to_steps(x: Ratio, rounded: Rounded, rule: Rule, steps: Int) -> Bool {
  exact = x.over(step_size(rounded))
  is_rounded(steps, exact.numerator, exact.denominator, rule)
}

// The same for a declaration, which says nothing if its figure wasn't printed.
pub spec fn would_print(declaration: Declaration, x: Ratio, rule: Rule?, steps: Int) -> Bool {
  rounded = declaration.rounded else return true
  rule is some(known) and rounds_to_steps(x, rounded, known, steps)
}

pub spec fn World.would_print(self, entry: Entry, rule: Rule?, steps: Int) -> Bool {
  :figure(declaration) = entry else return true
  would_print(declaration, @named(declaration.name), rule, steps)
}

pub spec fn World.would_print_first(
  self,
  count: Int,
  lines: [Line],
  number: Int,
  steps: Int,
) -> Bool {
  every at in 0..min(count, lines.size) {
    lines[at].number != number or @would_print(lines[at].entry, rule_for(lines, at), steps)
  }
}

pub spec fn has_figure_on(number: Int, lines: [Line]) -> Bool {
  any line in lines { line.number == number and is_printed_figure(line.entry) }
}

// Whether the other statements could be true, had the figure on line `number` been printed as this
// many steps, with the same kind, step and rule.
pub spec fn can_be_true_if_printed(
  lines: [Line],
  others: Set<Int>,
  number: Int,
  steps: Int,
) -> Bool {
  any world: World {
    world.fits(lines, others) and world.would_print_first(lines.size, lines, number, steps)
  }
}
