// Turns the lines of a file into a study, and keeps the names and words that a report needs.
import big { Integer }
import ./divisors { divide_exactly }
import ./interval { End, Interval }
import ./numeral { Numeral, power_of_ten }
import ./relationships { Group }
import ./rounding { Printed }
import ./study { Equation, Figure, Quantity, Study, Term }
import ./syntax {
  Addend, Declaration, Entry, Line, Literal, Mistake, Operand, Relationship, Rounded, Unit,
}

pub type Role = size(Integer) | figure(Declaration)
pub data Label { line: Int, name: Text, role: Role }

pub data Paper {
  study: Study,
  // A tick is one in this decimal place.
  tick_places: Size,
  // The study's first quantities, in order. The rest are the numbers written in relationships.
  labels: List<Label>,
  // Each line's text.
  texts: Map<Int, Text>,
  // The labels that each relationship's line names.
  mentions: Map<Int, List<Size>>,
}

pub fn Label.unit(self) -> Unit {
  if @role is :figure(declaration) { declaration.kind.unit } else { :plain }
}

pub fn Paper.text_of(self, line: Int) -> Str { @texts.get(line) else panic("the line is blank") }

pub fn read(source: Str) -> Paper {
  lines = syntax.parse(source)

  // Half of a step needs one more place than the step does.
  var builder = Builder {
    tick_places: (lines.map(line => most_places(line.entry)).max() else 0) + 1,
  }

  // Names come first, so that a relationship may be above them.
  for line in lines { builder.declare(line) }
  var equations = List<Equation>()
  for line in lines {
    if line.entry is :relationship(relationship) {
      equations.push(builder.relate(line.number, relationship))
    }
  }

  Paper {
    study: Study { quantities: builder.quantities, equations },
    tick_places: builder.tick_places,
    labels: builder.labels,
    texts: Map.of(lines, line => (line.number, line.text)),
    mentions: builder.mentions,
  }
}

fn most_places(entry: Entry) -> Size {
  match entry {
    :rounding(_) | :size(_, _) => 0
    :figure(declaration) =>
      declaration.rounded.map(it => max(it.value.places, step_of(it).places)) else 0
    :relationship(relationship) => operands(relationship).map(it => places_in(it)).max() else 0
  }
}

// The step is one in the last place, unless the file gives another.
fn step_of(rounded: Rounded) -> Numeral {
  rounded.step else Numeral { digits: Integer.from_int(1), places: rounded.value.places }
}

fn places_in(operand: Operand) -> Size {
  if operand is :literal(literal) { literal.numeral.places } else { 0 }
}

fn operands(relationship: Relationship) -> List<Operand> {
  match relationship {
    :sum(left, right) => (left + right).map(addend => addend.operand)
    :average(overall, subgroups) => [overall] + subgroups.flat_map(it => [it.rate, it.size])
    :portion(part, rate, size) => [part, rate, size]
  }
}

type Builder {
  tick_places: Size,
  rule: Round? = none,
  quantities: List<Quantity> = [],
  labels: List<Label> = [],
  by_name: Map<Text, Size> = Map(),
  mentions: Map<Int, List<Size>> = Map(),
}

fn Builder.ticks(self, numeral: Numeral) -> Integer { numeral.padded(@tick_places) }

fn Builder.exactly(self, numeral: Numeral) -> Quantity {
  end = End { at: @ticks(numeral) }
  Quantity { limits: Interval { low: end, high: end } }
}

fn Builder.declare(edit self, line: Line) {
  match line.entry {
    :rounding(rule) => @rule = rule
    :size(name, numeral) => {
      role = Role.size(as_size(line.number, numeral))
      @add_named(Label { line: line.number, name, role }, @exactly(numeral))
    }
    :figure(declaration) => {
      Declaration { kind, name, rounded } = declaration
      limits = Interval { low: @limit(kind.low), high: @limit(kind.high) }
      figure = rounded.map(it => Figure { line: line.number, printed: @printed(line.number, it) })
      @add_named(
        Label { line: line.number, name, role: :figure(declaration) },
        Quantity { limits, figure },
      )
    }
    :relationship(_) => {}
  }
}

fn Builder.limit(self, limit: Int?) -> End? {
  End { at: power_of_ten(@tick_places).mul_int(try limit) }
}

fn Builder.printed(self, line: Int, rounded: Rounded) -> Printed {
  rule = @rule else fail Mistake {
    line,
    message: "state the rule above this figure, as in \"rounding half-up\"",
  }

  step = @ticks(step_of(rounded))
  if step.sign() <= 0 {
    fail Mistake { line, message: "a step has to be above zero" }
  }

  if @ticks(rounded.value).div_rem_floor(step) is some(steps) and steps.remainder.is_zero() {
    return Printed {
      steps: steps.quotient,
      half_step: divide_exactly(step, Integer.from_int(2)),
      rule,
    }
  }

  fail Mistake {
    line,
    message: "{rounded.value.text()} isn't a multiple of its step, {step_of(rounded).text()}",
  }
}

fn Builder.add_named(edit self, take label: Label, take quantity: Quantity) {
  if @by_name.get(label.name) is some(earlier) {
    message = "{label.name} is already declared on line {@labels[earlier].line}"
    fail Mistake { line: label.line, message }
  }

  @by_name[label.name] = @labels.size
  @labels.push(label)
  @quantities.push(quantity)
}

fn Builder.relate(edit self, line: Int, relationship: Relationship) -> Equation {
  @mentions[line] = operands(relationship).filter_map(operand => {
    if operand is :name(name) { some(@look_up(line, name)) } else { none }
  })

  match relationship {
    :sum(left, right) => {
      unit = @unit_of(line, left[0].operand)
      terms = @terms(line, left, unit, 1)
      Equation { line, terms: terms + @terms(line, right, unit, -1) }
    }
    :average(overall, subgroups) => {
      unit = @unit_of(line, overall)
      var groups = List<Group>()
      for subgroup in subgroups {
        groups.push(Group {
          rate: @quantity(line, subgroup.rate, unit),
          size: @size(line, subgroup.size),
        })
      }

      if groups.all(group => group.size.is_zero()) {
        fail Mistake { line, message: "these subgroups are all empty, so they have no average" }
      }

      relationships.average(line, @quantity(line, overall, unit), groups)
    }
    :portion(part, rate, size) => relationships.portion(
      line,
      @quantity(line, part, :plain),
      @quantity(line, rate, :percentage),
      @size(line, size),
    )
  }
}

// `side` is 1 for the left of the `=`, and -1 for the right.
fn Builder.terms(edit self, line: Int, addends: [Addend], unit: Unit, side: Int) -> List<Term> {
  var terms = List<Term>()
  for addend in addends {
    terms.push(Term {
      weight: Integer.from_int(if addend.is_subtracted { -side } else { side }),
      quantity: @quantity(line, addend.operand, unit),
    })
  }

  terms
}

fn Builder.look_up(self, line: Int, name: Str) -> Size {
  @by_name.get(name) else fail Mistake { line, message: "{name} isn't declared" }
}

fn Builder.unit_of(self, line: Int, operand: Operand) -> Unit {
  match operand {
    :name(name) => @labels[@look_up(line, name)].unit()
    :literal(literal) => literal.unit
  }
}

// Mixed units are refused, since a slip of the reviewer's would look like a fault of the author's.
fn Builder.quantity(edit self, line: Int, operand: Operand, unit: Unit) -> Size {
  found = @unit_of(line, operand)
  if found != unit {
    fail Mistake {
      line,
      message: "{operand.text()} is {found.description}, where {unit.description} is needed",
    }
  }

  match operand {
    :name(name) => @look_up(line, name)
    :literal(literal) => {
      @quantities.push(@exactly(literal.numeral))
      @quantities.size - 1
    }
  }
}

fn Builder.size(self, line: Int, operand: Operand) -> Integer {
  match operand {
    :name(name) if @labels[@look_up(line, name)].role is :size(size) => size
    :literal(Literal { numeral, unit: :plain }) => as_size(line, numeral)
    else => fail Mistake { line, message: "{operand.text()} isn't a size, as in \"size n = 120\"" }
  }
}

fn as_size(line: Int, numeral: Numeral) -> Integer {
  if numeral.places > 0 or numeral.digits.negative {
    fail Mistake { line, message: "a size is a whole number from 0 up, and {numeral.text()} isn't" }
  }

  numeral.digits
}
