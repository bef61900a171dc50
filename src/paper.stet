// Turns the lines of a file into a study, and keeps the names and words that a report needs.
import big { Integer }
import ./numeral { Numeral }
import ./relationships { Group }
import ./study { Equation, Quantity, Study, Term }
import ./syntax { Addend, Declaration, Entry, Line, Literal, Mistake, Operand, Relationship, Unit }
import ./ticks { Ticks }

pub type Role = size(Integer) | figure(Declaration)
pub data Label { line: Int, name: Text, role: Role }

pub data Paper {
  study: Study,
  ticks: Ticks,
  // The study's first quantities, in order. The rest are the numbers written in relationships.
  labels: List<Label>,
  // Each line's text.
  texts: Map<Int, Text>,
  // The labels that each relationship's line names.
  mentions: Map<Int, List<Size>>,
}

pub fn Label.unit(self) -> Unit {
  if @role is :figure(declaration) { declaration.kind.unit } else { :plain }
}

pub fn Paper.text_of(self, line: Int) -> Str { @texts.get(line) else panic("the line is blank") }

pub fn read(source: Str) -> Paper {
  lines = syntax.parse(source)

  // Half of a step needs one more place than the step does.
  var builder = Builder {
    ticks: Ticks { places: (lines.map(line => most_places(line.entry)).max() else 0) + 1 },
  }

  // Names come first, so that a relationship may be above them.
  for line in lines { builder.declare(line) }
  var equations = List<Equation>()
  for line in lines {
    if line.entry is :relationship(relationship) {
      equations.push(builder.relate(line.number, relationship))
    }
  }

  Paper {
    study: Study { quantities: builder.quantities, equations },
    ticks: builder.ticks,
    labels: builder.labels,
    texts: Map.of(lines, line => (line.number, line.text)),
    mentions: builder.mentions,
  }
}

fn most_places(entry: Entry) -> Size {
  match entry {
    :rounding(_) | :size(_, _) => 0
    :figure(declaration) =>
      declaration.rounded.map(it => max(it.value.places, it.step?.places else 0)) else 0
    :relationship(relationship) => operands(relationship).map(it => places_in(it)).max() else 0
  }
}

fn places_in(operand: Operand) -> Size {
  if operand is :literal(literal) { literal.numeral.places } else { 0 }
}

fn operands(relationship: Relationship) -> List<Operand> {
  match relationship {
    :sum(left, right) => (left + right).map(addend => addend.operand)
    :average(overall, subgroups) => [overall] + subgroups.flat_map(it => [it.rate, it.size])
    :portion(part, rate, size) => [part, rate, size]
  }
}

type Builder {
  ticks: Ticks,
  rule: Round? = none,
  quantities: List<Quantity> = [],
  labels: List<Label> = [],
  by_name: Map<Text, Size> = Map(),
  mentions: Map<Int, List<Size>> = Map(),
}

fn Builder.declare(edit self, line: Line) {
  match line.entry {
    :rounding(rule) => @rule = rule
    :size(name, numeral) => {
      role = Role.size(as_size(line.number, numeral))
      @add_named(Label { line: line.number, name, role }, @ticks.exactly(numeral))
    }
    :figure(declaration) => {
      quantity = @ticks.figure(line.number, declaration, @rule)
      label = Label { line: line.number, name: declaration.name, role: :figure(declaration) }
      @add_named(label, quantity)
    }
    :relationship(_) => {}
  }
}

fn Builder.add_named(edit self, take label: Label, take quantity: Quantity) {
  if @by_name.get(label.name) is some(earlier) {
    message = "{label.name} is already declared on line {@labels[earlier].line}"
    fail Mistake { line: label.line, message }
  }

  @by_name[label.name] = @labels.size
  @labels.push(label)
  @quantities.push(quantity)
}

fn Builder.relate(edit self, line: Int, relationship: Relationship) -> Equation {
  @mentions[line] = operands(relationship).filter_map(operand => {
    if operand is :name(name) { some(@look_up(line, name)) } else { none }
  })

  match relationship {
    :sum(left, right) => {
      unit = @unit_of(line, left[0].operand)
      terms = @terms(line, left, unit, 1)
      Equation { line, terms: terms + @terms(line, right, unit, -1) }
    }
    :average(overall, subgroups) => {
      unit = @unit_of(line, overall)
      var groups = List<Group>()
      for subgroup in subgroups {
        groups.push(Group {
          rate: @quantity(line, subgroup.rate, unit),
          size: @size(line, subgroup.size),
        })
      }

      if groups.all(group => group.size.is_zero()) {
        fail Mistake { line, message: "these subgroups are all empty, so they have no average" }
      }

      relationships.average(line, @quantity(line, overall, unit), groups)
    }
    :portion(part, rate, size) => relationships.portion(
      line,
      @quantity(line, part, :plain),
      @quantity(line, rate, :percentage),
      @size(line, size),
    )
  }
}

// `side` is 1 for the left of the `=`, and -1 for the right.
fn Builder.terms(edit self, line: Int, addends: [Addend], unit: Unit, side: Int) -> List<Term> {
  var terms = List<Term>()
  for addend in addends {
    terms.push(Term {
      weight: Integer.from_int(if addend.is_subtracted { -side } else { side }),
      quantity: @quantity(line, addend.operand, unit),
    })
  }

  terms
}

fn Builder.look_up(self, line: Int, name: Str) -> Size {
  @by_name.get(name) else fail Mistake { line, message: "{name} isn't declared" }
}

fn Builder.unit_of(self, line: Int, operand: Operand) -> Unit {
  match operand {
    :name(name) => @labels[@look_up(line, name)].unit()
    :literal(literal) => literal.unit
  }
}

// Mixed units are refused, since a slip of the reviewer's would look like a fault of the author's.
fn Builder.quantity(edit self, line: Int, operand: Operand, unit: Unit) -> Size {
  found = @unit_of(line, operand)
  if found != unit {
    fail Mistake {
      line,
      message: "{operand.text()} is {found.description}, where {unit.description} is needed",
    }
  }

  match operand {
    :name(name) => @look_up(line, name)
    :literal(literal) => {
      @quantities.push(@ticks.exactly(literal.numeral))
      @quantities.size - 1
    }
  }
}

fn Builder.size(self, line: Int, operand: Operand) -> Integer {
  match operand {
    :name(name) if @labels[@look_up(line, name)].role is :size(size) => size
    :literal(Literal { numeral, unit: :plain }) => as_size(line, numeral)
    else => fail Mistake { line, message: "{operand.text()} isn't a size, as in \"size n = 120\"" }
  }
}

fn as_size(line: Int, numeral: Numeral) -> Integer {
  if numeral.places > 0 or numeral.digits.negative {
    fail Mistake { line, message: "a size is a whole number from 0 up, and {numeral.text()} isn't" }
  }

  numeral.digits
}
