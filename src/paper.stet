// Turns the lines of a file into a study, and keeps the names and words that a report needs.
import ./relationships
import ./study { Equation, Study }
import ./symbols { Label, Symbols }
import ./syntax { Entry, Line, Operand, Relationship }
import ./ticks { Ticks }

pub data Paper {
  study: Study,
  ticks: Ticks,
  // The study's first quantities, in order. The rest are the numbers written in relationships.
  labels: List<Label>,
  // Each line's text.
  texts: Map<Int, Text>,
  // The labels that each relationship's line names.
  mentions: Map<Int, List<Size>>,
}

pub fn Paper.text_of(self, line: Int) -> Str { @texts.get(line) else panic("the line is blank") }

pub fn read(source: Str) -> Paper {
  lines = syntax.parse(source)

  // Names come first, so that a relationship may be above them.
  var symbols = declare_names(lines)
  for line in lines {
    :relationship(relationship) = line.entry else continue
    for operand in operands(relationship) {
      if operand is :literal(literal) { symbols.add_number(literal) }
    }
  }

  var equations = List<Equation>(), mentions = Map<Int, List<Size>>()
  for line in lines {
    :relationship(relationship) = line.entry else continue
    names = operands(relationship).filter(operand => operand is :name(_))
    mentions[line.number] = names.map(name => symbols.look_up(line.number, name))
    equations.push(relationships.equation_for(relationship, line.number, symbols))
  }

  Paper {
    study: Study { quantities: symbols.quantities, equations },
    ticks: symbols.ticks,
    labels: symbols.labels,
    texts: Map.of(lines, line => (line.number, line.text)),
    mentions,
  }
}

fn declare_names(lines: [Line]) -> Symbols {
  // Half of a step needs one more place than the step does.
  ticks = Ticks { places: (lines.map(line => most_places(line.entry)).max() else 0) + 1 }
  var symbols = Symbols.new(ticks), rule: Round? = none
  for line in lines {
    symbols.declare(line, rule)
    if line.entry is :rounding(stated) { rule = stated }
  }

  symbols
}

fn most_places(entry: Entry) -> Size {
  match entry {
    :rounding(_) | :size(_, _) => 0
    :figure(declaration) =>
      declaration.rounded.map(it => max(it.value.places, it.step?.places else 0)) else 0
    :relationship(relationship) => operands(relationship).map(it => places_in(it)).max() else 0
  }
}

fn places_in(operand: Operand) -> Size {
  if operand is :literal(literal) { literal.numeral.places } else { 0 }
}

fn operands(relationship: Relationship) -> List<Operand> {
  match relationship {
    :sum(left, right) => (left + right).map(addend => addend.operand)
    :average(overall, subgroups) => [overall] + subgroups.flat_map(it => [it.rate, it.size])
    :portion(part, rate, size) => [part, rate, size]
  }
}
