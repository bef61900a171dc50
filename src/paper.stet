// Turns the lines of a file into a study, and keeps the names and words that a report needs.
part proofs/paper

import ./fit { Values }
import ./meaning { Steps, World }
import ./numeral { power_of_ten }
import ./relationships
import ./study { Equation, Point, Quantity, Study }
import ./symbols { Label, Symbols }
import ./syntax { Entry, Line, Literal, Operand, Relationship, Rule }
import ./ticks { Ticks }

pub type Paper {
  // What the file says.
  pub readonly lines: ProofOnly<List<Line>>,
  pub readonly study: Study,
  pub readonly ticks: Ticks,
  // The study's first quantities, in order. The rest are the numbers written in relationships.
  pub readonly labels: List<Label>,
  // Each line's text.
  texts: Map<Int, Text>,
  // The labels that each relationship's line names.
  pub readonly mentions: Map<Int, List<Size>>,
  // The lines of the relationships that have a number which a reader might take to be rounded.
  pub readonly rounded_looking: Set<Int>,
}
  // No name is declared twice.
  claim symbols.have_own_names(@labels)
  // The study has the file's statements, and no others.
  claim every number: Int {
    @study.has_statement_on(number) == meaning.has_statement_on(number, @lines)
  }
  // It asks no more than the file does: statements that could be true have values that fit.
  claim every kept: Set<Int> {
    if meaning.can_be_true(@lines, kept) { @study.agrees(kept) }
  }
  // Nor does it ask less: values that fit the study fit the file.
  claim every kept: Set<Int> {
    every point: Point {
      if @study.is_fit_by(kept, point) {
        symbols.world_at(point, @labels, @ticks).fits(@lines, kept)
      }
    }
  }
  // All that is still so when a figure is printed differently.
  claim every number: Int {
    @study.has_figure_on(number) == meaning.has_figure_on(number, @lines)
  }
  claim reprints_alike(@study, @lines)
  // With a `rounding` line no figure's rule is assumed, and with none every figure's is.
  claim assumes_only_if_unstated(@study.quantities, @lines)
  claim every number: Int {
    @rounded_looking.has(number) == meaning.has_a_rounded_look_on(number, @lines)
  }

pub spec fn assumes_only_if_unstated(quantities: [Quantity], lines: [Line]) -> Bool {
  every quantity in quantities {
    quantity.has_rule(is_assumed: not meaning.states_a_rule(lines))
  }
}

pub spec fn reprints_alike(built: Study, lines: [Line]) -> Bool {
  every others: Set<Int> {
    every number: Int {
      every steps: Steps {
        built.agrees_if_printed(others, number, steps.count)
          == meaning.can_be_true_if_printed(lines, others, number, steps.count)
      }
    }
  }
}

// What the values give each name, in the file's own units.
pub spec fn Paper.world_of(self, values: Values) -> World {
  symbols.world_at(values.point(), @labels, @ticks)
}

pub fn Paper.text_of(self, line: Int) -> Str { @texts.get(line) else panic("the line is blank") }

pub fn read(source: Str) -> Paper {
  claim if succeeds {
    any syntax.parse(parsed) returned lines { parsed == source and result.lines == lines }
  }

  lines = syntax.parse(source)

  // Names come first, so that a relationship may be above them.
  var known = declare_names(lines)
  add_numbers(edit known, lines)
  Related { equations, mentions } = relate(lines, known)
  proof no_line_is_shared(lines, known, equations)
  spec symbol_table = known
  built = Study.new(known.quantities, equations)
  proof has_the_same_statements(built, lines)
  proof fits_the_same_values(built, lines, symbol_table)
  proof figures_reprint_alike(built, lines, symbol_table)

  Paper {
    lines: proof_only(lines),
    study: built,
    ticks: known.ticks,
    labels: known.labels,
    texts: Map.of(lines, line => (line.number, line.text)),
    mentions,
    rounded_looking: rounded_looking(lines),
  }
}

spec fn figures_on(number: Int, lines: [Line]) -> Int {
  lines.count(line => line.number == number and meaning.is_printed_figure(line.entry))
}

spec fn relationships_on(number: Int, lines: [Line]) -> Int {
  lines.count(line => line.number == number and line.entry is :relationship(_))
}

spec fn all_hold(equations: [Equation], kept: Set<Int>, point: Point) -> Bool {
  every equation in equations {
    if kept.has(equation.line) { equation.total(point) == 0 }
  }
}

// Whether the names may have just the values that the first `count` lines allow.
spec fn declares_first(count: Int, lines: [Line], known: Symbols) -> Bool {
  every kept: Set<Int> {
    every world: World {
      if world.denominator > 0 {
        known.allows(kept, world) == world.obeys_first(count, lines, kept)
      }
    }
  }
}

// Whether the figures have the steps and rules that the first `count` lines give them.
spec fn prints_first(count: Int, lines: [Line], known: Symbols) -> Bool {
  every number: Int {
    every steps: Steps {
      every world: World {
        if world.denominator > 0 {
          known.would_print(world, number, steps.count)
            == world.would_print_first(count, lines, number, steps.count)
        }
      }
    }
  }
}

fn declare_names(lines: [Line]) -> Symbols {
  claim if succeeds { declares_first(lines.size, lines, result) }
  claim if succeeds { prints_first(lines.size, lines, result) }
  claim if succeeds { assumes_only_if_unstated(result.quantities, lines) }
  claim if succeeds {
    every number: Int {
      study.figures_on(number, result.quantities) == figures_on(number, lines)
    }
  }

  // Half of a step needs one more place than the step does.
  ticks = Ticks { places: (lines.map(line => most_places(line.entry)).max() else 0) + 1 }
  var known = Symbols.new(ticks)

  // In a file that does state a rule, a figure above it is probably a slip, so it gets none.
  var rule: Rule? = if lines.any(line => line.entry is :rounding(_)) { none } else { :assumed }
  for at, line in lines {
    invariant rule == meaning.rule_for(lines, at)

    // Each line narrows the values by just what it declares.
    invariant declares_first(at, lines, known)
    invariant prints_first(at, lines, known)

    known.declare(line, rule)
    if line.entry is :rounding(stated) { rule = :stated(stated) }
  }

  known
}

fn add_numbers(edit known: Symbols, lines: [Line]) {
  claim known.ticks == old known.ticks and known.labels == old known.labels
  claim every at in 0..known.labels.size { known.quantities[at] == (old known.quantities)[at] }
  claim every number: Int {
    study.figures_on(number, known.quantities) == study.figures_on(number, old known.quantities)
  }

  claim if assumes_only_if_unstated(old known.quantities, lines) {
    assumes_only_if_unstated(known.quantities, lines)
  }

  for line in lines {
    :relationship(relationship) = line.entry else continue
    for operand in amounts(relationship) {
      if operand is :literal(literal) { known.add_number(literal) }
    }
  }
}

data Related { equations: List<Equation>, mentions: Map<Int, List<Size>> }

// Whether the equations hold for just those values that satisfy the first `count` lines.
spec fn relates_first(count: Int, lines: [Line], known: Symbols, equations: [Equation]) -> Bool {
  every kept: Set<Int> {
    every world: World {
      every point: Point {
        if known.pairs(world, point) and known.has_sizes_of(world) {
          all_hold(equations, kept, point) == world.satisfies_first(count, lines, kept)
        }
      }
    }
  }
}

fn relate(lines: [Line], known: Symbols) -> Related {
  claim if succeeds { relates_first(lines.size, lines, known, result.equations) }
  claim if succeeds {
    every number: Int {
      study.equations_on(number, result.equations) == relationships_on(number, lines)
    }
  }

  var equations = List<Equation>(), mentions = Map<Int, List<Size>>()
  for at, line in lines {
    invariant relates_first(at, lines, known, equations)
    invariant every number: Int {
      study.equations_on(number, equations) == relationships_on(number, lines[..at])
    }

    :relationship(relationship) = line.entry else continue
    names = operands(relationship).filter(operand => operand is :name(_))
    mentions[line.number] = names.map(name => known.look_up(line.number, name))
    equations.push(relationships.equation_for(relationship, line.number, known))
  }

  Related { equations, mentions }
}

fn rounded_looking(lines: [Line]) -> Set<Int> {
  claim every number: Int {
    result.has(number) == meaning.has_a_rounded_look_on(number, lines)
  }

  var found = Set<Int>()
  for line in lines {
    if line.entry is :relationship(it) and has_a_rounded_look(it) { found.add(line.number) }
  }

  found
}

fn has_a_rounded_look(relationship: Relationship) -> Bool {
  claim result == meaning.has_a_rounded_look(relationship)

  operands(relationship).any(operand => looks_rounded(operand))
}

fn looks_rounded(operand: Operand) -> Bool {
  claim result == meaning.looks_rounded(operand)

  :literal(Literal { numeral, unit }) = operand else return false
  match unit {
    :percentage => numeral.digits.compare(power_of_ten(numeral.places).mul_int(100)) != 0
    :plain => numeral.places > 0
  }
}

fn most_places(entry: Entry) -> Size {
  match entry {
    :rounding(_) | :size(_, _) => 0
    :figure(declaration) =>
      declaration.rounded.map(it => max(it.value.places, it.step?.places else 0)) else 0
    :relationship(relationship) => operands(relationship).map(it => places_in(it)).max() else 0
  }
}

fn places_in(operand: Operand) -> Size {
  if operand is :literal(literal) { literal.numeral.places } else { 0 }
}

fn operands(relationship: Relationship) -> List<Operand> {
  match relationship {
    :sum(left, right) => (left + right).map(addend => addend.operand)
    :average(overall, subgroups) => [overall] + subgroups.flat_map(it => [it.rate, it.size])
    :portion(part, rate, size) => [part, rate, size]
  }
}

// Leaves out the sizes, which become weights and so need no quantity.
fn amounts(relationship: Relationship) -> List<Operand> {
  match relationship {
    :sum(_, _) => operands(relationship)
    :average(overall, subgroups) => [overall] + subgroups.map(it => it.rate)
    :portion(part, rate, _) => [part, rate]
  }
}
