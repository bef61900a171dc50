// Gives a quantity to each name in a file, and to each number that's written in a relationship.
part proofs/symbols

import big { Integer }
import ./meaning { Steps, World }
import ./numeral { Numeral }
import ./ratio { Ratio }
import ./study { Point, Quantity }
import ./syntax { Declaration, Line, Literal, Mistake, Operand, Rule, Unit }
import ./ticks { Ticks }

pub type Role = size(Integer) | figure(Declaration)
pub data Label { line: Int, name: Text, role: Role }

pub fn Label.unit(self) -> Unit {
  if @role is :figure(declaration) { declaration.kind.unit } else { :plain }
}

pub spec fn have_own_names(labels: [Label]) -> Bool {
  every at, label in labels {
    every earlier in labels[..at] { earlier.name != label.name }
  }
}

pub type Symbols {
  pub readonly ticks: Ticks,
  pub readonly quantities: List<Quantity> = [],
  // The first quantities, in order. The rest are the numbers.
  pub readonly labels: List<Label> = [],
  // What each quantity stands for.
  pub readonly operands: ProofOnly<List<Operand>> = proof_only([]),
  positions: Map<Operand, Size> = Map(),
}
  claim @labels.size <= @quantities.size and @operands.size == @quantities.size
  claim every operand, at in @positions { @operands.get(at) == operand }
  claim every at, operand in @operands { @positions.get(operand) == at }
  claim every at, label in @labels { @operands[at] is :name(name) and name == label.name }
  // A size or a number can only have the value that was written.
  claim every at, label in @labels {
    if label.role is :size(size) { @ticks.is_fixed(@quantities[at], Ratio.whole(size.value())) }
  }
  claim every at in @labels.size..@quantities.size {
    @operands[at] is :literal(literal) and @ticks.is_fixed(@quantities[at], literal.numeral.value())
  }

// The denominator that turns a point's numerators from ticks into the file's own units.
pub spec fn Symbols.scale(self, point: Point) -> Int { point.denominator * @ticks.per_unit() }

// Whether the point has the world's values, counted in ticks.
pub spec fn Symbols.pairs(self, world: World, point: Point) -> Bool {
  world.denominator > 0
    and point.denominator > 0
    and point.numerators.size == @quantities.size
    and every at, operand in @operands {
      world.of(operand).is_quotient(point.numerator(at), @scale(point))
    }
}

pub spec fn Symbols.has_sizes_of(self, world: World) -> Bool {
  every label in @labels {
    if label.role is :size(size) { world.named(label.name).equals(Ratio.whole(size.value())) }
  }
}

// Whether each named quantity may have the value that the world gives its name.
pub spec fn Symbols.allows(self, kept: Set<Int>, world: World) -> Bool {
  every at, label in @labels {
    @quantities[at].allows(kept, @ticks.count(world.named(label.name)))
  }
}

// Whether the world gives the figure on this line a value that's printed as this many steps.
pub spec fn Symbols.would_print(self, world: World, line: Int, steps: Int) -> Bool {
  every at, label in @labels {
    @quantities[at].would_print(@ticks.count(world.named(label.name)), line, steps)
  }
}

// The values that a point gives to the names, in the file's own units.
pub spec fn world_at(point: Point, labels: [Label], ticks: Ticks) -> World {
  World {
    names: labels.map(label => label.name),
    numerators: point.numerators,
    denominator: point.denominator * ticks.per_unit(),
  }
}

// A point that has the world's values.
pub spec fn Symbols.point_for(self, world: World) -> Point {
  numerators = range_list(0, @quantities.size).map(at => @numerator_for(world, at))
  Point { numerators, denominator: world.denominator }
}

spec fn Symbols.numerator_for(self, world: World, at: Int) -> Int {
  if @labels.get(at) is some(label) { return @ticks.count(world.named(label.name)).numerator }
  if @quantities.get(at) is some(quantity) and quantity.limits.low is some(end) {
    end.at.value() * world.denominator
  } else {
    0
  }
}

pub fn Symbols.new(ticks: Ticks) -> Symbols { Symbols { ticks } }

// Adds the name that the line declares, if any. `rule` is the one that applies to the line.
pub fn Symbols.declare(edit self, line: Line, rule: Rule?) {
  proved require @labels.size == @quantities.size
  claim @labels.size == @quantities.size and @ticks == old @ticks
  claim if succeeds {
    every number: Int {
      study.figures_on(number, @quantities)
        == study.figures_on(number, old @quantities)
          + Int(line.number == number and meaning.is_printed_figure(line.entry))
    }
  }

  claim if succeeds {
    every kept: Set<Int> {
      every world: World {
        if world.denominator > 0 {
          @allows(kept, world)
            == ((old self).allows(kept, world)
              and world.obeys(line.entry, rule, kept.has(line.number)))
        }
      }
    }
  }

  claim if succeeds {
    every number: Int {
      every steps: Steps {
        every world: World {
          if world.denominator > 0 {
            @would_print(world, number, steps.count)
              == ((old self).would_print(world, number, steps.count)
                and (line.number != number or world.would_print(line.entry, rule, steps.count)))
          }
        }
      }
    }
  }

  claim if succeeds {
    every at, quantity in @quantities {
      (old @quantities).get(at) == quantity or quantity.has_rule(is_assumed: rule == :assumed)
    }
  }

  match line.entry {
    :size(name, numeral) => {
      role = Role.size(as_size(line.number, numeral))
      quantity = @ticks.exactly(numeral)
      prove every kept: Set<Int> {
        every world: World {
          if world.denominator > 0 {
            quantity.allows(kept, @ticks.count(world.named(name)))
              == world.named(name).equals(numeral.value())
          }
        }
      } by {
        ticks.fixed_has_one_value(@ticks, quantity, numeral.value(), kept, world.named(name))
      }

      @add_named(Label { line: line.number, name, role }, quantity)
    }
    :figure(declaration) => {
      label = Label { line: line.number, name: declaration.name, role: :figure(declaration) }
      @add_named(label, @ticks.figure(line.number, declaration, rule))
    }
    :rounding(_) | :relationship(_) => {}
  }
}

fn Symbols.add_named(edit self, take label: Label, take quantity: Quantity) {
  proved require @labels.size == @quantities.size
  proved require if label.role is :size(size) {
    @ticks.is_fixed(quantity, Ratio.whole(size.value()))
  }

  claim @ticks == old @ticks
  claim if succeeds {
    @labels == old @labels + [label] and @quantities == old @quantities + [quantity]
  }

  claim @labels.size == @quantities.size

  operand = Operand.name(label.name)
  if @positions.get(operand) is some(earlier) {
    message = "{label.name} is already declared on line {@labels[earlier].line}"
    fail Mistake { line: label.line, message }
  }

  @operands = proof_only(@operands + [operand])
  @positions[operand] = @quantities.size
  @labels.push(label)
  @quantities.push(quantity)
}

// This has to come after the names are declared.
pub fn Symbols.add_number(edit self, literal: Literal) {
  claim @ticks == old @ticks and @labels == old @labels
  claim every at in 0..@labels.size { @quantities[at] == (old @quantities)[at] }
  claim every line: Int {
    study.figures_on(line, @quantities) == study.figures_on(line, old @quantities)
  }

  claim every at, quantity in @quantities {
    (old @quantities).get(at) == quantity or quantity.figure is none
  }

  operand = Operand.literal(literal)
  if @positions.has(operand) { return }
  @operands = proof_only(@operands + [operand])
  @positions[operand] = @quantities.size
  @quantities.push(@ticks.exactly(literal.numeral))
}

pub fn Symbols.look_up(self, line: Int, operand: Operand) -> Size {
  claim if succeeds { @operands.get(result) == operand }

  @positions.get(operand) else fail Mistake { line, message: "{operand.text()} isn't declared" }
}

pub fn Symbols.unit_of(self, line: Int, operand: Operand) -> Unit {
  match operand {
    :name(_) => @labels[@look_up(line, operand)].unit()
    :literal(literal) => literal.unit
  }
}

// Mixed units are refused, since a slip of the reviewer's would look like a fault of the author's.
pub fn Symbols.quantity(self, line: Int, operand: Operand, unit: Unit) -> Size {
  claim if succeeds { @operands.get(result) == operand }

  found = @unit_of(line, operand)
  if found != unit {
    fail Mistake {
      line,
      message: "{operand.text()} is {found.description}, where {unit.description} is needed",
    }
  }

  @look_up(line, operand)
}

pub fn Symbols.size(self, line: Int, operand: Operand) -> Integer {
  claim if succeeds {
    every world: World {
      if @has_sizes_of(world) { world.of(operand).equals(Ratio.whole(result.value())) }
    }
  }

  match operand {
    :name(_) if @labels[@look_up(line, operand)].role is :size(size) => size
    :literal(Literal { numeral, unit: :plain }) => as_size(line, numeral)
    else => fail Mistake { line, message: "{operand.text()} isn't a size, as in \"size n = 120\"" }
  }
}

fn as_size(line: Int, numeral: Numeral) -> Integer {
  claim if succeeds { numeral.value() == Ratio.whole(result.value()) }

  if numeral.places > 0 or numeral.digits.negative {
    fail Mistake { line, message: "a size is a whole number from 0 up, and {numeral.text()} isn't" }
  }

  numeral.digits
}
