// Splits a study's file into lines, and works out what each one says. Names aren't looked up here.
import big { Integer }
import scan { Scanner }
import ./numeral { Numeral }

// Something in the file that can't be understood.
pub data Mistake { line: Int, message: Text }

pub table Unit | suffix: Str | description: Str {
  percentage   | "%"         | "a percentage"
  plain        | ""          | "a plain number"
}

// The kinds of figure, with the limits that each one's value is within.
pub table Kind | unit: Unit  | low: Int? | high: Int? {
  percent      | :percentage | 0         | 100
  change       | :percentage | none      | none
  total        | :plain      | 0         | none
  number       | :plain      | none      | none
}

pub data Literal { numeral: Numeral, unit: Unit }
pub type Operand = name(Text) | literal(Literal)

pub fn Literal.text(self) -> Text { "{@numeral.text()}{@unit.suffix}" }

pub fn Operand.text(self) -> Text {
  match self {
    :name(name) => name
    :literal(literal) => literal.text()
  }
}

// It only has a step if the file gives one.
pub data Rounded { value: Numeral, step: Numeral? }

// With no step of its own, a figure is rounded to its last digit.
pub fn Rounded.written_step(self) -> Numeral {
  @step else Numeral { digits: Integer.from_int(1), places: @value.places }
}

// How a figure was rounded. If the file doesn't say, it's assumed to be to the nearest step. A tie
// may then have gone either way, since each way is somebody's ordinary one.
pub type Rule = stated(Round) | assumed

// A figure that wasn't printed has no value.
pub data Declaration { kind: Kind, name: Text, rounded: Rounded? }

pub data Addend { is_subtracted: Bool, operand: Operand }
pub data Subgroup { rate: Operand, size: Operand }

pub type Relationship =
  | sum(left: List<Addend>, right: List<Addend>)
  | average(overall: Operand, List<Subgroup>)
  | portion(part: Operand, rate: Operand, size: Operand)

pub type Entry =
  | rounding(Round)
  | size(name: Text, Numeral)
  | figure(Declaration)
  | relationship(Relationship)

// `text` is the line without its comment.
pub data Line { number: Int, text: Text, entry: Entry }

// Leaves out the lines that are blank or only have a comment.
pub fn parse(source: Str) -> List<Line> {
  // No two have the same number.
  claim if succeeds {
    every number: Int { result.count(line => line.number == number) <= 1 }
  }

  var lines = List<Line>()
  for index, whole in source.trim_prefix("\u{feff}").lines() {
    invariant every line in lines { line.number <= index }

    if line_break_in(whole.trim()) is some(code) {
      fail Mistake { line: index + 1, message: "only LF or CR LF can end a line, but found {code}" }
    }

    text = whole.cut('#').0.trim()
    if text.is_empty() { continue }
    entry = parse_entry(text) catch e { fail Mistake { line: index + 1, message: e.message } }
    lines.push(Line { number: index + 1, text, entry })
  }

  lines
}

// Editors differ on whether these end a line, so what follows one might not be part of a comment.
fn line_break_in(line: Str) -> Text? {
  for char in line.chars {
    if char is '\r' | '\u{b}' | '\u{c}' | '\u{85}' | '\u{2028}' | '\u{2029}' {
      return "U+{Int(char).hex(4).upper_ascii()}"
    }
  }

  none
}

const letters = ascii_set_where(c => c is 'a'..='z' | 'A'..='Z')
const name_bytes = ascii_set_where(c => c is 'a'..='z' | 'A'..='Z' | '0'..='9' | '_')
const numeral_bytes = ascii_set("0123456789.")

// No word is reserved. A relationship never begins with two words, and every other line does.
fn parse_entry(text: Str) -> Entry {
  var scanner = scan.new(text)
  keyword = if is_at_name(edit scanner) { scanner.eat_word(name_bytes) } else { "" }
  entry = if is_at_name(edit scanner) {
    parse_declaration(edit scanner, keyword)
  } else {
    scanner = scan.new(text)
    Entry.relationship(parse_relationship(edit scanner))
  }

  if scanner.skip_to_token() is not none { fail expected(edit scanner, "the end of the line") }
  entry
}

fn parse_declaration(edit scanner: Scanner, keyword: Str) -> Entry {
  if keyword == "rounding" { return :rounding(parse_rule(edit scanner)) }
  if keyword == "size" {
    name = parse_name_and_equals(edit scanner)
    return :size(name, parse_amount(edit scanner, :plain))
  }

  kind = Kind.from_name(keyword) else fail scanner.error(
    "expected rounding, size, percent, change, total or number, but found \"{keyword}\""
  )
  name = parse_name_and_equals(edit scanner)
  value: Numeral? = if scanner.eat_token("?") {
    none
  } else {
    parse_amount(edit scanner, kind.unit)
  }

  step: Numeral? = if scanner.eat_keyword("step", name_bytes) {
    parse_amount(edit scanner, kind.unit)
  } else {
    none
  }

  :figure(Declaration { kind, name, rounded: value.map(it => Rounded { value: it, step }) })
}

pub fn rule_name(rule: Round) -> Text { rule.name.replace("_", "-") }

fn parse_rule(edit scanner: Scanner) -> Round {
  for rule in Round.all {
    if scanner.eat_keyword(rule_name(rule), name_bytes) { return rule }
  }

  fail expected(edit scanner, "half-up, half-down, half-even, up, down, ceiling or floor")
}

fn parse_name_and_equals(edit scanner: Scanner) -> Text {
  name = scanner.eat_word(name_bytes)
  expect_symbol(edit scanner, "=")
  name
}

fn parse_relationship(edit scanner: Scanner) -> Relationship {
  left = parse_side(edit scanner)
  expect_symbol(edit scanner, "=")
  right = parse_side(edit scanner)
  if left is [only] and right is [first] {
    if first.operand is :name("average") and scanner.eat_token("(") {
      return :average(only.operand, parse_subgroups(edit scanner))
    }

    if scanner.eat_keyword("of", name_bytes) {
      return :portion(only.operand, first.operand, parse_operand(edit scanner))
    }
  }

  :sum(left, right)
}

fn parse_side(edit scanner: Scanner) -> List<Addend> {
  var addends = List<Addend>(), is_subtracted = false
  loop {
    addends.push(Addend { is_subtracted, operand: parse_operand(edit scanner) })
    is_subtracted = scanner.eat_token("-")
    if not is_subtracted and not scanner.eat_token("+") { return addends }
  }
}

fn parse_subgroups(edit scanner: Scanner) -> List<Subgroup> {
  var subgroups = List<Subgroup>()
  loop {
    rate = parse_operand(edit scanner)
    if not scanner.eat_keyword("by", name_bytes) {
      fail expected(edit scanner, "\"by\" and a size")
    }

    subgroups.push(Subgroup { rate, size: parse_operand(edit scanner) })
    if scanner.eat_token(")") { return subgroups }
    if not scanner.eat_token(",") { fail expected(edit scanner, "\",\" or \")\"") }
  }
}

fn parse_operand(edit scanner: Scanner) -> Operand {
  if is_at_name(edit scanner) { return :name(scanner.eat_word(name_bytes)) }
  :literal(parse_literal(edit scanner, "a name or a number"))
}

// The % sign has to match, or 0.45 might be taken for 45%.
fn parse_amount(edit scanner: Scanner, unit: Unit) -> Numeral {
  literal = parse_literal(edit scanner, "a number")
  if literal.unit != unit {
    fail scanner.error(
      "expected {unit.description}, as in 12{unit.suffix}, but found {literal.text()}"
    )
  }

  literal.numeral
}

fn parse_literal(edit scanner: Scanner, wanted: Str) -> Literal {
  _ = scanner.skip_to_token()
  var ahead = scanner
  _ = ahead.eat("-") or ahead.eat("+")
  ahead.skip_while(numeral_bytes)
  numeral =
    Numeral.parse(ahead.text_since(scanner.offset())) else fail expected(edit scanner, wanted)
  scanner = ahead
  Literal { numeral, unit: if scanner.eat_token("%") { :percentage } else { :plain } }
}

fn is_at_name(edit scanner: Scanner) -> Bool {
  scanner.skip_to_token() is some(byte) and letters.has(byte)
}

fn expect_symbol(edit scanner: Scanner, symbol: Str) {
  if not scanner.eat_token(symbol) { fail expected(edit scanner, "\"{symbol}\"") }
}

fn expected(edit scanner: Scanner, wanted: Str) -> scan.ParseError {
  found = if scanner.skip_to_token() is none {
    "the end of the line"
  } else {
    "\"{scanner.rest.cut(' ').0}\""
  }

  scanner.error("expected {wanted}, but found {found}")
}
