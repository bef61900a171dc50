import big { Integer }

fn entry_of(text: Str) -> Entry { parse(text)[0].entry }

fn decimal(text: Str) -> Numeral { Numeral.parse(text) else panic("{text} isn't a number") }

fn mistake_in(text: Str) -> Text {
  _ = parse(text) catch e { return e.message }
  "no mistake"
}

test "lines keep their numbers, and lose their comments" {
  lines = parse("\u{feff}# Table 2\r\n\r\n  rounding half-even  # page 3\r\nsize n = 5")
  expect lines == [
    Line { number: 3, text: "rounding half-even", entry: :rounding(:half_even) },
    Line { number: 4, text: "size n = 5", entry: :size("n", decimal("5")) },
  ]
}

test "a figure keeps its places, and its step if it has one" {
  expect entry_of("percent a = 45.20%")
      is :figure(Declaration { kind: :percent, rounded: some(r), .. })
    and r == Rounded { value: decimal("45.20"), step: none }
  expect entry_of("total a=12000 step 1000") is :figure(Declaration { rounded: some(r), .. })
    and r == Rounded { value: decimal("12000"), step: decimal("1000") }
  expect entry_of("change a = ?")
    == :figure(Declaration { kind: :change, name: "a", rounded: none })
}

test "a sum keeps its two sides" {
  expect entry_of("a - b = c-1 + -2") is :relationship(:sum(left, right))
    and left.map(addend => addend.is_subtracted) == [false, true]
    and right.map(addend => addend.is_subtracted) == [false, true, false]
    and right[2].operand == :literal(Literal { numeral: decimal("-2"), unit: :plain })
}

test "an average and a portion have their parts in order" {
  subgroups = [
    Subgroup { rate: :name("b"), size: :name("m") },
    Subgroup { rate: :name("c"), size: :name("n") },
  ]
  expect entry_of("a = average(b by m, c by n)") == :relationship(:average(:name("a"), subgroups))
  expect entry_of("a = b of n") == :relationship(:portion(:name("a"), :name("b"), :name("n")))
}

test "no word is reserved" {
  expect entry_of("total total = 5") is :figure(_)
  expect entry_of("total = average + size - rounding") is :relationship(:sum(_, _))
}

test "a mistake says what was expected" {
  expect mistake_in("percent a = 0.45") == "expected a percentage, as in 12%, but found 0.45"
  expect mistake_in("total a = 5%") == "expected a plain number, as in 12, but found 5%"
  expect mistake_in("total a = 12,300") == `expected the end of the line, but found ",300"`
  expect mistake_in("total a = 1.2.3") == `expected a number, but found "1.2.3"`
  expect mistake_in("total a 5") == `expected "=", but found "5"`
  expect mistake_in("a + = b") == `expected a name or a number, but found "="`
  expect mistake_in("a = average(b, c)") == `expected "by" and a size, but found ","`
  expect mistake_in("a = average(b by n") == `expected "," or ")", but found the end of the line`
  expect mistake_in("a = b + c of n") == `expected the end of the line, but found "of"`
  expect mistake_in("rounding upward").starts_with("expected half-up, half-down")
  expect mistake_in("percnt a = 5%").starts_with("expected rounding, size")
}

test "a mistake has its line's number" {
  expect parse("a = b\n\na =") fails Mistake { line: 3, .. }
}

// Lines that tests can generate, with names that look like the language's own words.
type Word = a | b2 | x_y | size | rounding | percent | step | of | average | up
type Places = Int where 0 <= it <= 25
data Number { digits: Int, places: Places }
type SampleOperand = word(Word) | number(Number, Unit)
data SampleSide { first: SampleOperand, rest: List<(Bool, SampleOperand)> }

type SampleEntry =
  | rounding(Round)
  | size(Word, Number)
  | figure(Kind, Word, value: Number?, step: Number?)
  | sum(SampleSide, SampleSide)
  | average(SampleOperand, (SampleOperand, SampleOperand), List<(SampleOperand, SampleOperand)>)
  | portion(SampleOperand, SampleOperand, SampleOperand)

fn Number.numeral(self) -> Numeral {
  Numeral { digits: Integer.from_int(@digits), places: @places }
}

fn SampleOperand.operand(self) -> Operand {
  match self {
    :word(word) => :name(word.name)
    :number(number, unit) => :literal(Literal { numeral: number.numeral(), unit })
  }
}

fn SampleSide.addends(self) -> List<Addend> {
  [Addend { is_subtracted: false, operand: @first.operand() }]
    + @rest.map(((is_subtracted, it)) => Addend { is_subtracted, operand: it.operand() })
}

fn SampleEntry.entry(self) -> Entry {
  match self {
    :rounding(rule) => :rounding(rule)
    :size(word, number) => :size(word.name, number.numeral())
    :figure(kind, word, value, step) => {
      rounded = value.map(it => Rounded { value: it.numeral(), step: step.map(n => n.numeral()) })
      :figure(Declaration { kind, name: word.name, rounded })
    }
    :sum(left, right) => :relationship(:sum(left.addends(), right.addends()))
    :average(overall, first, rest) => {
      subgroups =
        ([first] + rest).map(it => Subgroup { rate: it.0.operand(), size: it.1.operand() })
      :relationship(:average(overall.operand(), subgroups))
    }
    :portion(part, rate, size) =>
      :relationship(:portion(part.operand(), rate.operand(), size.operand()))
  }
}

// Writes a line as README.md describes it, with `gap` around its symbols.
fn written(entry: Entry, gap: Str) -> Text {
  equals = "{gap}={gap}"
  match entry {
    :rounding(rule) => "rounding {rule.name.replace("_", "-")}"
    :size(name, size) => "size {name}{equals}{size.text()}"
    :figure(Declaration { kind, name, rounded }) => {
      unit = if kind is :percent | :change { "%" } else { "" }
      value = rounded.map(it => it.value.text() + unit) else "?"
      step = rounded?.step.map(it => " step {it.text()}{unit}") else ""
      "{kind.name} {name}{equals}{value}{step}"
    }
    :relationship(:sum(left, right)) => written_side(left, gap) + equals + written_side(right, gap)
    :relationship(:average(overall, subgroups)) => {
      listed = subgroups.map(it => "{it.rate.text()} by {it.size.text()}").join("{gap},{gap}")
      "{overall.text()}{equals}average{gap}({gap}{listed}{gap})"
    }
    :relationship(:portion(part, rate, size)) =>
      "{part.text()}{equals}{rate.text()} of {size.text()}"
  }
}

fn written_side(addends: [Addend], gap: Str) -> Text {
  var text = addends[0].operand.text()
  for addend in addends[1..] {
    text.add("{gap}{if addend.is_subtracted { "-" } else { "+" }}{gap}{addend.operand.text()}")
  }

  text
}

test "any line reads back as it was written" (samples: List<SampleEntry>) {
  gap = each("", " ", " \t")
  var source = "", lines = List<Line>()
  for at, sample in samples {
    text = written(sample.entry(), gap)
    source.add("{gap}{text}{gap}# a = b\n\n")
    lines.push(Line { number: 2 * at + 1, text, entry: sample.entry() })
  }

  expect parse(source) == lines
}

// Unicode's line breaks, each of which some editor shows as the start of a new line.
table Break           | text: Str {
  lf                  | "\n"
  cr_lf               | "\r\n"
  cr                  | "\r"
  vertical_tab        | "\u{b}"
  form_feed           | "\u{c}"
  next_line           | "\u{85}"
  line_separator      | "\u{2028}"
  paragraph_separator | "\u{2029}"
}

data SampleLine { sample: SampleEntry?, has_comment: Bool, ending: Break }

test "a file is read as the lines that a reader sees, or not at all" (seen: List<SampleLine>) {
  var source = ""
  for line in seen {
    if line.sample is some(sample) { source.add(written(sample.entry(), " ")) }
    if line.has_comment { source.add("# Table 1") }
    source.add(line.ending.text)
  }

  lines = parse(source) catch _ {
    expect seen.any(line => line.ending is not (:lf | :cr_lf))
    return
  }

  expect lines.map(line => line.entry) == seen.filter_map(line => line.sample?.entry())
}
