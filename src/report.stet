// Puts a verdict into words.
import big { Integer }
import unicode
import ./correction { Correction }
import ./findings { Finding }
import ./fit { Values }
import ./fraction { Fraction }
import ./interval { End, Interval }
import ./meaning
import ./numeral { Numeral, exact_text, number_in, power_of_ten }
import ./paper { Paper }
import ./ratio { Ratio }
import ./study { Figure, Quantity, Study }
import ./symbols { Label }
import ./syntax { Declaration, Rounded }
import ./ticks { Ticks }
import ./verdict { Verdict, agrees_half_up, is_fair_offer }

pub fn describe(paper: Paper, verdict: Verdict) -> Text {
  proved require if verdict is :consistent(values) { is_fair_offer(paper.study, values) }

  match verdict {
    :consistent(values) => describe_values(paper, values) + tie_warning(paper.study, values)
    :conflict(lines) => describe_conflict(paper, labels_by_line(paper), lines)
  }
}

pub fn describe_all(paper: Paper, findings: [Finding]) -> Text {
  declared_on = labels_by_line(paper)
  var text = ""
  for finding in findings.sorted_by(it => it.conflict.keys().sorted()) {
    text.add("{describe_conflict(paper, declared_on, finding.conflict)}\n")
    text.add("{describe_corrections(paper, declared_on, finding.corrections)}\n")
  }

  text
    + if findings.size == 1 {
      "1 conflict. Without its statements, the rest agree.\n"
    } else {
      "{findings.size} separate conflicts. Without their statements, the rest agree.\n"
    }
}

// A row of the table of values. `after_value` has the unit, and a decimal that's near a fraction.
data ValueRow { name: Text, printed: Text, value: Text, after_value: Text }

fn value_rows(paper: Paper, values: Values) -> List<ValueRow> {
  // Each figure has a row, in which a reader would see exactly the value that was checked.
  claim every label in paper.labels {
    if label.role is :figure(_) {
      any row in result { row.name == label.name }
    }
  }

  claim every row in result {
    numeral.spells(row.value, paper.world_of(values).named(row.name))
  }

  lines = paper.study.lines()
  var rows = List<ValueRow>()
  for at, label in paper.labels {
    :figure(declaration) = label.role else continue
    suffix = declaration.kind.unit.suffix
    printed = declaration.rounded.map(it => "{it.value.text()}{suffix}") else "?"
    exact = paper.ticks.in_units(values.fractions[at])
    value = exact_text(exact)
    var after_value: Text = suffix
    if value.has('/') {
      // Under the assumed rule too, 12.4999… mustn't be shown as about 12.5 for a printed 12.
      range = paper.study.quantities[at].with_half_up().range(lines)
      nearby = decimal_within(range, paper.ticks, exact)
      after_value.add(" (about {nearby.text()}{suffix})")
    }

    prove paper.world_of(values).names.find(label.name) == at

    // It's the same number over its own denominator as over the world's.
    prove numeral.spells(value, paper.world_of(values).named(label.name)) by {
      prove exact.value().equals(paper.world_of(values).named(label.name))
    }

    rows.push(ValueRow { name: label.name, printed, value, after_value })
  }

  rows
}

// Rounds a fraction whose decimal never ends, keeping enough places for it to stay in its range.
// There are always enough, since such a fraction can't be on one of the range's ends.
fn decimal_within(range: Interval, ticks: Ticks, exact: Fraction) -> Numeral {
  var extra_places: Size = 3
  loop {
    nearby = numeral.rounded(exact, ticks.places + extra_places)
    in_ticks = Fraction { numerator: nearby.digits, denominator: power_of_ten(extra_places) }
    if range.contains(in_ticks) { return nearby }
    extra_places += 1
  }
}

fn describe_values(paper: Paper, values: Values) -> Text {
  var cells: List<List<Text>> = [["figure", "printed", "could be"]]
  for row in take value_rows(paper, values) {
    cells.push([row.name, row.printed, row.value + row.after_value])
  }

  heading = "Consistent: these statements can all be true.\n"
  if cells.size == 1 { heading } else { "{heading}\n{unicode.format_table(cells, [])}" }
}

fn tie_warning(study: Study, values: Values) -> Text {
  proved require is_fair_offer(study, values)

  // The harm: what only a tie toward zero explains never passes in silence. Nor is any other study
  // put in doubt.
  claim result.is_empty() == agrees_half_up(study)

  if not study.assumes_a_rule() or values.fit(study.with_half_up(), study.lines()) { return "" }
  "\nThis needs an exact tie to have been rounded toward zero. With rounding half-up, these statements conflict.\n"
}

fn labels_by_line(paper: Paper) -> Map<Int, Size> {
  Map.of_pairs(List.filled_by(paper.labels.size, at => (paper.labels[at].line, Size(at))))
}

fn describe_conflict(paper: Paper, declared_on: Map<Int, Size>, lines: Set<Int>) -> Text {
  var text = if lines.size == 1 {
    "Conflict: this statement can't be true.\n\n"
  } else {
    "Conflict: these {lines.size} statements can't all be true. Drop any one, and the others can.\n\n"
  }

  var involved = Set<Size>()
  for line in lines.keys().sorted() {
    if declared_on.get(line) is some(at) and paper.study.quantities[at].figure is some(figure) {
      text.add("line {line}: {paper.text_of(line)}  ({describe_rounding(paper, at, figure)})\n")
      involved.add(at)
    } else {
      text.add("line {line}: {quote_relationship(paper, line)}\n")
    }

    if paper.mentions.get(line) is some(mentioned) { involved.extend(mentioned) }
  }

  givens = involved.keys().sorted().filter_map(at => describe_given(paper, lines, at))
  if not givens.is_empty() { text.add("\nTaken as given:\n{givens.join("")}") }
  text
}

fn quote_relationship(paper: Paper, line: Int) -> Text {
  // The harm: a number that looks rounded is never held against authors as exact without a word.
  claim if meaning.has_a_rounded_look_on(line, paper.lines) {
    result.ends_with("  (numbers written here are taken as exact, not as rounded)")
  } else {
    result == paper.text_of(line)
  }

  if not paper.rounded_looking.has(line) { return paper.text_of(line) }
  "{paper.text_of(line)}  (numbers written here are taken as exact, not as rounded)"
}

fn describe_rounding(paper: Paper, at: Size, figure: Figure) -> Text {
  proved require paper.study.quantities.get(at)?.figure == figure

  // The harm: a rule is never put in the mouths of authors who stated none.
  claim if meaning.states_a_rule(paper.lines) {
    result.starts_with("rounding ")
  } else {
    result.starts_with("assumed to be rounded to the nearest ")
  }

  label = paper.labels[at]
  printed = figure.printed
  match printed.rule {
    :stated(rule) =>
      "rounding {syntax.rule_name(rule)}, so {describe_range(paper, label, printed.interval())}"
    :assumed => {
      step = exact_text(paper.ticks.in_units(Fraction.whole(printed.half_step.mul_int(2))))
      "assumed to be rounded to the nearest {step}{label.unit().suffix}"
    }
  }
}

// Returns what the conflict may rely on about a quantity, apart from its statements.
fn describe_given(paper: Paper, lines: Set<Int>, at: Size) -> Text? {
  label = paper.labels[at]
  quantity = paper.study.quantities[at]
  :figure(declaration) = label.role else return "line {label.line}: {paper.text_of(label.line)}\n"

  unlimited = Quantity { ..quantity, limits: Interval {} }
  if quantity.range(lines) == unlimited.range(lines) { return none }
  range = describe_range(paper, label, quantity.limits)
  "line {label.line}: {label.name} is a {declaration.kind.name}, so {range}\n"
}

fn describe_corrections(
  paper: Paper,
  declared_on: Map<Int, Size>,
  corrections: [Correction],
) -> Text {
  if corrections.is_empty() { return "No single figure explains it.\n" }
  var text = "Any one of these would explain it:\n"
  for correction in corrections.sorted_by(it => it.line) {
    at = declared_on.get(correction.line) else panic("the line declares nothing")
    text.add(describe_correction(paper.labels[at], correction))
  }

  text
}

fn describe_correction(label: Label, correction: Correction) -> Text {
  :figure(Declaration { rounded: some(rounded), .. }) =
    label.role else panic("the line has no printed figure")
  unit = label.unit().suffix
  values = match correction.span {
    :between(low, high) if low == high => "{as_printed(low, rounded)}{unit}"
    :between(low, high) => "{as_printed(low, rounded)}{unit} to {as_printed(high, rounded)}{unit}"
    :or_more(low) => "{as_printed(low, rounded)}{unit} or more"
    :or_less(high) => "{as_printed(high, rounded)}{unit} or less"
  }

  "line {correction.line}: {label.name} would fit if printed as {values}\n"
}

// Writes this many of the figure's steps, with its decimal places, or its step's if that has more.
fn as_printed(steps: Integer, rounded: Rounded) -> Text {
  claim numeral.spells(result, Ratio.whole(steps.value()).times(meaning.step_size(rounded)))

  step = rounded.written_step()
  places = max(rounded.value.places, step.places)
  proof big.exponents_add(10, places - step.places, step.places)
  Numeral { digits: steps.mul(step.padded(places)), places }.text()
}

fn describe_range(paper: Paper, label: Label, range: Interval) -> Text {
  Inequality { low, high } = Inequality.of(range, paper.ticks)
  suffix = label.unit().suffix
  before = low.map(it => "{it.number}{suffix} {it.comparison} ") else ""
  after = high.map(it => " {it.comparison} {it.number}{suffix}") else ""
  "{before}{label.name}{after}"
}

// The words on each side of the name in "41.5 <= yes < 42.5".
data Inequality { low: Bound?, high: Bound? }
data Bound { number: Text, comparison: Text }

spec fn compares(a: Ratio, comparison: [u8], b: Ratio) -> Bool {
  (comparison == "<" and a.is_below(b)) or (comparison == "<=" and not b.is_below(a))
}

spec fn Inequality.is_true_of(self, x: Ratio) -> Bool {
  (if @low is some(low) {
    number_in(low.number) is some(end) and compares(end, low.comparison, x)
  } else {
    true
  })
    and if @high is some(high) {
      number_in(high.number) is some(end) and compares(x, high.comparison, end)
    } else {
      true
    }
}

fn Inequality.of(range: Interval, ticks: Ticks) -> Inequality {
  // As a reader would take it, it's true of the values in the range, and of no others.
  claim every x: Ratio {
    if x.denominator > 0 { result.is_true_of(x) == range.has(ticks.count(x)) }
  }

  Inequality {
    low: range.low.map(end => Bound.of(end, ticks)),
    high: range.high.map(end => Bound.of(end, ticks)),
  }
}

fn Bound.of(end: End, ticks: Ticks) -> Bound {
  claim every x: Ratio {
    if x.denominator > 0 {
      number_in(result.number) is some(shown)
        and compares(shown, result.comparison, x) == end.is_below(ticks.count(x))
        and compares(x, result.comparison, shown) == end.is_above(ticks.count(x))
    }
  }

  number = exact_text(ticks.in_units(Fraction.whole(end.at)))

  Bound { number, comparison: if end.is_open { "<" } else { "<=" } }
}
