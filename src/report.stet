// Puts a verdict into words.
import unicode
import ./interval { End, Interval }
import ./numeral { exact_text, power_of_ten }
import ./paper { Paper }
import ./study { Quantity, Values }
import ./symbols { Label }
import ./syntax
import ./verdict { Verdict }

pub fn describe(paper: Paper, verdict: Verdict) -> Text {
  match verdict {
    :consistent(values) => describe_values(paper, values)
    :conflict(lines) => describe_conflict(paper, lines)
  }
}

fn describe_values(paper: Paper, values: Values) -> Text {
  denominator = values.denominator.mul(power_of_ten(paper.ticks.places))
  var rows: List<List<Text>> = [["figure", "printed", "could be"]]
  for at, label in paper.labels {
    :figure(declaration) = label.role else continue
    suffix = declaration.kind.unit.suffix
    printed = declaration.rounded.map(it => "{it.value.text()}{suffix}") else "?"
    exact = exact_text(values.numerators[at], denominator)
    var shown = "{exact}{suffix}"
    if exact.has('/') {
      nearby = numeral.rounded(values.numerators[at], denominator, paper.ticks.places + 3)
      shown.add(" (about {nearby.text()}{suffix})")
    }

    rows.push([label.name, printed, shown])
  }

  heading = "Consistent: these statements can all be true.\n"
  if rows.size == 1 { heading } else { "{heading}\n{unicode.format_table(rows, [])}" }
}

fn describe_conflict(paper: Paper, lines: Set<Int>) -> Text {
  var text = if lines.size == 1 {
    "Conflict: this statement can't be true.\n\n"
  } else {
    "Conflict: these {lines.size} statements can't all be true. Drop any one, and the others can.\n\n"
  }

  declared_on =
    Map.of_pairs(List.filled_by(paper.labels.size, at => (paper.labels[at].line, Size(at))))
  var involved = Set<Size>()
  for line in lines.keys().sorted() {
    text.add("line {line}: {paper.text_of(line)}")
    if declared_on.get(line) is some(at) and paper.study.quantities[at].figure is some(figure) {
      range = describe_range(paper, paper.labels[at], figure.printed.interval())
      text.add("  (rounding {syntax.rule_name(figure.printed.rule)}, so {range})")
      involved.add(at)
    }

    if paper.mentions.get(line) is some(mentioned) { involved.extend(mentioned) }
    text.add("\n")
  }

  givens = involved.keys().sorted().filter_map(at => describe_given(paper, lines, at))
  if not givens.is_empty() { text.add("\nTaken as given:\n{givens.join("")}") }
  text
}

// Returns what the conflict may rely on about a quantity, apart from its statements.
fn describe_given(paper: Paper, lines: Set<Int>, at: Size) -> Text? {
  label = paper.labels[at]
  quantity = paper.study.quantities[at]
  :figure(declaration) = label.role else return "line {label.line}: {paper.text_of(label.line)}\n"

  unlimited = Quantity { ..quantity, limits: Interval {} }
  if quantity.range(lines) == unlimited.range(lines) { return none }
  range = describe_range(paper, label, quantity.limits)
  "line {label.line}: {label.name} is a {declaration.kind.name}, so {range}\n"
}

fn describe_range(paper: Paper, label: Label, range: Interval) -> Text {
  var text = copy label.name
  if range.low is some(low) {
    text = "{describe_end(paper, label, low)} {comparison(low)} {text}"
  }

  if range.high is some(high) {
    text.add(" {comparison(high)} {describe_end(paper, label, high)}")
  }

  text
}

fn describe_end(paper: Paper, label: Label, end: End) -> Text {
  "{exact_text(end.at, power_of_ten(paper.ticks.places))}{label.unit().suffix}"
}

fn comparison(end: End) -> Str {
  if end.is_open { "<" } else { "<=" }
}
