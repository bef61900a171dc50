import ./samples { SmallStudy, equation, figure, shares }
import ./study { Quantity }

fn corrections_in(study: Study, conflict: Set<Int>) -> List<Correction> {
  var solver = Solver.new(study)
  corrections(edit solver, study, conflict, study.lines())
}

fn shown(study: Study) -> Text {
  :conflict(lines) = verdict.judge(study) else panic("the study is consistent")
  corrections_in(study, lines)
    .map(it => match it.span {
      :between(low, high) => "{it.line}: {low}..{high}"
      :or_more(low) => "{it.line}: {low}.."
      :or_less(high) => "{it.line}: ..{high}"
    })
    .join(", ")
}

test "a correction that's only reached on a boundary follows the rule" {
  expect shown(shares([30, 60], :stated(:half_up))) == "1: 40..41, 2: 70..71"
  expect shown(shares([30, 60], :stated(:half_down))) == "1: 39..40, 2: 69..70"
  expect shown(shares([31, 68], :stated(:half_even))) == "1: 32..32, 2: 69..69"
  expect shown(shares([30, 60], :assumed)) == "1: 39..41, 2: 69..71"
}

test "a figure has no correction if the others conflict without it" {
  expect shown(shares([90, 80, 70], :stated(:half_up))) == ""
}

test "a correction may have no end" {
  balance = Quantity { limits: Interval {}, figure: figure(1, 3, :stated(:half_up)) }
  debt = Quantity { limits: Interval { low: End { at: Integer.from_int(0) } } }
  expect shown(Study.new([balance, debt], [equation(2, [1, 1])])) == "1: ..0"
  overdrawn = Quantity { ..balance, figure: figure(1, -3, :stated(:half_up)) }
  expect shown(Study.new([overdrawn, debt], [equation(2, [1, -1])])) == "1: 0.."
}

fn is_offered(found: [Correction], line: Int, steps: Integer) -> Bool {
  found.any(
    it => it.line == line and match it.span {
      :between(low, high) => low.compare(steps) <= 0 and steps.compare(high) <= 0
      :or_more(low) => low.compare(steps) <= 0
      :or_less(high) => steps.compare(high) <= 0
    }
  )
}

test "a value is offered just if the study agrees once it's printed" (small: SmallStudy) {
  study = small.study()
  :conflict(lines) = verdict.judge(study) else return
  found = corrections_in(study, lines)
  for at, quantity in study.quantities {
    misprint = quantity.figure else continue
    for steps in [-1000, 1000] + List.filled_by(21, n => n - 10) {
      var quantities = copy study.quantities
      quantities[at].figure = figure(misprint.line, steps, misprint.printed.rule)
      agrees = verdict.judge(Study.new(quantities, copy study.equations)) is :consistent(_)
      expect is_offered(found, misprint.line, Integer.from_int(steps)) == agrees
    }
  }
}
