import ./verdict

fn agrees(lines: [Str]) -> Bool {
  verdict.judge(read(lines.join("\n")).study) is :consistent(_)
}

fn mistake_in(lines: [Str]) -> Text {
  _ = read(lines.join("\n")) catch e { return "{e.line}: {e.message}" }
  "no mistake"
}

test "an average is weighted by its sizes" {
  groups = ["rounding half-up", "size m = 300", "percent a = 10.0%", "percent b = 50.0%"]
  average = "all = average(a by m, b by 100)"
  expect agrees(groups + [average, "percent all = 20.0%"])
  expect not agrees(groups + [average, "percent all = 30.0%"])
}

test "a rate that's exactly on a boundary follows the rule" {
  expect agrees(["rounding half-up", "percent a = 13%", "1 = a of 8"])
  expect not agrees(["rounding half-up", "percent a = 12%", "1 = a of 8"])
  expect agrees(["rounding half-even", "percent a = 12%", "1 = a of 8"])
  expect not agrees(["rounding half-even", "percent a = 13%", "1 = a of 8"])
}

test "each figure has the rule above it" {
  expect agrees([
    "rounding down", "total a = 1", "rounding up", "total b = 2", "a = 1.9", "b = 1.1",
  ])
}

test "with no rounding line, a figure is within half a step, and a tie may have gone either way" {
  expect agrees([each("percent a = 12%", "percent a = 13%"), "1 = a of 8"])
  expect agrees([each("number a = -2", "number a = -3"), "a = -2.5"])
  expect agrees(["total a = 12000 step 1000", each("a = 11500", "a = 12500")])
  expect not agrees(["total a = 12000 step 1000", each("a = 11499.999", "a = 12500.001")])
  expect not agrees(["total a = 0", "a = -0.1"])
}

test "a comment or a name isn't a rounding line" {
  expect agrees(["# rounding down", "total a = 2", "total rounding = ?", "rounding = a", "a = 1.9"])
}

test "trailing zeros narrow a figure, and a step widens it" {
  expect agrees(["rounding half-up", "total a = 12", "a = 12.25"])
  expect not agrees(["rounding half-up", "total a = 12.0", "a = 12.25"])
  expect agrees(["rounding half-up", "total a = 12000 step 1000", "a = 12499.999"])
  expect not agrees(["rounding half-up", "total a = 12000 step 1000", "a = 12500"])
  expect agrees(["rounding half-up", "total a = 1 step 0.25", "a = 0.875"])
}

test "each kind of figure has its limits" {
  expect agrees(["percent a = ?", each("a = 0%", "a = 100%")])
  expect not agrees(["percent a = ?", each("a = -0.01%", "a = 100.01%")])
  expect agrees(["change a = ?", each("a = -250%", "a = 250%")])
  expect agrees(["total a = ?", each("a = 0", "a = 250")])
  expect not agrees(["total a = ?", "a = -0.01"])
  expect agrees(["number a = ?", "a = -250"])
}

test "sizes are exact, at any length" {
  sizes = ["size a = 100000000000000000000000000001", "size b = 1"]
  expect agrees(sizes + ["a + b = 100000000000000000000000000002"])
  expect not agrees(sizes + ["a + b = 100000000000000000000000000001"])
}

test "a wrong declaration is a mistake" {
  expect mistake_in(["total a = 5", "rounding up"]).starts_with("1: state the rule above")
  expect mistake_in(["total a = 5", "rounding nearest"]).starts_with("2: expected half-up")
  expect mistake_in(["total a = 5 step 2"]) == "1: 5 isn't a multiple of its step, 2"
  expect mistake_in(["size a = 1", "total a = ?"]) == "2: a is already declared on line 1"
  expect mistake_in([each("size a = 1.5", "size a = -1")])
    .starts_with("1: a size is a whole number")
  expect mistake_in(["rounding up", "total a = 5 step 0"]) == "2: a step has to be above zero"
  expect mistake_in(["rounding up", "total a = 5 step 2"]) == "2: 5 isn't a multiple of its step, 2"
}

test "a wrong relationship is a mistake" {
  expect mistake_in(["a = 1"]) == "1: a isn't declared"
  expect mistake_in(["percent a = ?", "a = 100"])
    == "2: 100 is a plain number, where a percentage is needed"
  expect mistake_in(["5% = 10% of 50"]) == "1: 5% is a percentage, where a plain number is needed"
  expect mistake_in(["1% = average(1 by 5)"])
    == "1: 1 is a plain number, where a percentage is needed"
  expect mistake_in(["total n = ?", "1 = 5% of n"]).starts_with("2: n isn't a size")
  expect mistake_in(["1 = average(1 by 0, 2 by 0)"]).starts_with("1: these subgroups are all empty")
}

test "a percentage looks rounded unless it's 100%, and a plain number if it has a point" {
  rounded =
    each("0% = 100%", "100% = -100%", "100% = 100.01%", "100.0 = 1", "1 = 2 - .5", "1 = 5% of 8")
  expect read(rounded).rounded_looking == Set.of([1])
  exact = each("100.00% = +0100%", "12000 = -7", "1 = 100% of 8", "1 = average(2 by 3)")
  expect read(exact).rounded_looking.is_empty()
}
