fn entry_of(text: Str) -> Entry { parse(text)[0].entry }

fn decimal(text: Str) -> Numeral { Numeral.parse(text) else panic("{text} isn't a number") }

fn mistake_in(text: Str) -> Text {
  _ = parse(text) catch e { return e.message }
  "no mistake"
}

test "lines keep their numbers, and lose their comments" {
  lines = parse("\u{feff}# Table 2\r\n\r\n  rounding half-even  # page 3\r\nsize n = 5")
  expect lines == [
    Line { number: 3, text: "rounding half-even", entry: :rounding(:half_even) },
    Line { number: 4, text: "size n = 5", entry: :size("n", decimal("5")) },
  ]
}

test "a figure's step is its last place, unless it's given" {
  expect entry_of("percent a = 45.20%")
      is :figure(Declaration { kind: :percent, rounded: some(r), .. })
    and r == Rounded { value: decimal("45.20"), step: decimal("0.01") }
  expect entry_of("total a=12000 step 1000") is :figure(Declaration { rounded: some(r), .. })
    and r == Rounded { value: decimal("12000"), step: decimal("1000") }
  expect entry_of("change a = ?")
    == :figure(Declaration { kind: :change, name: "a", rounded: none })
}

test "a sum moves its right side to the left" {
  expect entry_of("a - b = c-1 + -2") is :relationship(:sum(addends))
    and addends.map(addend => addend.sign) == [1, -1, -1, 1, -1]
    and addends[4].operand == :literal(Literal { numeral: decimal("-2"), unit: :plain })
}

test "an average and a portion have their parts in order" {
  subgroups = [
    Subgroup { rate: :name("b"), size: :name("m") },
    Subgroup { rate: :name("c"), size: :name("n") },
  ]
  expect entry_of("a = average(b by m, c by n)") == :relationship(:average(:name("a"), subgroups))
  expect entry_of("a = b of n") == :relationship(:portion(:name("a"), :name("b"), :name("n")))
}

test "no word is reserved" {
  expect entry_of("total total = 5") is :figure(_)
  expect entry_of("total = average + size - rounding") is :relationship(:sum(_))
}

test "a mistake says what was expected" {
  expect mistake_in("percent a = 0.45") == "expected a percentage, as in 12%, but found 0.45"
  expect mistake_in("total a = 5%") == "expected a plain number, as in 12, but found 5%"
  expect mistake_in("total a = 12,300") == `expected the end of the line, but found ",300"`
  expect mistake_in("total a = 1.2.3") == `expected a number, but found "1.2.3"`
  expect mistake_in("total a 5") == `expected "=", but found "5"`
  expect mistake_in("a + = b") == `expected a name or a number, but found "="`
  expect mistake_in("a = average(b, c)") == `expected "by" and a size, but found ","`
  expect mistake_in("a = average(b by n") == `expected "," or ")", but found the end of the line`
  expect mistake_in("a = b + c of n") == `expected the end of the line, but found "of"`
  expect mistake_in("rounding upward").starts_with("expected half-up, half-down")
  expect mistake_in("percnt a = 5%").starts_with("expected rounding, size")
}

test "a mistake has its line's number" {
  expect parse("a = b\n\na =") fails Mistake { line: 3, .. }
}
