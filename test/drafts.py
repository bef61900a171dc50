"""Writes random studies that use every kind of line."""
from decimal import Decimal
from fractions import Fraction

from reference import NEAREST_RULES, RULES, rounded


def decimal_text(x):
    """Returns None if the fraction has no short decimal."""
    x = Fraction(x)
    return f"{Decimal(x.numerator) / x.denominator:f}" if 10**8 % x.denominator == 0 else None


class Draft:
    """Is made from true values, many of them on boundaries. Then some figures are misprinted. If
    it doesn't state its rules, it rounds to the nearest, and has no one way with ties."""

    def __init__(self, rng, relationship_count, misprints, unprinted=0.1, states_rules=True):
        self.states_rules = states_rules
        self.rng, self.misprints, self.unprinted, self.rule = rng, misprints, unprinted, None
        self.lines, self.units, self.truth, self.sizes = [], {}, {}, {}
        for _ in range(max(3, relationship_count // 2)):
            self.add_figure("%", Fraction(rng.randint(-4, 200), 4))
        for _ in range(relationship_count):
            unit = rng.choice(["%", "%", ""])
            make = rng.choice([self.sum, self.whole, self.average, self.portion])
            text = make(unit)
            self.lines.insert(rng.choice([len(self.lines), rng.randint(0, len(self.lines))]), text)

    def add(self, text):
        self.lines += self.rng.choice([[text]] * 5 + [["", text], [f"  {text}  # rounding up"]])

    def add_figure(self, unit, x):
        rng, name = self.rng, f"x{len(self.units)}"
        if unit == "%":
            kind = "percent" if 0 <= x <= 100 and rng.random() < 0.8 else "change"
        else:
            kind = "total" if x >= 0 and rng.random() < 0.8 else "number"
        self.units[name], self.truth[name] = unit, x

        # A rule lasts until the next one, whatever comes between them.
        while self.rule is None or rng.random() < 0.3:
            self.rule = rng.choice(RULES if self.states_rules else NEAREST_RULES)
            if self.states_rules:
                self.add(f"rounding {self.rule}")
        if rng.random() < self.unprinted:
            self.add(f"{kind} {name} = ?")
            return name

        step = Decimal(rng.choice(["1", "1", "1", "0.1", "0.1", "0.01", "0.5", "5", "0.25", "20"]))
        slip = rng.choice([-2, -1, 1, 2, 60]) if rng.random() < self.misprints else 0
        value = rounded(x, step, self.rule) + slip * step
        if "1" in str(step) and rng.random() < 0.9:
            self.add(f"{kind} {name} = {value}{unit}")
        else:
            # With a step, the figure may have more places than the step does, or fewer.
            value = rng.choice([value, value.normalize(), value * Decimal("1.000")])
            self.add(f"{kind} {name} = {value:f}{unit} step {step}{unit}")
        return name

    # An operand is its text and its true value.
    def size(self, least):
        size = self.rng.choice([least, 1, 2, 3, 8, 50, 997, 10**20 + 1])
        if size not in self.sizes or self.rng.random() < 0.5:
            self.sizes[size] = f"n{len(self.lines)}"
            self.add(f"size {self.sizes[size]} = {size}")
        return self.rng.choice([self.sizes[size], str(size)]), Fraction(size)

    def operand(self, unit):
        names = [name for name in self.units if self.units[name] == unit]
        if names and self.rng.random() < 0.85:
            name = self.rng.choice(names)
            return name, self.truth[name]
        if unit == "" and self.rng.random() < 0.5:
            return self.size(0)
        x = Fraction(self.rng.randint(-50, 500), self.rng.choice([1, 8, 10, 10000]))
        return decimal_text(x) + unit, x

    def result(self, unit, x):
        """Returns the text for a value that a relationship works out."""
        if decimal_text(x) and self.rng.random() < 0.15:
            return decimal_text(x) + unit
        return self.add_figure(unit, x)

    def sum(self, unit):
        sides, difference = [], 0
        for side in [1, -1]:
            terms = [(self.rng.choice("+-") if at else "+", *self.operand(unit)) for at in range(2)]
            terms = terms[: self.rng.randint(1, 2)]
            sides.append(" ".join(f"{sign} {text}" for sign, text, _ in terms).removeprefix("+ "))
            difference += side * sum(x if sign == "+" else -x for sign, _, x in terms)
        return f"{sides[0]} = {self.result(unit, difference)} + {sides[1]}"

    def whole(self, _):
        shares = [self.operand("%") for _ in range(2)]
        rest = self.add_figure("%", 100 - sum(x for _, x in shares))
        return " + ".join([text for text, _ in shares] + [rest]) + " = 100%"

    def average(self, unit):
        groups = [(*self.operand(unit), *self.size(int(at == 0))) for at in range(self.rng.randint(1, 3))]
        overall = sum(rate * size for _, rate, _, size in groups) / sum(group[3] for group in groups)
        listed = ", ".join(f"{rate} by {size}" for rate, _, size, _ in groups)
        return f"{self.result(unit, overall)} = average({listed})"

    def portion(self, _):
        (rate_text, rate), (size_text, size) = self.operand("%"), self.size(0)
        return f"{self.result('', rate * size / 100)} = {rate_text} of {size_text}"
