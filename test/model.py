#!/usr/bin/env python3
"""Checks what the built program prints for random studies, against a model that shares nothing
with it. That's reference.py, whose own solver is checked here by Fourier-Motzkin elimination."""
import os
import random
from collections import Counter
from decimal import Decimal
from fractions import Fraction

from reference import LIMITS, NEAREST_RULES, RULES, TIE_WARNING, Figure, Study
from reference import agree, check_dropping, check_values, range_of, read_conflict, rounded, run


# A constraint is (form, is_strict), and says that the form is above zero, or else at least zero.
def bound(name, sign, at, is_strict):
    return {name: Fraction(sign), None: -sign * Fraction(at)}, is_strict


def constraints_of(statement):
    if not isinstance(statement, Figure):
        return [(statement, False), ({name: -w for name, w in statement.items()}, False)]
    return [bound(statement.name, sign, *end) for sign, end in zip([1, -1], range_of(statement))]


def agree_by_elimination(kinds, statements):
    system = [c for statement in statements for c in constraints_of(statement)]
    for name, kind in kinds.items():
        ends = zip([1, -1], LIMITS[kind])
        system += [bound(name, sign, at, False) for sign, at in ends if at is not None]

    for name in kinds:
        lows = [c for c in system if c[0].get(name, 0) > 0]
        highs = [c for c in system if c[0].get(name, 0) < 0]
        system = [c for c in system if c[0].get(name, 0) == 0]
        for a, a_is_strict in lows:
            for b, b_is_strict in highs:
                form = {n: a.get(n, 0) / a[name] - b.get(n, 0) / b[name] for n in {*a, *b}}
                system.append((form, a_is_strict or b_is_strict))
        system = tightest(system)

    return all(form[None] > 0 or (form[None] == 0 and not strict) for form, strict in system)


def tightest(system):
    """Keeps one of each set of parallel constraints, or elimination would take too long."""
    best = {}
    for form, is_strict in system:
        weights = sorted((n, w) for n, w in form.items() if n is not None and w != 0)
        scale = abs(weights[0][1]) if weights else 1
        key = tuple((n, w / scale) for n, w in weights)
        slack = (form.get(None, 0) / scale, not is_strict)
        best[key] = min(best.get(key, slack), slack)
    return [({**dict(key), None: at}, not is_closed) for key, (at, is_closed) in best.items()]


def decimal_text(x):
    """Returns None if the fraction has no short decimal."""
    x = Fraction(x)
    return f"{Decimal(x.numerator) / x.denominator:f}" if 10**8 % x.denominator == 0 else None


class Draft:
    """Is made from true values, many of them on boundaries. Then some figures are misprinted. If
    it doesn't state its rules, it rounds to the nearest, and has no one way with ties."""

    def __init__(self, rng, relationship_count, misprints, unprinted=0.1, states_rules=True):
        self.states_rules = states_rules
        self.rng, self.misprints, self.unprinted, self.rule = rng, misprints, unprinted, None
        self.lines, self.units, self.truth, self.sizes = [], {}, {}, {}
        for _ in range(max(3, relationship_count // 2)):
            self.add_figure("%", Fraction(rng.randint(-4, 200), 4))
        for _ in range(relationship_count):
            unit = rng.choice(["%", "%", ""])
            make = rng.choice([self.sum, self.whole, self.average, self.portion])
            text = make(unit)
            self.lines.insert(rng.choice([len(self.lines), rng.randint(0, len(self.lines))]), text)

    def add(self, text):
        self.lines += self.rng.choice([[text]] * 5 + [["", text], [f"  {text}  # rounding up"]])

    def add_figure(self, unit, x):
        rng, name = self.rng, f"x{len(self.units)}"
        if unit == "%":
            kind = "percent" if 0 <= x <= 100 and rng.random() < 0.8 else "change"
        else:
            kind = "total" if x >= 0 and rng.random() < 0.8 else "number"
        self.units[name], self.truth[name] = unit, x

        # A rule lasts until the next one, whatever comes between them.
        while self.rule is None or rng.random() < 0.3:
            self.rule = rng.choice(RULES if self.states_rules else NEAREST_RULES)
            if self.states_rules:
                self.add(f"rounding {self.rule}")
        if rng.random() < self.unprinted:
            self.add(f"{kind} {name} = ?")
            return name

        step = Decimal(rng.choice(["1", "1", "1", "0.1", "0.1", "0.01", "0.5", "5", "0.25", "20"]))
        slip = rng.choice([-2, -1, 1, 2, 60]) if rng.random() < self.misprints else 0
        value = rounded(x, step, self.rule) + slip * step
        if "1" in str(step) and rng.random() < 0.9:
            self.add(f"{kind} {name} = {value}{unit}")
        else:
            # With a step, the figure may have more places than the step does, or fewer.
            value = rng.choice([value, value.normalize(), value * Decimal("1.000")])
            self.add(f"{kind} {name} = {value:f}{unit} step {step}{unit}")
        return name

    # An operand is its text and its true value.
    def size(self, least):
        size = self.rng.choice([least, 1, 2, 3, 8, 50, 997, 10**20 + 1])
        if size not in self.sizes or self.rng.random() < 0.5:
            self.sizes[size] = f"n{len(self.lines)}"
            self.add(f"size {self.sizes[size]} = {size}")
        return self.rng.choice([self.sizes[size], str(size)]), Fraction(size)

    def operand(self, unit):
        names = [name for name in self.units if self.units[name] == unit]
        if names and self.rng.random() < 0.85:
            name = self.rng.choice(names)
            return name, self.truth[name]
        if unit == "" and self.rng.random() < 0.5:
            return self.size(0)
        x = Fraction(self.rng.randint(-50, 500), self.rng.choice([1, 8, 10, 10000]))
        return decimal_text(x) + unit, x

    def result(self, unit, x):
        """Returns the text for a value that a relationship works out."""
        if decimal_text(x) and self.rng.random() < 0.15:
            return decimal_text(x) + unit
        return self.add_figure(unit, x)

    def sum(self, unit):
        sides, difference = [], 0
        for side in [1, -1]:
            terms = [(self.rng.choice("+-") if at else "+", *self.operand(unit)) for at in range(2)]
            terms = terms[: self.rng.randint(1, 2)]
            sides.append(" ".join(f"{sign} {text}" for sign, text, _ in terms).removeprefix("+ "))
            difference += side * sum(x if sign == "+" else -x for sign, _, x in terms)
        return f"{sides[0]} = {self.result(unit, difference)} + {sides[1]}"

    def whole(self, _):
        shares = [self.operand("%") for _ in range(2)]
        rest = self.add_figure("%", 100 - sum(x for _, x in shares))
        return " + ".join([text for text, _ in shares] + [rest]) + " = 100%"

    def average(self, unit):
        groups = [(*self.operand(unit), *self.size(int(at == 0))) for at in range(self.rng.randint(1, 3))]
        overall = sum(rate * size for _, rate, _, size in groups) / sum(group[3] for group in groups)
        listed = ", ".join(f"{rate} by {size}" for rate, _, size, _ in groups)
        return f"{self.result(unit, overall)} = average({listed})"

    def portion(self, _):
        (rate_text, rate), (size_text, size) = self.operand("%"), self.size(0)
        return f"{self.result('', rate * size / 100)} = {rate_text} of {size_text}"


def agree_by_both(kinds, statements):
    answer = agree(kinds, statements)
    if len(kinds) <= 6:
        assert answer == agree_by_elimination(kinds, statements), "the model's solvers differ"
    return answer


def check_is_minimal_conflict(study, report):
    lines, named_kinds = read_conflict(study, report)
    conflict = [study.statements[line] for line in lines]
    for at in range(len(conflict)):
        assert agree_by_both(study.kinds, conflict[:at] + conflict[at + 1 :]), "it isn't minimal"

    # The conflict has to stand with only those limits that the report names.
    assert not agree_by_both(named_kinds, conflict), "it isn't a conflict"
    return lines


def check_conflict(study, report):
    lines = check_is_minimal_conflict(study, report)

    # A reviewer can see that for themselves, unless there'd be no statement left to check.
    if len(lines) > 1:
        for dropped in lines:
            check_dropping(study, lines, dropped)


def near_ties(rng):
    """A few small figures with no rounding line, whose sums often hold only on a boundary."""
    names = [f"x{at}" for at in range(rng.randint(2, 5))]
    printed = {name: rng.randint(-2, 3) for name in names}
    lines = [f"number {name} = {value}" for name, value in printed.items()]
    for _ in range(rng.randint(1, 2)):
        terms = rng.sample(names, rng.randint(1, 2))
        total = sum(printed[name] for name in terms) + rng.randint(-3, 3) / 2
        lines.append(f"{' + '.join(terms)} = {total}")
    return lines


def check_near_ties(count):
    outcomes = Counter()
    for seed in range(count):
        study = Study("\n".join(near_ties(random.Random(seed))))
        result = run(study.source)
        outcomes[result.returncode, result.stdout.endswith(TIE_WARNING)] += 1
        try:
            {0: check_values, 1: check_conflict}[result.returncode](study, result.stdout)
        except Exception:
            print(f"{study.source}\n\n{result.stdout}{result.stderr}")
            raise
    assert len(outcomes) == 3 and min(outcomes.values()) > count / 10, outcomes


def main():
    count, ties = int(os.environ.get("STUDIES", 1000)), 0
    groups = ["small"] * count + ["larger"] * (count // 2) + ["ruleless"] * (count // 2)
    exit_codes = {group: Counter() for group in groups}
    for seed, group in enumerate(groups):
        rng = random.Random(seed)
        relationship_count = rng.randint(*{"small": (1, 3), "larger": (4, 40), "ruleless": (1, 15)}[group])
        misprints = min(0.6, seed % 3 * 0.9 / relationship_count)
        draft = Draft(rng, relationship_count, misprints, states_rules=group != "ruleless")
        study = Study("\n".join(draft.lines))
        result = run(study.source)
        exit_codes[group][result.returncode] += 1
        try:
            assert result.returncode == 0 or draft.misprints > 0, "an honest study was accused"
            {0: check_values, 1: check_conflict}[result.returncode](study, result.stdout)
            ties += result.stdout.endswith(TIE_WARNING)
        except Exception:
            print(f"seed {seed}:\n{study.source}\n\n{result.stdout}{result.stderr}")
            raise

    for group, codes in exit_codes.items():
        print(f"{group} studies: {codes[0]} consistent, {codes[1]} in conflict")
        assert min(codes[0], codes[1]) > codes.total() / 4
    print(f"{ties} ruleless studies needed a tie toward zero")
    assert ties >= 3
    check_near_ties(count // 4)


if __name__ == "__main__":
    main()
