#!/usr/bin/env python3
"""Checks what the built program prints for random studies, against a model that shares nothing
with it: reference.py, and Fourier-Motzkin elimination."""
import os
import random
from collections import Counter
from decimal import Decimal
from fractions import Fraction

from reference import LIMITS, RULES, Figure, Study, check_values, range_of, read_conflict, rounded, run


# A constraint is (form, is_strict), and says that the form is above zero, or else at least zero.
def bound(name, sign, at, is_strict):
    return {name: Fraction(sign), None: -sign * Fraction(at)}, is_strict


def constraints_of(statement):
    if not isinstance(statement, Figure):
        return [(statement, False), ({name: -w for name, w in statement.items()}, False)]
    return [bound(statement.name, sign, *end) for sign, end in zip([1, -1], range_of(statement))]


def agree(kinds, statements):
    system = [c for statement in statements for c in constraints_of(statement)]
    for name, kind in kinds.items():
        ends = zip([1, -1], LIMITS[kind])
        system += [bound(name, sign, at, False) for sign, at in ends if at is not None]

    for name in kinds:
        lows = [c for c in system if c[0].get(name, 0) > 0]
        highs = [c for c in system if c[0].get(name, 0) < 0]
        system = [c for c in system if c[0].get(name, 0) == 0]
        for a, a_is_strict in lows:
            for b, b_is_strict in highs:
                form = {n: a.get(n, 0) / a[name] - b.get(n, 0) / b[name] for n in {*a, *b}}
                system.append((form, a_is_strict or b_is_strict))
        system = tightest(system)

    return all(form[None] > 0 or (form[None] == 0 and not strict) for form, strict in system)


def tightest(system):
    """Keeps one of each set of parallel constraints, or elimination would take too long."""
    best = {}
    for form, is_strict in system:
        weights = sorted((n, w) for n, w in form.items() if n is not None and w != 0)
        scale = abs(weights[0][1]) if weights else 1
        key = tuple((n, w / scale) for n, w in weights)
        slack = (form.get(None, 0) / scale, not is_strict)
        best[key] = min(best.get(key, slack), slack)
    return [({**dict(key), None: at}, not is_closed) for key, (at, is_closed) in best.items()]


class Draft:
    """Is made from true values, many of them on boundaries. Then some figures are misprinted."""

    def __init__(self, rng, misprints):
        self.rng, self.misprints = rng, misprints
        self.lines, self.kinds, self.truth = [], {}, {}
        for _ in range(3):
            self.add_figure("%", Fraction(rng.randint(-4, 200), 4))
        for _ in range(rng.randint(1, 3)):
            rng.choice([self.add_sum, self.add_whole, self.add_average, self.add_portion])()

    def add(self, text):
        self.lines.append(text)

    def add_figure(self, unit, x):
        rng, name = self.rng, f"x{len(self.kinds)}"
        if unit == "%":
            kind = "percent" if 0 <= x <= 100 and rng.random() < 0.8 else "change"
        else:
            kind = "total" if x >= 0 and rng.random() < 0.8 else "number"
        self.kinds[name], self.truth[name] = kind, x
        if rng.random() < 0.1:
            self.add(f"{kind} {name} = ?")
            return name

        rule, step = rng.choice(RULES), Decimal(rng.choice(["1", "1", "0.1", "0.01", "0.5", "5"]))
        slip = rng.choice([-2, -1, 1, 2, 60]) if rng.random() < self.misprints else 0
        value = rounded(x, step, rule) + slip * step
        given_step = "" if "1" in str(step) else f" step {step}{unit}"
        self.add(f"rounding {rule}")
        self.add(f"{kind} {name} = {value}{unit}{given_step}")
        return name

    def add_size(self):
        name, size = f"n{len(self.lines)}", self.rng.choice([1, 2, 3, 8, 50, 997, 10**20 + 1])
        self.add(f"size {name} = {size}")
        return self.rng.choice([name, str(size)]), Fraction(size)

    def rates(self, count):
        names = [name for name, kind in self.kinds.items() if kind in ("percent", "change")]
        return [self.rng.choice(names) for _ in range(count)]

    def add_sum(self):
        a, b, c = self.rates(3)
        d = self.add_figure("%", self.truth[a] + self.truth[b] - self.truth[c])
        self.add(f"{d} = {a} + {b} - {c}")

    def add_whole(self):
        shares = self.rates(2)
        shares.append(self.add_figure("%", 100 - sum(self.truth[name] for name in shares)))
        self.add(" + ".join(shares) + " = 100%")

    def add_average(self):
        groups = [(rate, *self.add_size()) for rate in self.rates(self.rng.randint(1, 3))]
        terms = [(rate, size / sum(group[2] for group in groups)) for rate, _, size in groups]
        overall = self.add_figure("%", sum(self.truth[rate] * share for rate, share in terms))
        listed = ", ".join(f"{rate} by {size}" for rate, size, _ in groups)
        self.add(f"{overall} = average({listed})")

    def add_portion(self):
        [rate], (written, size) = self.rates(1), self.add_size()
        part = self.add_figure("", self.truth[rate] * size / 100)
        self.add(f"{part} = {rate} of {written}")


def check_conflict(study, report):
    lines, named_kinds = read_conflict(study, report)
    conflict = [study.statements[line] for line in lines]
    for at in range(len(conflict)):
        assert agree(study.kinds, conflict[:at] + conflict[at + 1 :]), "it isn't minimal"

    # The conflict has to stand with only those limits that the report names.
    assert not agree(named_kinds, conflict), "it isn't a conflict"


exit_codes = Counter()
for seed in range(int(os.environ.get("STUDIES", 1000))):
    draft = Draft(random.Random(seed), misprints=[0, 0.3, 0.6][seed % 3])
    study = Study("\n".join(draft.lines))
    result = run(study.source)
    exit_codes[result.returncode] += 1
    try:
        assert result.returncode == 0 or draft.misprints > 0, "an honest study was accused"
        {0: check_values, 1: check_conflict}[result.returncode](study, result.stdout)
    except Exception:
        print(f"seed {seed}:\n{study.source}\n\n{result.stdout}{result.stderr}")
        raise

print(f"{exit_codes[0]} consistent, {exit_codes[1]} in conflict")
assert min(exit_codes[0], exit_codes[1]) > sum(exit_codes.values()) / 4
