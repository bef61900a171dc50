#!/usr/bin/env python3
"""Checks what the built program prints for random studies, against a model that shares nothing
with it: Python's fractions, its decimal rounding, and Fourier-Motzkin elimination."""
import decimal
import os
import random
import re
import subprocess
from collections import Counter, namedtuple
from decimal import Decimal
from fractions import Fraction

decimal.getcontext().prec = 200
RULES = ["half-up", "half-down", "half-even", "up", "down", "ceiling", "floor"]
LIMITS = {"percent": (0, 100), "change": (None, None), "total": (0, None), "number": (None, None)}
Figure = namedtuple("Figure", "name value step rule")


def rounded(x, step, rule):
    steps = Fraction(x) / Fraction(step)
    mode = "ROUND_" + rule.upper().replace("-", "_")
    return (Decimal(steps.numerator) / steps.denominator).quantize(1, mode) * step


# A form maps names to weights, and None to a constant. A constraint is (form, is_strict), and says
# that the form is above zero, or else at least zero.
def bound(name, sign, at, is_strict):
    return {name: Fraction(sign), None: -sign * Fraction(at)}, is_strict


def constraints_of(statement):
    if not isinstance(statement, Figure):
        return [(statement, False), ({name: -w for name, w in statement.items()}, False)]

    # Finds the ends by trying every quarter of a step. An end between two boundaries is open.
    name, value, step, rule = statement
    quarters = [q for q in range(-4, 5) if rounded(value + q * step / 4, step, rule) == value]
    return [
        bound(name, sign, value + (q - sign * (q % 2)) * step / 4, q % 2 == 1)
        for sign, q in [(1, min(quarters)), (-1, max(quarters))]
    ]


def agree(kinds, statements):
    system = [c for statement in statements for c in constraints_of(statement)]
    for name, kind in kinds.items():
        ends = zip([1, -1], LIMITS[kind])
        system += [bound(name, sign, at, False) for sign, at in ends if at is not None]

    for name in kinds:
        lows = [c for c in system if c[0].get(name, 0) > 0]
        highs = [c for c in system if c[0].get(name, 0) < 0]
        system = [c for c in system if c[0].get(name, 0) == 0]
        for a, a_is_strict in lows:
            for b, b_is_strict in highs:
                form = {n: a.get(n, 0) / a[name] - b.get(n, 0) / b[name] for n in {*a, *b}}
                system.append((form, a_is_strict or b_is_strict))
        system = tightest(system)

    return all(form[None] > 0 or (form[None] == 0 and not strict) for form, strict in system)


def tightest(system):
    """Keeps one of each set of parallel constraints, or elimination would take too long."""
    best = {}
    for form, is_strict in system:
        weights = sorted((n, w) for n, w in form.items() if n is not None and w != 0)
        scale = abs(weights[0][1]) if weights else 1
        key = tuple((n, w / scale) for n, w in weights)
        slack = (form.get(None, 0) / scale, not is_strict)
        best[key] = min(best.get(key, slack), slack)
    return [({**dict(key), None: at}, not is_closed) for key, (at, is_closed) in best.items()]


class Study:
    """Is made from true values, many of them on boundaries. Then some figures are misprinted."""

    def __init__(self, rng, misprints):
        self.rng, self.misprints = rng, misprints
        self.lines, self.statements, self.kinds, self.truth = [], {}, {}, {}
        for _ in range(3):
            self.add_figure("%", Fraction(rng.randint(-4, 200), 4))
        for _ in range(rng.randint(1, 3)):
            rng.choice([self.add_sum, self.add_whole, self.add_average, self.add_portion])()

    def add(self, text, statement=None):
        self.lines.append(text)
        if statement is not None:
            self.statements[len(self.lines)] = statement

    def add_figure(self, unit, x):
        rng, name = self.rng, f"x{len(self.kinds)}"
        if unit == "%":
            kind = "percent" if 0 <= x <= 100 and rng.random() < 0.8 else "change"
        else:
            kind = "total" if x >= 0 and rng.random() < 0.8 else "number"
        self.kinds[name], self.truth[name] = kind, x
        if rng.random() < 0.1:
            self.add(f"{kind} {name} = ?")
            return name

        rule, step = rng.choice(RULES), Decimal(rng.choice(["1", "1", "0.1", "0.01", "0.5", "5"]))
        slip = rng.choice([-2, -1, 1, 2, 60]) if rng.random() < self.misprints else 0
        value = rounded(x, step, rule) + slip * step
        given_step = "" if "1" in str(step) else f" step {step}{unit}"
        self.add(f"rounding {rule}")
        self.add(f"{kind} {name} = {value}{unit}{given_step}", Figure(name, value, step, rule))
        return name

    def add_size(self):
        name, size = f"n{len(self.lines)}", self.rng.choice([1, 2, 3, 8, 50, 997, 10**20 + 1])
        self.add(f"size {name} = {size}")
        return self.rng.choice([name, str(size)]), Fraction(size)

    def rates(self, count):
        names = [name for name, kind in self.kinds.items() if kind in ("percent", "change")]
        return [self.rng.choice(names) for _ in range(count)]

    def relate(self, text, terms):
        form = Counter()
        for name, weight in terms:
            form[name] += Fraction(weight)
        self.add(text, dict(form))

    def add_sum(self):
        a, b, c = self.rates(3)
        d = self.add_figure("%", self.truth[a] + self.truth[b] - self.truth[c])
        self.relate(f"{d} = {a} + {b} - {c}", [(d, -1), (a, 1), (b, 1), (c, -1)])

    def add_whole(self):
        shares = self.rates(2)
        shares.append(self.add_figure("%", 100 - sum(self.truth[name] for name in shares)))
        self.relate(" + ".join(shares) + " = 100%", [(name, 1) for name in shares] + [(None, -100)])

    def add_average(self):
        groups = [(rate, *self.add_size()) for rate in self.rates(self.rng.randint(1, 3))]
        terms = [(rate, size / sum(group[2] for group in groups)) for rate, _, size in groups]
        overall = self.add_figure("%", sum(self.truth[rate] * share for rate, share in terms))
        listed = ", ".join(f"{rate} by {size}" for rate, size, _ in groups)
        self.relate(f"{overall} = average({listed})", terms + [(overall, -1)])

    def add_portion(self):
        [rate], (written, size) = self.rates(1), self.add_size()
        part = self.add_figure("", self.truth[rate] * size / 100)
        self.relate(f"{part} = {rate} of {written}", [(part, -1), (rate, size / 100)])


def check_values(study, report):
    values = {name: Fraction(x) for name, x in re.findall(r"^(x\d+) +\S+ +([-\d./]+)", report, re.M)}
    for name, kind in study.kinds.items():
        low, high = LIMITS[kind]
        assert (low is None or low <= values[name]) and (high is None or values[name] <= high)
    for it in study.statements.values():
        if isinstance(it, Figure):
            assert rounded(values[it.name], it.step, it.rule) == it.value
        else:
            assert sum(weight * (values[name] if name else 1) for name, weight in it.items()) == 0


def check_conflict(study, report):
    statements, _, givens = report.partition("Taken as given")
    conflict = [study.statements[int(n)] for n in re.findall(r"^line (\d+):", statements, re.M)]
    for at in range(len(conflict)):
        assert agree(study.kinds, conflict[:at] + conflict[at + 1 :]), "it isn't minimal"

    # The conflict has to stand with only those limits that the report names.
    kinds = {name: kind if f" {name} is a" in givens else "number" for name, kind in study.kinds.items()}
    assert not agree(kinds, conflict), "it isn't a conflict"


exit_codes = Counter()
for seed in range(int(os.environ.get("STUDIES", 1000))):
    study = Study(random.Random(seed), misprints=[0, 0.3, 0.6][seed % 3])
    text = "\n".join(study.lines)
    run = subprocess.run([os.environ["PROGRAM"]], input=text, capture_output=True, text=True)
    exit_codes[run.returncode] += 1
    try:
        assert run.returncode == 0 or study.misprints > 0, "an honest study was accused"
        {0: check_values, 1: check_conflict}[run.returncode](study, run.stdout)
    except Exception:
        print(f"seed {seed}:\n{text}\n\n{run.stdout}{run.stderr}")
        raise

print(f"{exit_codes[0]} consistent, {exit_codes[1]} in conflict")
assert min(exit_codes[0], exit_codes[1]) > sum(exit_codes.values()) / 4
