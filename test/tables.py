"""Makes ordinary tables from true counts, as lists of lines with no rounding line."""
import itertools
import random
import re
from decimal import Decimal
from fractions import Fraction

from reference import rounded

HALF_UP = ["rounding half-up"]
TWELVE_BREAKDOWNS = [2, 6, 12, 5, 4, 3, 8, 7, 9, 4, 3, 10]


def percent(name, x, places, rule="half-up"):
    """The line for a share whose true value is `x` percent."""
    return f"percent {name} = {rounded(x, Decimal(10) ** -places, rule):f}%"


def totals(shape, seed, rule="half-up", unit=1):
    """People in thousands, with every subtotal. If their `unit` is large, many are on a tie."""
    rng, true = random.Random(seed), {}
    for cell in itertools.product(*map(range, shape)):
        people = rng.randint(20000, 400000) // unit * unit
        for key in itertools.product(*[(at, "all") for at in cell]):
            true[key] = true.get(key, 0) + people

    def name(key):
        return "c_" + "_".join(map(str, key))

    lines = [f"total {name(key)} = {rounded(Fraction(n, 1000), 1, rule)}" for key, n in true.items()]
    for key in true:
        for d in (d for d, at in enumerate(key) if at == "all"):
            cells = [name(key[:d] + (at,) + key[d + 1 :]) for at in range(shape[d])]
            lines.append(f"{name(key)} = {' + '.join(cells)}")
    return lines


def question(answer_count, seed, rule="half-up", breakdowns=TWELVE_BREAKDOWNS, places=1, slip=0):
    """One survey question. The same people are broken down in several ways, so each overall rate is
    several averages. In the last breakdown, `slip` points move from the second answer to the first.
    Each row still adds up, so only the averages can show that."""
    rng, answers, lines = random.Random(seed), range(answer_count), []

    def draw(count, low):
        return rng.choices(range(count), [rng.randint(low, 9) for _ in range(count)], k=5003)

    def row(name, people, moved=0):
        rates = [Fraction(100 * people.count(a), len(people)) for a in answers]
        rates[0], rates[1] = rates[0] + moved, rates[1] - moved
        lines.extend(percent(f"{name}_{a}", rates[a], places, rule) for a in answers)
        lines.append(" + ".join(f"{name}_{a}" for a in answers) + " = 100%")

    groups, given = [draw(count, 2) for count in breakdowns], draw(answer_count, 3)
    row("all", given)
    for b, count in enumerate(breakdowns):
        for g in range(count):
            lines.append(f"size n{b}_{g} = {groups[b].count(g)}")
            members = [a for a, group in zip(given, groups[b]) if group == g]
            row(f"r{b}_{g}", members, slip if b == len(breakdowns) - 1 else 0)
        for a in answers:
            listed = ", ".join(f"r{b}_{g}_{a} by n{b}_{g}" for g in range(count))
            lines.append(f"all_{a} = average({listed})")
    return lines


def counties(count, seed, rule="half-up"):
    """Each county has a size, a count and a rate, and `all` is the national rate."""
    rng, rows, lines = random.Random(seed), [], []
    for i in range(count):
        n = rng.randint(2000, 200000)
        cases = rng.randint(n // 20, n // 4)
        rate = percent(f"r{i}", Fraction(100 * cases, n), 1, rule)
        lines += [f"size n{i} = {n}", rate, f"{cases} = r{i} of n{i}"]
        rows.append((cases, n))
    lines.append(percent("all", 100 * Fraction(*map(sum, zip(*rows))), 1, rule))
    return lines + [f"all = average({', '.join(f'r{i} by n{i}' for i in range(count))})"]


def misprinted(lines, **slips):
    """Adds to the printed value of each figure that's named."""

    def moved(found):
        return f"{found[1]}{Decimal(found[3]) + Decimal(slips.get(found[2], 0))}"

    return [re.sub(r"^(\w+ (\w+) = )([\d.]+)", moved, line) for line in lines]
