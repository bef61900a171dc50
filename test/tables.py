"""Makes ordinary tables from true counts, as lists of lines with no rounding line."""
import itertools
import random
import re
from decimal import Decimal
from fractions import Fraction

from reference import rounded


def rate(part, whole, rule):
    return f"{rounded(Fraction(100 * part, whole), Decimal('0.1'), rule)}%"


def totals(shape, seed, rule="half-up", unit=1):
    """People in thousands, with every subtotal. If their `unit` is large, many are on a tie."""
    rng, true = random.Random(seed), {}
    for cell in itertools.product(*map(range, shape)):
        people = rng.randint(20000, 400000) // unit * unit
        for key in itertools.product(*[(at, "all") for at in cell]):
            true[key] = true.get(key, 0) + people

    def name(key):
        return "c_" + "_".join(map(str, key))

    lines = [f"total {name(key)} = {rounded(Fraction(n, 1000), 1, rule)}" for key, n in true.items()]
    for key in true:
        for d in (d for d, at in enumerate(key) if at == "all"):
            cells = [name(key[:d] + (at,) + key[d + 1 :]) for at in range(shape[d])]
            lines.append(f"{name(key)} = {' + '.join(cells)}")
    return lines


def question(answer_count, seed, rule="half-up"):
    """One survey question, with 12 breakdowns of the same people."""
    rng, answers, lines = random.Random(seed), range(answer_count), []
    breakdowns = [2, 6, 12, 5, 4, 3, 8, 7, 9, 4, 3, 10]

    def draw(count, low):
        return rng.choices(range(count), [rng.randint(low, 9) for _ in range(count)], k=5003)

    def row(name, people):
        lines.extend(f"percent {name}_{a} = {rate(people.count(a), len(people), rule)}" for a in answers)
        lines.append(" + ".join(f"{name}_{a}" for a in answers) + " = 100%")

    groups, given = [draw(count, 2) for count in breakdowns], draw(answer_count, 3)
    row("all", given)
    for b, count in enumerate(breakdowns):
        for g in range(count):
            lines.append(f"size n{b}_{g} = {groups[b].count(g)}")
            row(f"r{b}_{g}", [a for a, group in zip(given, groups[b]) if group == g])
        for a in answers:
            listed = ", ".join(f"r{b}_{g}_{a} by n{b}_{g}" for g in range(count))
            lines.append(f"all_{a} = average({listed})")
    return lines


def counties(count, seed, rule="half-up"):
    """Each county has a size, a count and a rate, and `all` is the national rate."""
    rng, rows, lines = random.Random(seed), [], []
    for i in range(count):
        n = rng.randint(2000, 200000)
        cases = rng.randint(n // 20, n // 4)
        lines += [f"size n{i} = {n}", f"percent r{i} = {rate(cases, n, rule)}", f"{cases} = r{i} of n{i}"]
        rows.append((cases, n))
    lines.append(f"percent all = {rate(*map(sum, zip(*rows)), rule)}")
    return lines + [f"all = average({', '.join(f'r{i} by n{i}' for i in range(count))})"]


def misprinted(lines, **slips):
    """Adds to the printed value of each figure that's named."""

    def moved(found):
        return f"{found[1]}{Decimal(found[3]) + Decimal(slips.get(found[2], 0))}"

    return [re.sub(r"^(\w+ (\w+) = )([\d.]+)", moved, line) for line in lines]
