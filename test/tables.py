"""Makes ordinary tables from true counts, as lists of lines with no rounding line. They follow the
recipes in REVIEWS.md, and a seed gives the same table as it does there."""
import random
import re
from decimal import Decimal
from fractions import Fraction

from reference import rounded


def rate(part, whole, rule):
    return f"{rounded(Fraction(100 * part, whole), Decimal('0.1'), rule)}%"


def counties(count, seed, rule="half-up"):
    """Each county has a size, a count and a rate, and `all` is the national rate."""
    rng, rows, lines = random.Random(seed), [], []
    for i in range(count):
        n = rng.randint(2000, 200000)
        cases = rng.randint(n // 20, n // 4)
        lines += [f"size n{i} = {n}", f"percent r{i} = {rate(cases, n, rule)}", f"{cases} = r{i} of n{i}"]
        rows.append((cases, n))
    lines.append(f"percent all = {rate(*map(sum, zip(*rows)), rule)}")
    return lines + [f"all = average({', '.join(f'r{i} by n{i}' for i in range(count))})"]


def misprinted(lines, **slips):
    """Adds to the printed value of each figure that's named."""

    def moved(found):
        return f"{found[1]}{Decimal(found[3]) + Decimal(slips.get(found[2], 0))}"

    return [re.sub(r"^(\w+ (\w+) = )([\d.]+)", moved, line) for line in lines]
