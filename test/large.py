#!/usr/bin/env python3
"""Runs studies far larger than a paper's through the built program, as printed and misprinted, and
checks each report by reference.py."""
import os
import random
from fractions import Fraction

from checks import check_large_conflict, check_report
from harness import timed
from reference import Study
from tables import HALF_UP, percent, question

rng = random.Random(1)


def long_sum(count, slip):
    """Shares of one whole. A conflict needs nearly all of them."""
    people = [rng.randint(500, 1500) for _ in range(count)]
    everyone = sum(people)
    lines = [percent(f"s{i}", Fraction((100 - slip) * n, everyone), 2) for i, n in enumerate(people)]
    return lines + [" + ".join(f"s{i}" for i in range(count)) + " = 100%"]


def table(prefix, row_count, column_count, slip):
    """Each row's shares add up to 100%, and each column has a weighted average."""
    rows, columns = range(row_count), range(column_count)
    people = [[rng.randint(1, 300) for _ in columns] for _ in rows]
    sizes = [sum(row) for row in people]
    lines = []
    for r in rows:
        names = [f"{prefix}_{r}_{c}" for c in columns]
        lines.append(f"size {prefix}_n{r} = {sizes[r]}")
        lines += [percent(names[c], Fraction(100 * people[r][c], sizes[r]), 2) for c in columns]
        lines.append(" + ".join(names) + " = 100%")
    for c in columns:
        overall = Fraction(100 * sum(row[c] for row in people), sum(sizes))
        lines.append(percent(f"{prefix}_all{c}", overall + (slip if c == columns[-1] else 0), 2))
        groups = ", ".join(f"{prefix}_{r}_{c} by {prefix}_n{r}" for r in rows)
        lines.append(f"{prefix}_all{c} = average({groups})")
    return lines + [" + ".join(f"{prefix}_all{c}" for c in columns) + " = 100%"]


def many_tables(count, slip):
    return [line for t in range(count) for line in table(f"t{t}", 4, 5, slip * (t == count - 1))]


def chain(count, slip):
    """Each running total is the last one plus a rounded amount. A conflict needs every link."""
    lines = ["total t0 = 0"]
    for i in range(1, count + 1):
        lines += [f"number t{i} = ?", f"total d{i} = 10", f"t{i} = t{i - 1} + d{i}"]
    return lines + [f"t{count} = {10 * count + count // 4 + slip * count}"]


scale = int(os.environ.get("SCALE", 1))
studies = {
    "a long sum": lambda slip: long_sum(1000 * scale, 10 * slip * scale),
    "a wide table": lambda slip: table("t", 40 * scale, 25 * scale, Fraction(slip, 50)),
    "many tables": lambda slip: many_tables(400 * scale, slip),
    "a long chain": lambda slip: chain(300 * scale, slip),
    "a survey by sex, age and region": lambda slip: question(
        5, seed=1, breakdowns=[2, 6, 12], places=0, slip=2 * slip
    ),
    "a survey with 12 breakdowns": lambda slip: question(10 * scale, seed=1, slip=Fraction(slip, 5)),
}
runs = [(name, HALF_UP, make) for name, make in studies.items()]
runs.append(("many tables, with no rounding line", [], studies["many tables"]))
for name, heading, make in runs:
    for slip in [0, 1]:
        study = Study("\n".join(heading + make(slip)))
        check_report(study, timed(name, study), check_large_conflict, exit_codes=[slip])
