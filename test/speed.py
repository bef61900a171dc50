#!/usr/bin/env python3
"""Holds the built program to the times in NOTES.md, and checks each report by reference.py.
slow/large.sh has it draw more tables."""
import os
import random
from decimal import Decimal

from reference import RULES, TIE_WARNING, Study
from reference import check_dropping, check_values, read_conflict, read_findings, run
from tables import counties, misprinted, question, totals

HALF_UP = ["rounding half-up"]


def timed(name, study, limit, *options):
    """Counts the processor's time, since the other scripts run beside this one."""
    start = sum(os.times()[2:4])
    result = run(study.source, *options)
    seconds = sum(os.times()[2:4]) - start
    print(name, *options, f"({len(study.texts)} lines), {seconds:.2f} s: {result.stdout[:32]}", flush=True)
    assert seconds < limit
    return result


def check_consistent(name, lines, limit):
    study = Study("\n".join(lines))
    result = timed(name, study, limit)
    assert result.returncode == 0, result.stderr
    check_values(study, result.stdout)


def check_conflict(name, lines, limit):
    study = Study("\n".join(lines))
    result = timed(name, study, limit)
    assert result.returncode == 1, result.stderr
    check_some_drops(study, result.stdout)


def check_some_drops(study, report):
    conflict, _ = read_conflict(study, report)
    for dropped in random.Random(1).sample(conflict, 2):
        check_dropping(study, conflict, dropped)


def check_all(name, lines, limit, **slip):
    """Misprints one total, and tries each end of its correction and the value just past it."""
    study, [figure] = Study("\n".join(misprinted(lines, **slip))), slip
    result = timed(name, study, limit, "--all")
    assert result.returncode == 1, result.stderr
    [finding] = read_findings(study, result.stdout, run(study.source).stdout)
    line = study.declared_on[figure]
    low, high = finding.offers[line]
    true = Study("\n".join(lines)).statements[line].value
    assert low <= true <= high
    for value, exit_code in [(low - 1, 1), (low, 0), (high, 0), (high + 1, 1)]:
        reprinted = Study("\n".join(misprinted(lines, **{figure: value - true})))
        result = run(reprinted.source)
        assert result.returncode == exit_code, value
        [check_values, check_some_drops][exit_code](reprinted, result.stdout)


FOUR_WAY, LONG, CUBE = (2, 4, 5, 6), (2, 18, 20), (10, 10, 10)
for seed in range(1, 4):
    for shape in [FOUR_WAY, LONG]:
        check_consistent(f"{shape} totals, seed {seed}", HALF_UP + totals(shape, seed), 10)
check_consistent(f"{CUBE} totals", HALF_UP + totals(CUBE, 1), 30)
check_conflict("a misprinted cell", HALF_UP + misprinted(totals(FOUR_WAY, 1), c_1_2_3_4=50), 10)
check_all("a misprinted cell", HALF_UP + totals(FOUR_WAY, 1), 30, c_1_2_3_4=50)
for seed in range(1, 10):
    check_consistent(f"a question, seed {seed}", HALF_UP + question(30, seed), 10)

# This table has ties that went to even, and half-up can't explain them.
ties = totals(FOUR_WAY, 3, "half-even", unit=500)
check_conflict("ties to even, held to half-up", HALF_UP + ties, 10)
assert timed("ties to even", Study("\n".join(ties)), 10).stdout.endswith(TIE_WARNING)

check_conflict("a wrong national rate", HALF_UP + misprinted(counties(3143, 1), all=1), 30)
check_consistent("a right national rate", counties(3143, 5), 30)

# Other tables of these shapes, by any rule, and with slips that no one line may show.
for seed in range(10, 10 + int(os.environ.get("TABLES", 8))):
    rng = random.Random(seed)
    rule = rng.choice(RULES)
    heading, rule = rng.choice([([f"rounding {rule}"], rule), ([], "half-up")])
    shape = [FOUR_WAY, LONG, CUBE, None][seed % 4]
    lines = totals(shape, seed, rule, rng.choice([1, 100])) if shape else question(30, seed, rule)
    name, limit = f"{shape or 'question'} {heading}, seed {seed}", 30 if shape == CUBE else 10
    check_consistent(name, heading + lines, limit)

    figure = rng.choice([line.split()[1] for line in lines if line.startswith(("total", "percent"))])
    slip = rng.choice([2, 3, 50]) * Decimal("1" if shape else "0.1")
    study = Study("\n".join(heading + misprinted(lines, **{figure: slip})))
    result = timed(f"{name}, {figure} out by {slip}", study, limit)
    {0: check_values, 1: check_some_drops}[result.returncode](study, result.stdout)

# Only the counts show the smallest of these slips, and the largest needs few of the counties.
for seed, slip in enumerate(["0.1", "-1", "36"], 2):
    heading, rule = [(HALF_UP, "half-up"), ([], "half-even")][seed % 2]
    lines = heading + misprinted(counties(3143, seed, rule), all=slip)
    check_conflict(f"a national rate that's out by {slip}", lines, 30)
