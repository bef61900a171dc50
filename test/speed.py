#!/usr/bin/env python3
"""Holds the built program to the times in NOTES.md, and checks each report by reference.py.
slow/large.sh has it draw more tables."""
import os
import random
from decimal import Decimal

from checks import CONFLICT, CONSISTENT, EITHER, check_in_time, check_report, spot_check_conflict
from harness import run, timed
from reference import RULES, TIE_WARNING, Study, read_findings
from tables import HALF_UP, counties, misprinted, question, totals


def check_all(name, lines, limit, **slip):
    """Misprints one total, and tries each end of its correction and the value just past it."""
    study, [figure] = Study("\n".join(misprinted(lines, **slip))), slip
    result = timed(name, study, "--all", limit=limit)
    assert result.returncode == 1, result.stderr
    [finding] = read_findings(study, result.stdout, run(study.source).stdout)
    line = study.declared_on[figure]
    low, high = finding.offers[line]
    true = Study("\n".join(lines)).statements[line].value
    assert low <= true <= high
    for value, exit_code in [(low - 1, 1), (low, 0), (high, 0), (high + 1, 1)]:
        reprinted = Study("\n".join(misprinted(lines, **{figure: value - true})))
        check_report(reprinted, run(reprinted.source), spot_check_conflict, [exit_code])


FOUR_WAY, LONG, CUBE = (2, 4, 5, 6), (2, 18, 20), (10, 10, 10)
for seed in range(1, 4):
    for shape in [FOUR_WAY, LONG]:
        check_in_time(f"{shape} totals, seed {seed}", HALF_UP + totals(shape, seed), 10, CONSISTENT)
check_in_time(f"{CUBE} totals", HALF_UP + totals(CUBE, 1), 30, CONSISTENT)
check_in_time("a misprinted cell", HALF_UP + misprinted(totals(FOUR_WAY, 1), c_1_2_3_4=50), 10, CONFLICT)
check_all("a misprinted cell", HALF_UP + totals(FOUR_WAY, 1), 30, c_1_2_3_4=50)
for seed in range(1, 10):
    check_in_time(f"a question, seed {seed}", HALF_UP + question(30, seed), 10, CONSISTENT)

# This table has ties that went to even, and half-up can't explain them.
ties = totals(FOUR_WAY, 3, "half-even", unit=500)
check_in_time("ties to even, held to half-up", HALF_UP + ties, 10, CONFLICT)
assert timed("ties to even", Study("\n".join(ties)), limit=10).stdout.endswith(TIE_WARNING)

check_in_time("a wrong national rate", HALF_UP + misprinted(counties(3143, 1), all=1), 30, CONFLICT)
check_in_time("a right national rate", counties(3143, 5), 30, CONSISTENT)

# Other tables of these shapes, by any rule, and with slips that no one line may show.
for seed in range(10, 10 + int(os.environ.get("TABLES", 8))):
    rng = random.Random(seed)
    rule = rng.choice(RULES)
    heading, rule = rng.choice([([f"rounding {rule}"], rule), ([], "half-up")])
    shape = [FOUR_WAY, LONG, CUBE, None][seed % 4]
    lines = totals(shape, seed, rule, rng.choice([1, 100])) if shape else question(30, seed, rule)
    name, limit = f"{shape or 'question'} {heading}, seed {seed}", 30 if shape == CUBE else 10
    check_in_time(name, heading + lines, limit, CONSISTENT)

    figure = rng.choice([line.split()[1] for line in lines if line.startswith(("total", "percent"))])
    slip = rng.choice([2, 3, 50]) * Decimal("1" if shape else "0.1")
    slipped = heading + misprinted(lines, **{figure: slip})
    check_in_time(f"{name}, {figure} out by {slip}", slipped, limit, EITHER)
