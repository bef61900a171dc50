#!/usr/bin/env python3
"""Holds the built program to the times in NOTES.md, and checks each report by reference.py."""
import os
import random

from reference import Study, check_dropping, check_values, read_conflict, run
from tables import counties, misprinted

HALF_UP = ["rounding half-up"]


def timed(name, study, limit, *options):
    """Counts the processor's time, since the other scripts run beside this one."""
    start = sum(os.times()[2:4])
    result = run(study.source, *options)
    seconds = sum(os.times()[2:4]) - start
    print(name, *options, f"({len(study.texts)} lines), {seconds:.2f} s: {result.stdout[:32]}", flush=True)
    assert seconds < limit
    return result


def check_consistent(name, lines, limit):
    study = Study("\n".join(lines))
    result = timed(name, study, limit)
    assert result.returncode == 0, result.stderr
    check_values(study, result.stdout)


def check_conflict(name, lines, limit):
    study = Study("\n".join(lines))
    result = timed(name, study, limit)
    assert result.returncode == 1, result.stderr
    conflict, _ = read_conflict(study, result.stdout)
    for dropped in random.Random(1).sample(conflict, 2):
        check_dropping(study, conflict, dropped)


check_conflict("a wrong national rate", HALF_UP + misprinted(counties(3143, 1), all=1), 30)

# Only the counts show the smallest of these slips, and the largest needs few of the counties.
for seed, slip in enumerate(["0.1", "-1", "36"], 2):
    heading, rule = [(HALF_UP, "half-up"), ([], "half-even")][seed % 2]
    lines = heading + misprinted(counties(3143, seed, rule), all=slip)
    check_conflict(f"a national rate that's out by {slip}", lines, 30)
check_consistent("a right national rate", counties(3143, 5), 30)
