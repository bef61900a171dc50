#!/usr/bin/env python3
"""Times a national rate with other slips than the one in speed.py. It's a script of its own because
the model takes most of a minute to check these reports."""
from checks import CONFLICT, check_in_time
from tables import HALF_UP, counties, misprinted

# Only the counts show the smallest of these slips, and the largest needs few of the counties.
for seed, slip in enumerate(["0.1", "-1", "36"], 2):
    heading, rule = [(HALF_UP, "half-up"), ([], "half-even")][seed % 2]
    lines = heading + misprinted(counties(3143, seed, rule), all=slip)
    check_in_time(f"a national rate that's out by {slip}", lines, 30, CONFLICT)
