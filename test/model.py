#!/usr/bin/env python3
"""Checks what the built program prints for random studies, against a model that shares nothing
with it. That's reference.py, whose own solver is checked by the one in fourier_motzkin.py."""
import os
import random
from collections import Counter

from checks import check_report, check_small_conflict
from drafts import Draft
from harness import run, shown_on_failure
from reference import TIE_WARNING, Study


def near_ties(rng):
    """A few small figures with no rounding line, whose sums often hold only on a boundary."""
    names = [f"x{at}" for at in range(rng.randint(2, 5))]
    printed = {name: rng.randint(-2, 3) for name in names}
    lines = [f"number {name} = {value}" for name, value in printed.items()]
    for _ in range(rng.randint(1, 2)):
        terms = rng.sample(names, rng.randint(1, 2))
        total = sum(printed[name] for name in terms) + rng.randint(-3, 3) / 2
        lines.append(f"{' + '.join(terms)} = {total}")
    return lines


def check_near_ties(count):
    outcomes = Counter()
    for seed in range(count):
        study = Study("\n".join(near_ties(random.Random(seed))))
        result = run(study.source)
        outcomes[result.returncode, result.stdout.endswith(TIE_WARNING)] += 1
        with shown_on_failure(seed, study, result):
            check_report(study, result, check_small_conflict)
    assert len(outcomes) == 3 and min(outcomes.values()) > count / 10, outcomes


def check_drafts(count):
    ties = 0
    groups = ["small"] * count + ["larger"] * (count // 2) + ["ruleless"] * (count // 2)
    exit_codes = {group: Counter() for group in groups}
    for seed, group in enumerate(groups):
        rng = random.Random(seed)
        relationship_count = rng.randint(*{"small": (1, 3), "larger": (4, 40), "ruleless": (1, 15)}[group])
        misprints = min(0.6, seed % 3 * 0.9 / relationship_count)
        draft = Draft(rng, relationship_count, misprints, states_rules=group != "ruleless")
        study = Study("\n".join(draft.lines))
        result = run(study.source)
        exit_codes[group][result.returncode] += 1
        ties += result.stdout.endswith(TIE_WARNING)
        with shown_on_failure(seed, study, result):
            assert result.returncode == 0 or draft.misprints > 0, "an honest study was accused"
            check_report(study, result, check_small_conflict)

    for group, codes in exit_codes.items():
        print(f"{group} studies: {codes[0]} consistent, {codes[1]} in conflict")
        assert min(codes[0], codes[1]) > codes.total() / 4
    print(f"{ties} ruleless studies needed a tie toward zero")
    assert ties >= 3


studies = int(os.environ.get("STUDIES", 1000))
check_drafts(studies)
check_near_ties(studies // 4)
