#!/usr/bin/env python3
"""Checks what --all prints for random studies with several misprints, against the same model as
model.py. Each correction is tried by printing it in place of the figure."""
import os
import random
from collections import Counter

from checks import agree_by_both, check_is_minimal_conflict
from drafts import Draft
from harness import run, shown_on_failure
from reference import RULES, Figure, Study, check_offer, read_findings

seen = Counter()


def mixed(rng, states_rules):
    count = rng.choice([1, 2, 3, rng.randint(4, 25)])
    return Draft(rng, count, min(0.6, 2 / count), rng.choice([0.1, 0.3]), states_rules).lines


def ledger(rng, states_rules):
    """Small amounts that are often unprinted, so that a correction may have no end. The sums share
    a size and their numbers, and only sometimes their figures."""
    names, lines = [f"x{at}" for at in range(rng.randint(2, 9))], ["size n = 2"]
    for name in names:
        value = rng.choice(["?", f"{rng.randint(-3, 6)}", f"{rng.randint(-2, 3) * 2} step 2"])
        lines += [f"rounding {rng.choice(RULES)}", f"{rng.choice(['total', 'number'])} {name} = {value}"]
    for _ in range(rng.randint(1, 4)):
        terms = "".join(f" {rng.choice('+-')} {name}" for name in rng.choices(names, k=rng.randint(1, 2)))
        lines.append(f"{rng.choice(names)}{terms} = {rng.choice(['n', '0', '2.5', '-4'])}")
    return [line for line in lines if states_rules or not line.startswith("rounding")]


def form_of(offer):
    match offer:
        case None:
            return "figures with no correction"
        case (_, None):
            return "or more"
        case (None, _):
            return "or less"
        case (low, high):
            return "single values" if low == high else "ranges"


def check_findings(study, report, plain_report):
    def agree(lines, printed=()):
        return agree_by_both(study.kinds, [*(study.statements[line] for line in lines), *printed])

    findings = read_findings(study, report, plain_report)
    rest = study.statements.keys() - {line for it in findings for line in it.lines}
    assert agree(rest), "the rest don't agree"
    seen["reports of several conflicts"] += len(findings) > 1

    for finding in findings:
        check_is_minimal_conflict(study, finding.report)
        for line in finding.lines:
            if isinstance(figure := study.statements[line], Figure):
                others, offer = rest.union(finding.lines) - {line}, finding.offers.get(line)
                check_offer(figure, offer, lambda printed: agree(others, printed))
                seen[form_of(offer)] += 1


count = int(os.environ.get("STUDIES", 1000))
for seed in range(count + count // 2):
    study = Study("\n".join([mixed, ledger][seed % 2](random.Random(seed), states_rules=seed < count)))
    plain, result = run(study.source), run(study.source, "--all")
    with shown_on_failure(seed, study, result):
        assert result.returncode == plain.returncode in [0, 1]
        if result.returncode == 0:
            assert result.stdout == plain.stdout
        else:
            check_findings(study, result.stdout, plain.stdout)
            assert run(study.source, "--all").stdout == result.stdout, "the report varies"

print(", ".join(f"{times} {what}" for what, times in seen.items()))
assert len(seen) == 6 and min(seen.values()) >= 10
