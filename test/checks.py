"""Checks that a verdict is right. The model's solvers are slow, so the larger a study is, the less
of its conflict can be checked. The last three functions are for small, large and the largest."""
import os
import random
import re

from fourier_motzkin import agree_by_elimination
from harness import run, timed
from reference import Figure, Study, agree, check_values, read_conflict

# The exit codes that a run may have.
CONSISTENT, CONFLICT, EITHER = [0], [1], [0, 1]


def agree_by_both(kinds, statements):
    answer = agree(kinds, statements)
    if len(kinds) <= 6:
        assert answer == agree_by_elimination(kinds, statements), "the model's solvers differ"
    return answer


def check_is_minimal_conflict(study, report):
    lines, named_kinds = read_conflict(study, report)
    conflict = [study.statements[line] for line in lines]
    for at in range(len(conflict)):
        assert agree_by_both(study.kinds, conflict[:at] + conflict[at + 1 :]), "it isn't minimal"

    # The conflict has to stand with only those limits that the report names.
    assert not agree_by_both(named_kinds, conflict), "it isn't a conflict"
    return lines


def check_dropping(study, conflict, dropped):
    """Keeps only the rest of a conflict, by editing the study in the way that the README says. The
    program then has to find values that fit."""
    kept, texts = set(conflict) - {dropped}, []
    for line, text in study.texts.items():
        if line in kept or line not in study.statements:
            texts.append(text)
        elif isinstance(study.statements[line], Figure):
            texts.append(re.sub(r"= \S+", "= ?", text))

    rest = Study("\n".join(texts))
    result = run(rest.source)
    assert result.returncode == 0, f"without line {dropped}: {result.stdout}{result.stderr}"
    check_values(rest, result.stdout)


def check_in_time(name, lines, limit, exit_codes):
    """Runs one of the largest studies, which has to take under `limit` seconds."""
    study = Study("\n".join(lines))
    check_report(study, timed(name, study, limit=limit), spot_check_conflict, exit_codes)


def check_report(study, result, check_conflict, exit_codes=EITHER):
    """Values are always checked in full, and a conflict by one of the functions below."""
    assert result.returncode in exit_codes, f"exit code {result.returncode}: {result.stderr}"
    if result.returncode == 0:
        check_values(study, result.stdout)
    else:
        check_conflict(study, result.stdout)


def check_small_conflict(study, report):
    """The model shows that it's a conflict and is minimal, and each statement is dropped in turn."""
    lines = check_is_minimal_conflict(study, report)

    # With only one statement, there'd be none left to check.
    if len(lines) > 1:
        for dropped in lines:
            check_dropping(study, lines, dropped)


def check_large_conflict(study, report):
    """The model only shows that it's a conflict. Of over 100 statements, 36 are dropped in turn,
    unless slow/large.sh asks for them all."""
    lines, named_kinds = read_conflict(study, report)
    assert not agree(named_kinds, [study.statements[line] for line in lines]), "it isn't a conflict"

    tried = lines
    if len(lines) > 100 and "EVERY_LINE" not in os.environ:
        tried = lines[:3] + random.Random(2).sample(lines[3:-3], 30) + lines[-3:]
    for dropped in tried:
        check_dropping(study, lines, dropped)


def spot_check_conflict(study, report):
    """The model only reads the report, and two statements are dropped in turn."""
    lines, _ = read_conflict(study, report)
    for dropped in random.Random(1).sample(lines, 2):
        check_dropping(study, lines, dropped)
