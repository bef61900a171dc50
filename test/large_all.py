#!/usr/bin/env python3
"""Runs --all on surveys of 7,000 lines whose questions share only their sizes, with a misprint in
each question. It times them, and checks the reports by reference.py."""
import os
import random
from fractions import Fraction

from harness import run, timed
from reference import Figure, Study, agree, check_offer, read_findings
from tables import percent

rng = random.Random(1)
PEOPLE = 50000


def breakdown(count):
    cuts = [0, *sorted(rng.sample(range(100, PEOPLE, 100), count - 1)), PEOPLE]
    return [end - start for start, end in zip(cuts, cuts[1:])]


def misprinted_question(q, answer_count, breakdowns, places, slip):
    """Has overall rates, and rates for each group. One rate is misprinted by `slip`. Unlike
    tables.question, it draws rates and not people, so that many questions can share their sizes."""
    answers, weights = range(answer_count), [rng.randint(20, 40) for _ in range(answer_count)]
    overall = [Fraction(100 * weight, sum(weights) + 30 * (answer_count == 1)) for weight in weights]
    rows, averages = {f"q{q}_all": overall}, []
    for b, sizes in enumerate(breakdowns):
        # Each group leans one way, and the leanings cancel out.
        leans = [Fraction(rng.randint(-300, 300), 100) for _ in sizes]
        middle = sum(lean * size for lean, size in zip(leans, sizes)) / PEOPLE
        tilts = [1] if answer_count == 1 else [Fraction(2 * a + 1, answer_count) - 1 for a in answers]
        for g, lean in enumerate(leans):
            rows[f"q{q}_{b}_{g}"] = [x + (lean - middle) * tilt for x, tilt in zip(overall, tilts)]
        for a in answers:
            listed = ", ".join(f"q{q}_{b}_{g}_{a} by n{b}_{g}" for g in range(len(sizes)))
            averages.append(f"q{q}_all_{a} = average({listed})")

    misprinted = f"q{q}_all" if q % 2 or answer_count == 1 else rng.choice(list(rows))
    rows[misprinted][rng.choice(answers)] += slip
    lines = []
    for row, rates in rows.items():
        names = [f"{row}_{a}" for a in answers]
        lines += [percent(name, rate, places) for name, rate in zip(names, rates)]
        if answer_count > 1:
            lines.append(" + ".join(names) + " = 100%")
    return lines + averages


def check(name, question_count, answer_count, group_counts, places, slip, states_rule=True):
    breakdowns = [breakdown(count) for count in group_counts]
    lines = ["rounding half-up"] if states_rule else []
    for b, sizes in enumerate(breakdowns):
        lines += [f"size n{b}_{g} = {size}" for g, size in enumerate(sizes)]
    questions = []
    for q in range(question_count):
        start = len(lines) + 1
        lines += misprinted_question(q, answer_count, breakdowns, places, slip)
        questions.append(set(range(start, len(lines) + 1)))

    study = Study("\n".join(lines))
    result = timed(name, study, "--all", limit=10)
    assert result.returncode == 1, result.stderr
    assert len(lines) >= 7000

    findings = read_findings(study, result.stdout, run(study.source).stdout)
    accused = {line for it in findings for line in it.lines}
    assert all(lines & accused for lines in questions), "a misprint was missed"

    def agrees(lines, printed=()):
        statements = [*(study.statements[line] for line in lines), *printed]
        names = {name for it in statements for name in ([it.name] if isinstance(it, Figure) else it)}
        return agree({name: study.kinds[name] for name in names if name}, statements)

    # The model's solver is slow, so it takes a few questions, and a few figures of each conflict.
    for lines in [questions[0], questions[1], questions[-1]]:
        assert agrees(lines - accused), "the rest don't agree"
        for finding in (it for it in findings if it.lines[0] in lines):
            assert not agrees(finding.lines), "it isn't a conflict"
            figures = [line for line in finding.lines if isinstance(study.statements[line], Figure)]
            for line in {figures[0], figures[-1], *list(finding.offers)[:2]}:
                others = (lines - accused).union(finding.lines) - {line}
                offer = finding.offers.get(line)
                check_offer(study.statements[line], offer, lambda printed: agrees(others, printed))


check("six answers by sex, age and region", 40, 6, [2, 6, 14], places=1, slip=3)
check("2,400 short questions", 2400, 2, [], places=1, slip=3)
check("six answers, with no rounding line", 40, 6, [2, 6, 14], places=1, slip=3, states_rule=False)

# Here every statement is in a conflict. These take about half of the time that's allowed, so they
# need the machine to themselves, and only slow/large.sh runs them.
if "LONG_CONFLICTS" in os.environ:
    check("one answer by 172 towns", 40, 1, [172], places=1, slip=Fraction(1, 2))
    check("174 answers and no groups", 40, 174, [], places=3, slip=Fraction(1, 4))
