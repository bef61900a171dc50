"""The model's second solver, by Fourier-Motzkin elimination. It checks the simplex method in
reference.py on small studies, so the two mustn't be merged."""
from fractions import Fraction

from reference import LIMITS, Figure, range_of


# A constraint is (form, is_strict), and says that the form is above zero, or else at least zero.
def bound(name, sign, at, is_strict):
    return {name: Fraction(sign), None: -sign * Fraction(at)}, is_strict


def constraints_of(statement):
    if not isinstance(statement, Figure):
        return [(statement, False), ({name: -w for name, w in statement.items()}, False)]
    return [bound(statement.name, sign, *end) for sign, end in zip([1, -1], range_of(statement))]


def agree_by_elimination(kinds, statements):
    system = [c for statement in statements for c in constraints_of(statement)]
    for name, kind in kinds.items():
        ends = zip([1, -1], LIMITS[kind])
        system += [bound(name, sign, at, False) for sign, at in ends if at is not None]

    for name in kinds:
        lows = [c for c in system if c[0].get(name, 0) > 0]
        highs = [c for c in system if c[0].get(name, 0) < 0]
        system = [c for c in system if c[0].get(name, 0) == 0]
        for a, a_is_strict in lows:
            for b, b_is_strict in highs:
                form = {n: a.get(n, 0) / a[name] - b.get(n, 0) / b[name] for n in {*a, *b}}
                system.append((form, a_is_strict or b_is_strict))
        system = tightest(system)

    return all(form[None] > 0 or (form[None] == 0 and not strict) for form, strict in system)


def tightest(system):
    """Keeps one of each set of parallel constraints, or elimination would take too long."""
    best = {}
    for form, is_strict in system:
        weights = sorted((n, w) for n, w in form.items() if n is not None and w != 0)
        scale = abs(weights[0][1]) if weights else 1
        key = tuple((n, w / scale) for n, w in weights)
        slack = (form.get(None, 0) / scale, not is_strict)
        best[key] = min(best.get(key, slack), slack)
    return [({**dict(key), None: at}, not is_closed) for key, (at, is_closed) in best.items()]
