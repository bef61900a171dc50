"""Reads a study and the program's report on it, and checks every line of that report. It shares
nothing with the program: it uses Python's fractions and its decimal rounding, and a solver of
its own."""
import re
from collections import Counter, namedtuple
from decimal import Decimal, getcontext
from fractions import Fraction
from functools import cache

getcontext().prec = 200
NEAREST_RULES = ["half-up", "half-down", "half-even"]
RULES = [*NEAREST_RULES, "up", "down", "ceiling", "floor"]
LIMITS = {"percent": (0, 100), "change": (None, None), "total": (0, None), "number": (None, None)}
SUFFIXES = {"percent": "%", "change": "%", "total": "", "number": ""}
DECIMAL = r"-?\d+(?:\.\d+)?"
EXACT_NOTE = "  (numbers written here are taken as exact, not as rounded)"
TIE_WARNING = (
    "\nThis needs an exact tie to have been rounded toward zero."
    " With rounding half-up, these statements conflict.\n"
)
Figure = namedtuple("Figure", "name value step rule")
End = namedtuple("End", "at is_open")


def rounded(x, step, rule):
    # Dividing in decimals could land on a boundary, so this moves to a quarter on the same side.
    quarters, rest = divmod(4 * Fraction(x) / Fraction(step), 1)
    mode = "ROUND_" + rule.upper().replace("-", "_")
    return (Decimal(quarters | 1 if rest else quarters) / 4).quantize(1, mode) * step


def rounds_back(x, figure):
    """A figure has no rule if its file has none. Then any way of rounding to the nearest will do."""
    rules = [figure.rule] if figure.rule else NEAREST_RULES
    return any(rounded(x, figure.step, rule) == figure.value for rule in rules)


@cache
def range_of(figure):
    """Finds the ends by trying every quarter of a step. An end between two boundaries is open."""
    _, value, step, _ = figure
    quarters = [q for q in range(-4, 5) if rounds_back(value + q * step / 4, figure)]
    return [
        End(Fraction(value + (q - sign * (q % 2)) * step / 4), q % 2 == 1)
        for sign, q in [(1, min(quarters)), (-1, max(quarters))]
    ]


def limits_of(kind):
    return [None if at is None else End(Fraction(at), False) for at in LIMITS[kind]]


class Study:
    """A statement is a Figure, or a form that has to be zero. A form maps the figures' names to
    weights, and None to a constant. The source has to have spaces around its operators."""

    def __init__(self, source):
        self.source = source
        texts = [line.partition("#")[0].strip() for line in source.split("\n")]
        self.texts = {line: text for line, text in enumerate(texts, 1) if text}
        self.kinds, self.sizes, self.declared_on, self.statements = {}, {}, {}, {}
        relationships, rule = [], None
        for line, text in self.texts.items():
            match text.replace("%", "").split():
                case ["rounding", rule]:
                    pass
                case ["size", name, "=", size]:
                    self.sizes[name], self.declared_on[name] = int(size), line
                case [kind, name, "=", value, *step] if kind in LIMITS:
                    self.kinds[name], self.declared_on[name] = kind, line
                    if value != "?":
                        step = Decimal(step[1] if step else f"1e-{len(value.partition('.')[2])}")
                        self.statements[line] = Figure(name, Decimal(value), step, rule)
                case _:
                    relationships.append(line)
        for line in relationships:
            self.statements[line] = self.form_of(self.texts[line].replace("%", ""))

    def form_of(self, text):
        if found := re.fullmatch(r"(\S+) = average\((.*)\)", text):
            groups = [group.split(" by ") for group in found[2].split(", ")]
            everyone = sum(self.exact(size) for _, size in groups)
            terms = [(found[1], -1)] + [(rate, self.exact(n) / everyone) for rate, n in groups]
        elif found := re.fullmatch(r"(\S+) = (\S+) of (\S+)", text):
            terms = [(found[1], -1), (found[2], self.exact(found[3]) / 100)]
        else:
            terms = []
            for side, words in zip([1, -1], text.split(" = ")):
                for sign, word in re.findall(r"([-+]) (\S+)", "+ " + words):
                    terms.append((word, side if sign == "+" else -side))

        form = Counter()
        for word, weight in terms:
            if word in self.kinds:
                form[word] += Fraction(weight)
            else:
                form[None] += weight * self.exact(word)
        return dict(form)

    def exact(self, word):
        return Fraction(self.sizes.get(word, word))

    def is_within_limits(self, values):
        for name, value in values.items():
            low, high = LIMITS[self.kinds[name]]
            if (low is not None and value < low) or (high is not None and value > high):
                return False
        return True

    def is_fit_by(self, values):
        return self.is_within_limits(values) and all(
            rounds_back(values[it.name], it)
            if isinstance(it, Figure)
            else sum(weight * (values[name] if name else 1) for name, weight in it.items()) == 0
            for it in self.statements.values()
        )

    def agrees_as_printed(self):
        """Says whether the study could be true if none of its figures had been rounded."""
        statements = self.statements.values()
        printed = {it.name: Fraction(it.value) for it in statements if isinstance(it, Figure)}
        forms = [
            {
                **{name: weight for name, weight in it.items() if name not in printed},
                None: it.get(None, 0) + sum(it[name] * printed[name] for name in it.keys() & printed),
            }
            for it in statements
            if not isinstance(it, Figure)
        ]
        unknown = {name: kind for name, kind in self.kinds.items() if name not in printed}
        return self.is_within_limits(printed) and agree(unknown, forms)


def agree(kinds, statements):
    """Says whether the statements can all be true, by a textbook simplex method with Bland's rule.
    A value is a pair (a, b), which stands for a plus b times an amount that's as small as need be."""
    low, high, rows = {}, {}, {}

    def narrow(name, ends):
        for side, sign, tighter, end in zip([low, high], [1, -1], [max, min], ends):
            if end:
                at = (end.at, sign * end.is_open)
                side[name] = tighter(side.get(name, at), at)

    def shifted(value, weight, by):
        return value[0] + weight * by[0], value[1] + weight * by[1]

    for name, kind in kinds.items():
        narrow(name, limits_of(kind))
    for at, it in enumerate(statements):
        if isinstance(it, Figure):
            narrow(it.name, range_of(it))
        else:
            rows[f"#{at}"] = {name: weight for name, weight in it.items() if name and weight}
            narrow(f"#{at}", [End(-it.get(None, 0), False)] * 2)
    if any(low[name] > high[name] for name in low.keys() & high.keys()):
        return False

    bounded = low.keys() | high.keys()
    values = {name: low.get(name) or high.get(name) or (0, 0) for name in kinds}
    for basic, row in rows.items():
        values[basic] = tuple(sum(w * values[name][part] for name, w in row.items()) for part in [0, 1])

    while True:
        for basic in sorted(rows):
            target = max(low.get(basic, values[basic]), min(high.get(basic, values[basic]), values[basic]))
            if target != values[basic]:
                break
        else:
            return True

        row, is_rising = rows.pop(basic), target > values[basic]
        movable = [n for n in row if values[n] != (high if (row[n] > 0) == is_rising else low).get(n)]
        if not movable:
            return False

        entering = min(movable, key=lambda name: (name in bounded, name))

        scale, gap = row.pop(entering), shifted(target, -1, values[basic])
        solved = {basic: 1 / scale, **{name: -weight / scale for name, weight in row.items()}}
        values[basic], values[entering] = target, shifted(values[entering], 1 / scale, gap)
        for other, weights in rows.items():
            if factor := weights.pop(entering, 0):
                values[other] = shifted(values[other], factor / scale, gap)
                for name, weight in solved.items():
                    if total := weights.pop(name, 0) + factor * weight:
                        weights[name] = total

        # A variable with no bounds is never out of them, so its row isn't needed.
        if entering in bounded:
            rows[entering] = solved


def check_values(study, report):
    """Checks a report that says that the study is consistent."""
    heading, blank, columns, *rows = report.removesuffix(TIE_WARNING).splitlines()
    assert (heading, blank) == ("Consistent: these statements can all be true.", "")
    assert columns.split() == ["figure", "printed", "could", "be"]

    figures = {it.name: it for it in study.statements.values() if isinstance(it, Figure)}
    printed = {name: figure.value for name, figure in figures.items()}
    values = {}
    for (name, kind), row in zip(study.kinds.items(), rows, strict=True):
        unit = SUFFIXES[kind]
        shown_name, shown_printed, shown = row.split(maxsplit=2)
        assert shown_name == name, row
        assert shown_printed == (f"{printed[name] + 0:f}{unit}" if name in printed else "?"), row
        if found := re.fullmatch(rf"(-?\d+/\d+){unit} \(about ({DECIMAL}){unit}\)", shown):
            last_place = Decimal(f"1e-{len(found[2].partition('.')[2])}")
            assert rounded(found[1], last_place, "half-even") == Decimal(found[2]), row
        else:
            found = re.fullmatch(rf"({DECIMAL}){unit}", shown)
        values[name] = Fraction(found[1])

        # A reader may check any number that's offered for a figure, exact or not.
        for number in map(Fraction, found.groups()):
            assert study.is_within_limits({name: number}), row
            if figure := figures.get(name):
                assert rounds_back(number, figure), f"{row} doesn't round back"

    assert study.is_fit_by(values), "the values don't fit"
    if any(values[name] != value for name, value in printed.items()):
        assert not study.agrees_as_printed(), "the printed values fit, and weren't offered"

    # With no rounding line, the values round half-up, or else none would and there's a warning.
    is_warned = report.endswith(TIE_WARNING)
    if any(figure.rule is None for figure in figures.values()):
        half_up = Study("rounding half-up\n" + study.source)
        if is_warned:
            assert not agree(half_up.kinds, half_up.statements.values()), "no tie is needed"
        else:
            assert half_up.is_fit_by(values), "a tie went toward zero, with no warning"
    else:
        assert not is_warned, "there's a warning, but no rule is assumed"


def read_range(text, name, unit):
    found = re.fullmatch(rf"(?:({DECIMAL}){unit} (<=?) )?{name}(?: (<=?) ({DECIMAL}){unit})?", text)
    ends = [(found[1], found[2]), (found[4], found[3])]
    return [at and End(Fraction(at), comparison == "<") for at, comparison in ends]


def has_a_rounded_look(relationship):
    """Says whether it has a written percentage other than 100%, or a plain number with a point."""
    numbers = re.findall(r"(?<![\w.])(-?[\d.]+)(%?)", relationship)
    return any(Fraction(number) != 100 if unit else "." in number for number, unit in numbers)


def read_conflict(study, report):
    """Checks all that a report of a conflict quotes from the study. Returns the conflict's lines,
    and a kind for each of its figures that has only the limits that the report names."""
    heading, quoted, *rest = report.removesuffix("\n").split("\n\n")
    lines, involved = [], set()
    for row in quoted.split("\n"):
        line = int(re.match(r"line (\d+): ", row)[1])
        statement, start = study.statements[line], f"line {line}: {study.texts[line]}"
        if isinstance(statement, Figure):
            name, unit = statement.name, SUFFIXES[study.kinds[statement.name]]
            if statement.rule:
                shown = re.fullmatch(rf"{re.escape(start)}  \(rounding {statement.rule}, so (.*)\)", row)
                assert read_range(shown[1], name, unit) == range_of(statement), row
            else:
                step = f"{statement.step.normalize():f}{unit}"
                assert row == f"{start}  (assumed to be rounded to the nearest {step})", row
            involved.add(name)
        else:
            assert row == start + EXACT_NOTE * has_a_rounded_look(study.texts[line]), row
            involved |= set(re.findall(r"\w+", study.texts[line])) & study.declared_on.keys()
        lines.append(line)

    assert lines == sorted(set(lines))
    assert heading == (
        "Conflict: this statement can't be true."
        if len(lines) == 1
        else f"Conflict: these {len(lines)} statements can't all be true. Drop any one, and the others can."
    )

    givens = []
    if rest:
        [section] = rest
        title, *givens = section.split("\n")
        assert title == "Taken as given:" and givens

    # Every size that the conflict uses has to be there, and nothing that it doesn't use may be.
    kinds = {}
    for name in sorted(involved, key=study.declared_on.get):
        line, kind = study.declared_on[name], study.kinds.get(name)
        start = f"line {line}: {name} is a {kind}, so "
        if name in study.sizes:
            assert givens and givens.pop(0) == f"line {line}: {study.texts[line]}", f"size {name}"
        elif givens and givens[0].startswith(start):
            shown = givens.pop(0).removeprefix(start)
            assert read_range(shown, name, SUFFIXES[kind]) == limits_of(kind) != [None, None], shown
            kinds[name] = kind
        else:
            kinds[name] = "number"
    assert not givens, givens
    return lines, kinds


def read_corrections(study, conflict, section):
    """Returns the lowest and highest value that's offered for each figure, by its line. An end is
    None if there isn't one."""
    if section == "No single figure explains it.":
        return {}
    title, *rows = section.split("\n")
    assert title == "Any one of these would explain it:" and rows

    offers = {}
    for row in rows:
        line = int(re.match(r"line (\d+): ", row)[1])
        assert line in conflict and line > max(offers, default=0), row
        name, value, step, _ = study.statements[line]
        places = -min(value.as_tuple().exponent, step.as_tuple().exponent)
        fraction = rf"\.\d{{{places}}}" if places else ""
        number = rf"(-?(?:0|[1-9]\d*){fraction}){SUFFIXES[study.kinds[name]]}"
        start = f"line {line}: {name} would fit if printed as "
        found = re.fullmatch(rf"{start}{number}(?: to {number}| or (more|less))?", row)
        first, last = Decimal(found[1]), Decimal(found[2] or found[1])
        assert first < last or not found[2], row
        assert all(end % step == 0 and (end != 0 or not end.is_signed()) for end in [first, last]), row
        offers[line] = (None if found[3] == "less" else first, None if found[3] == "more" else last)
    return offers


Finding = namedtuple("Finding", "report lines offers")


def read_findings(study, report, plain_report):
    """Checks the layout of a report from --all, and that its conflicts are separate and in order."""
    *sections, ending = report.split("\n\n")
    findings, start = [], 0
    for at, section in enumerate(sections):
        if section.startswith(("Any one", "No single")):
            conflict = "\n\n".join(sections[start:at]) + "\n"
            lines, _ = read_conflict(study, conflict)
            findings.append(Finding(conflict, lines, read_corrections(study, lines, section)))
            start = at + 1

    assert start == len(sections)
    assert ending == (
        "1 conflict. Without its statements, the rest agree.\n"
        if len(findings) == 1
        else f"{len(findings)} separate conflicts. Without their statements, the rest agree.\n"
    )
    assert plain_report in [it.report for it in findings], "the plain run's conflict is missing"
    assert findings == sorted(findings, key=lambda it: it.lines[0]), "they're out of order"
    accused = [line for it in findings for line in it.lines]
    assert len(accused) == len(set(accused)), "two conflicts share a statement"
    return findings


def check_offer(figure, offer, agrees_with):
    """`agrees_with` says whether the kept statements agree with a list in place of this figure. The
    values that fit have no gaps, so it's enough to try each end and the value just past it."""
    if offer is None:
        assert not agrees_with([]), f"{figure.name} explains the conflict, and wasn't listed"
        return

    def fits(value):
        return agrees_with([figure._replace(value=value)])

    for end, sign in zip(offer, [-1, 1]):
        if end is None:
            assert fits(sign * 10**80 * figure.step), f"{figure.name} has an end"
        else:
            assert fits(end), f"{figure.name} doesn't fit as {end}"
            assert not fits(end + sign * figure.step), f"{figure.name} fits beyond {end}"
