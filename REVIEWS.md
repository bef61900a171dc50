# Reviews

## 2027-01-06, at afd3140
One bug, of speed. No wrong verdict, wrong value or panic was found.

**Tried**
- About 70 small files by hand: odd numbers, signs and spaces, misspelled `rounding` lines, keywords as names, ties, limits, empty subgroups, CR LF, a byte-order mark and UTF-16. Also a 25,000-digit figure and a sum of 100,000 terms.
- The example doubled, cut short at each byte, and read through a link and a pipe. Its report piped back in, and a full or closed output.
- 7,000 random studies against the project's Python model, with seeds that the gate doesn't use. 3,000 of them were run with `--all`.
- About 70 large studies made from true counts or amounts, with and without misprints: surveys, two-way tables with margins, budgets with blank cells, and running balances. Each survey of 40 questions took under 2 seconds with `--all`.

### Bug 1: one honest survey question can take two minutes
**Input.** One question with 30 answers, such as a party or an occupation, and 12 breakdowns of 5,003 people. Every figure is correctly rounded. Save this as gen.py, and run `python3 gen.py 3 > study.txt` (2,728 lines), then `tmp/main study.txt`.

```python
import random, sys
rng, N, A = random.Random(int(sys.argv[1])), 5003, range(30)
B = [2, 6, 12, 5, 4, 3, 8, 7, 9, 4, 3, 10]
def draw(k, low): return rng.choices(range(k), [rng.randint(low, 9) for _ in range(k)], k=N)
def row(name, people):
    for a in A:
        tenths = (2000 * people.count(a) + len(people)) // (2 * len(people))
        print(f"percent {name}_{a} = {tenths // 10}.{tenths % 10}%")
    print(" + ".join(f"{name}_{a}" for a in A), "= 100%")
groups, answers = [draw(k, 2) for k in B], draw(len(A), 3)
print("rounding half-up")
row("all", answers)
for b, k in enumerate(B):
    for g in range(k):
        print(f"size n{b}_{g} = {groups[b].count(g)}")
        row(f"r{b}_{g}", [a for a, it in zip(answers, groups[b]) if it == g])
    for a in A:
        print(f"all_{a} = average({', '.join(f'r{b}_{g}_{a} by n{b}_{g}' for g in range(k))})")
```

**Right answer.** "Consistent", in seconds. A short Python script, which searched in floating point and then made its values exact, found values for this file in 2 seconds, and test/reference.py accepts them.

**What it did.** It printed nothing for 114 seconds, and then gave a correct report. Seeds 1 to 9 took 39, 5, 114, 1, 7, 1, 2, 9 and 9 seconds, and the script took under 3 on each. So a user can't tell from a study's size how long to wait. Another sample of the same size took 176 seconds. With 20 answers (1,867 lines) and one misprinted row, `--all` took from 5 to 47.

The owner has settled that there's no limit on time, so this breaks no rule in NOTES.md. But it's minutes on an ordinary table, and README.md keeps its warning of "much slower" for two other shapes.

### For the owner to decide
README.md or NOTES.md names each of these, so they aren't counted as bugs.
1. **A printed percentage that's typed into a relationship is exact, and can accuse an honest paper.** `size n = 120` with `55 = 45.8% of n` gives "this statement can't be true", though 55 of 120 rounds to 45.8%. The report doesn't say that 45.8% was taken as exact. One of the owner's own cases expects this answer. Should the report warn of it?
2. **With no `rounding` line, one value can round two ways.** `percent a = 12%`, `percent b = 13%` and `a = b` pass, with 12.5% for both, which no single rule allows. 30% + 69% = 100% passes too. Neither report says that it relied on a tie. This is the open question in NOTES.md.
3. **Two corrections can contradict each other, and the report doesn't say so.** Take the percents a = 30%, b = 60%, a2 = 30% and c = 50%, with `a + b = 100%`, `a2 + c = 100%` and `a = a2`. `--all` offers 39% to 41% for a, and 49% to 51% for a2. A reviewer who passes both on is asking for figures that still conflict.
4. **The sign of -0.0 is ignored.** `change g = -0.0%` with `g = 0.04%` passes, and the "printed" column shows 0.0%. So a sign error in a paper is missed.
5. **A chain of equal figures is slower with no `rounding` line.** For 1,000 figures with the last one off, it took 29 seconds, against 14 with `rounding half-up`. README.md says ten.

### What README.md calls proved
Each sentence was read against its claims, and the rules hold as stated, apart from one that said too much. "The report is the one for its verdict" only proves that the verdict is handed to the code that words it. No claim ties the first line, "Consistent" or "Conflict", to the verdict, or says that a report is printed at all. README.md now lists those as tested, with the rule's name in a figure's note. It also says at the top that the verdict's proofs rest on a check in every run.

## 2027-01-06, second review, at 51bedd2
Two bugs, both of speed. No wrong verdict, wrong value or panic was found. The owner has settled that there's no limit on time, so neither breaks a rule in NOTES.md. Unless it says otherwise, a time is from a run that shared four cores with up to three others.

**Tried**, where the first review didn't look
- The ticket's "exactly the answer that it got before", against a build of 9299de1. About 4,000 random files with a `rounding` line, half of them with a word or a line spoiled, were run with and without `--all`. Every report, error message and exit code was the same.
- The 10 seconds that NOTES.md allows for 40 questions, on 17 surveys of 6,100 to 8,400 lines: crossed breakdowns, weighted counts, counts beside rates, and no `rounding` line. The slowest took 3 seconds.
- About 50 studies of other shapes: tables with three or four dimensions, rates by county, cumulative shares, moving averages, suppressed cells, and a table that was truncated under `rounding half-up`. Most were only timed, and checked for their exit code.
- About 30 small files and command lines by hand: a wrapped sum, a comma in a size, a repeated relationship, a wrong size, two files, a folder and a closed input.

### Bug 1: a three- or four-way table of totals takes from 1 to 13 minutes
**Input.** A table of people in thousands, by sex, age, region and education, with its subtotals. It has 240 inner cells, and every figure is correctly rounded. Save this as cube.py, and run `python3 cube.py 2x4x5x6 1 > study.txt` (1,162 lines), then `tmp/main study.txt`.

```python
import itertools, random, sys
dims, rng, true = [int(n) for n in sys.argv[1].split("x")], random.Random(int(sys.argv[2])), {}
for cell in itertools.product(*map(range, dims)):
    people = rng.randint(20000, 400000)
    for key in itertools.product(*[(at, "all") for at in cell]):
        true[key] = true.get(key, 0) + people
def name(key): return "c_" + "_".join(map(str, key))
print("rounding half-up")
for key, people in true.items(): print(f"total {name(key)} = {(people + 500) // 1000}")
for key in true:
    for d in (d for d, at in enumerate(key) if at == "all"):
        print(name(key), "=", " + ".join(name(key[:d] + (at,) + key[d + 1:]) for at in range(dims[d])))
```

**Right answer.** "Consistent", in seconds, since the figures are rounded from true counts. A Python script of 20 lines moved the inner cells in floating point until each total was in its range, and then summed them exactly. It took under 0.2 seconds on each table below, and test/reference.py accepts its values.

**What it did.** It printed nothing for this long, and then gave values that fit:

| Table | Lines | Seconds |
|-|-|-|
| `2x4x5x6`, seed 1, with the machine to itself | 1,162 | 120 |
| `2x4x5x6`, seeds 1 to 3 | 1,162 | 131 to 160 |
| `2x18x20`, seeds 1 to 3 | 1,717 | 59 to 80 |
| `10x10x10`, seed 1 | 1,695 | 807 |

A plain misprint is as slow. In the first table, change `total c_1_2_3_4 = 77` to 127, so that one line says 385 = 308 + 127. Reporting those four statements took 157 seconds, and 416 with `--all`.

Unlike the first review's bug, this has only sums, with no sizes or averages, and every seed that was tried is slow. README.md says that "a table of 16,000 cells takes about a second", and doesn't warn of this shape.

### Bug 2: a wrong national rate takes minutes if the counties have counts
**Input.** Each county has its population, its count of cases and its rate. The national rate is printed as 16.0%, and should be 15.0%. Save this as counties.py, and run `python3 counties.py 3143 > study.txt` (9,432 lines, for as many counties as the US has), then `tmp/main study.txt`.

```python
import random, sys
rng, rows = random.Random(1), []
def rate(cases, n): return "%d.%d%%" % divmod((2000 * cases + n) // (2 * n), 10)
print("rounding half-up")
for i in range(int(sys.argv[1])):
    n = rng.randint(2000, 200000)
    cases = rng.randint(n // 20, n // 4)
    print(f"size n{i} = {n}\npercent r{i} = {rate(cases, n)}\n{cases} = r{i} of n{i}")
    rows.append((cases, n))
cases, n = map(sum, zip(*rows))
print(f"percent all = {rate(cases + n // 100, n)}")  # the misprint
print(f"all = average({', '.join(f'r{i} by n{i}' for i in range(len(rows)))})")
```

**Right answer.** A conflict of about 3,100 statements, in seconds. The counts fix every rate, so one sum shows that the national rate is wrong. README.md gives about eight seconds for a conflict of 4,000 statements. With the `of` lines deleted, the program itself reports a conflict of 3,106 statements in 13 seconds.

**What it did.** It took 154 seconds to report a conflict of 3,103 statements. With 1,000 counties it took 7.

### For the owner to decide
README.md names both of these, so they aren't counted as bugs. The first review's five still stand.
1. **One mistyped size gets corrections for figures that are right.** Take 120 men and 80 women, with the rates 45.0% and 38.8% averaging 42.5%, and 30.0% and 40.0% averaging 34.0%. Type `size men = 210`, and `--all` reports "2 separate conflicts" and offers to correct all six rates. The size is only "taken as given", though it alone explains both. Should the report say that a size may be the slip?
2. **Totals in round thousands are accused unless each has a `step`.** `total a = 12000`, `total b = 7000`, `total c = 6000` and `a = b + c` conflict, though 6,500 + 5,600 = 12,100 rounds to them. The only hint is "assumed to be rounded to the nearest 1". It's the same kind of slip as the first review's exact percentage.
