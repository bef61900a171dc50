# Reviews

## 2027-01-06, at afd3140
One bug, of speed. No wrong verdict, wrong value or panic was found.

**Tried**
- About 70 small files by hand: odd numbers, signs and spaces, misspelled `rounding` lines, keywords as names, ties, limits, empty subgroups, CR LF, a byte-order mark and UTF-16. Also a 25,000-digit figure and a sum of 100,000 terms.
- The example doubled, cut short at each byte, and read through a link and a pipe. Its report piped back in, and a full or closed output.
- 7,000 random studies against the project's Python model, with seeds that the gate doesn't use. 3,000 of them were run with `--all`.
- About 70 large studies made from true counts or amounts, with and without misprints: surveys, two-way tables with margins, budgets with blank cells, and running balances. Each survey of 40 questions took under 2 seconds with `--all`.

### Bug 1: one honest survey question can take two minutes
**Input.** One question with 30 answers, such as a party or an occupation, and 12 breakdowns of 5,003 people. Every figure is correctly rounded. Save this as gen.py, and run `python3 gen.py 3 > study.txt` (2,728 lines), then `tmp/main study.txt`.

```python
import random, sys
rng, N, A = random.Random(int(sys.argv[1])), 5003, range(30)
B = [2, 6, 12, 5, 4, 3, 8, 7, 9, 4, 3, 10]
def draw(k, low): return rng.choices(range(k), [rng.randint(low, 9) for _ in range(k)], k=N)
def row(name, people):
    for a in A:
        tenths = (2000 * people.count(a) + len(people)) // (2 * len(people))
        print(f"percent {name}_{a} = {tenths // 10}.{tenths % 10}%")
    print(" + ".join(f"{name}_{a}" for a in A), "= 100%")
groups, answers = [draw(k, 2) for k in B], draw(len(A), 3)
print("rounding half-up")
row("all", answers)
for b, k in enumerate(B):
    for g in range(k):
        print(f"size n{b}_{g} = {groups[b].count(g)}")
        row(f"r{b}_{g}", [a for a, it in zip(answers, groups[b]) if it == g])
    for a in A:
        print(f"all_{a} = average({', '.join(f'r{b}_{g}_{a} by n{b}_{g}' for g in range(k))})")
```

**Right answer.** "Consistent", in seconds. A short Python script, which searched in floating point and then made its values exact, found values for this file in 2 seconds, and test/reference.py accepts them.

**What it did.** It printed nothing for 114 seconds, and then gave a correct report. Seeds 1 to 9 took 39, 5, 114, 1, 7, 1, 2, 9 and 9 seconds, and the script took under 3 on each. So a user can't tell from a study's size how long to wait. Another sample of the same size took 176 seconds. With 20 answers (1,867 lines) and one misprinted row, `--all` took from 5 to 47.

The owner has settled that there's no limit on time, so this breaks no rule in NOTES.md. But it's minutes on an ordinary table, and README.md keeps its warning of "much slower" for two other shapes.

### For the owner to decide
README.md or NOTES.md names each of these, so they aren't counted as bugs.
1. **A printed percentage that's typed into a relationship is exact, and can accuse an honest paper.** `size n = 120` with `55 = 45.8% of n` gives "this statement can't be true", though 55 of 120 rounds to 45.8%. The report doesn't say that 45.8% was taken as exact. One of the owner's own cases expects this answer. Should the report warn of it?
2. **With no `rounding` line, one value can round two ways.** `percent a = 12%`, `percent b = 13%` and `a = b` pass, with 12.5% for both, which no single rule allows. 30% + 69% = 100% passes too. Neither report says that it relied on a tie. This is the open question in NOTES.md.
3. **Two corrections can contradict each other, and the report doesn't say so.** Take the percents a = 30%, b = 60%, a2 = 30% and c = 50%, with `a + b = 100%`, `a2 + c = 100%` and `a = a2`. `--all` offers 39% to 41% for a, and 49% to 51% for a2. A reviewer who passes both on is asking for figures that still conflict.
4. **The sign of -0.0 is ignored.** `change g = -0.0%` with `g = 0.04%` passes, and the "printed" column shows 0.0%. So a sign error in a paper is missed.
5. **A chain of equal figures is slower with no `rounding` line.** For 1,000 figures with the last one off, it took 29 seconds, against 14 with `rounding half-up`. README.md says ten.

### What README.md calls proved
Each sentence was read against its claims, and the rules hold as stated, apart from one that said too much. "The report is the one for its verdict" only proves that the verdict is handed to the code that words it. No claim ties the first line, "Consistent" or "Conflict", to the verdict, or says that a report is printed at all. README.md now lists those as tested, with the rule's name in a figure's note. It also says at the top that the verdict's proofs rest on a check in every run.
