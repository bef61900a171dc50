# Notes

## Rules that must always hold
1. No author is accused wrongly. No values at all fit a conflict that's reported, and it's minimal: drop any one of its statements, and the rest agree. With `--all`, no two conflicts share a statement, and without them the rest of the study agrees.
2. A value exactly on a rounding boundary goes the way that the stated rule says.
3. The values that are offered, exactly as they're shown, satisfy every relationship and round back to what was printed.
4. Every well-formed study gets a verdict, and a file that isn't understood gets none.
5. Every correction works, and none is missed: with the other conflicts dropped, a value that's offered for a figure makes the study agree, and no other value for any figure of that conflict does.
6. No rounding rule is assumed in a file that has a `rounding` line anywhere, and a conflict never shows an assumed rule as though it had been stated.
7. A conflict never quotes a relationship that has a written percentage other than 100%, or a plain number with a decimal point, without saying that it was taken as exact.
8. The warning about ties appears exactly when a consistent file with no `rounding` line would conflict under `rounding half-up`.

## Other rules
**Reading a file**
- A file with no printed figure and no relationship is refused, and isn't called consistent.
- A line ends with LF or CR LF. Any other line break within it, such as a lone CR or U+2028, is refused, even in a comment.
- Only the first mistake that's found in a file is reported.
- A relationship may be above the names that it uses.
- A percentage has to have its `%`, even in a `step`, and no other number may.
- A figure has to be a multiple of its step. A step after `?` is ignored.
- -0.0 is read as 0.0, so it doesn't say that the value was negative.
- A subgroup may be empty, but an average whose subgroups are all empty is refused.

**Verdicts**
- Limits apply to the unrounded value. So a `percent` that's printed as 0% isn't below zero, and under `rounding ceiling`, one with `step 30%` may be offered the correction 120%.
- A `percent` or a `total` that no value within its limits rounds to is a conflict by itself, and not a mistake in the file.
- With no `rounding` line, each figure's tie may have gone its own way, whichever way the others went.
- The same file always gives the same report. But where several sets of values fit, or there are several minimal conflicts, another version of the program may report another.

**Reports**
- "Taken as given" lists the sizes and limits that a conflict may rely on. Unlike its statements, they needn't all be needed.
- The step in "assumed to be rounded to the nearest 0.5%" has no trailing zeros after a decimal point.
- The note on exact numbers goes by a percentage's value, so 100.00% gets none, while 0% and -100% do. A plain 100.0 gets one.
- A correction is written with the figure's decimal places, or its step's if that was written with more. Zero has no minus sign.

**Time**
- With `--all`, a survey of 7,000 lines, with 40 questions that share only their sizes and a misprint in each, takes under 10 seconds.
- These take under 10 seconds, with or without a `rounding` line: a 2x4x5x6 or 2x18x20 table of totals with its subtotals, even with a misprinted cell, and a survey question with 30 answers and 12 breakdowns.
- These take under 30: a 10x10x10 table, `--all` on a 2x4x5x6 table with a misprinted cell, and a plain run on a wrong national rate over 3,143 counties that each have a count and a rate.
