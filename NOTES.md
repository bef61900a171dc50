# Notes

## Open questions about the spec
None. The owner has settled these:
- With no `rounding` line, an exact tie may have gone either way, for each figure by itself, in verdicts and corrections alike.
- Sizes and limits are taken as given, so a conflict can't drop one. They hold even when a figure's printed value is dropped.
- A printed 0% isn't below zero, for a share or a rate.
- "Up" is away from zero.
- A plain run reports one conflict. It's minimal, but it needn't be the smallest.
- Where several sets of values fit, or there are several minimal conflicts, another version of the program may report another.
- There's no limit on size, and the program never gives up on a study because of time. A long chain of equal figures may be slow.
- Sizes are never corrected, two corrections needn't fit together, and round thousands need a `step`.
- Limits apply to the unrounded value behind a correction. So under `rounding ceiling`, a `percent` with `step 30%` may be offered 120%.

## Rules that must always hold
1. No author is accused wrongly: if statements are reported as a conflict, no values at all fit them.
2. A value exactly on a rounding boundary goes the way that the stated rule says.
3. The values that are offered, exactly as they're shown, satisfy every relationship and round back to what was printed.
4. A conflict is minimal: drop any one of its statements, and the rest agree.
5. Every well-formed study gets a verdict, and a file that isn't understood gets none.
6. Every correction works, and none is missed: with the other conflicts dropped, a value that's offered for a figure makes the study agree, and no other value for any figure of that conflict does.
7. Every conflict that `--all` lists is real and minimal, no two share a statement, and without them the rest agree.
8. Nothing is assumed about a file that has a `rounding` line anywhere: it gets the verdict that it got when that line was required.
9. A conflict never shows an assumed rule as though it had been stated.
10. A conflict never quotes a relationship that has a written percentage other than 100%, or a plain number with a decimal point, without saying that it was taken as exact.
11. The warning about ties appears exactly when a consistent file with no `rounding` line would conflict under `rounding half-up`.

## Other rules
- A file with no printed figure and no relationship is refused, and isn't called consistent.
- A line ends with LF or CR LF. Any other line break within it, such as a lone CR or U+2028, is refused, even in a comment.
- Only the first mistake that's found in a file is reported.
- A relationship may be above the names that it uses, but if the file has any `rounding` line, a printed figure has to be below one.
- With no `rounding` line, each printed figure is taken as rounded to the nearest step. If `rounding half-up` would make the study consistent, the values that are offered round back by that rule.
- In a conflict, such a figure has "(assumed to be rounded to the nearest 0.5%)" in place of its rule and range. The step has no trailing zeros after a decimal point.
- The note on exact numbers goes by a percentage's value, so 100.00% gets none, while 0% and -100% do. A plain 100.0 gets one.
- A `percent` or a `total` that no value within its limits rounds to is a conflict by itself, and not a mistake in the file.
- A percentage has to have its `%`, even in a `step`, and no other number may.
- A figure has to be a multiple of its step. A step after `?` is ignored.
- -0.0 is read as 0.0, so it doesn't say that the value was negative.
- A subgroup may be empty, but an average whose subgroups are all empty is refused.
- "Taken as given" lists the sizes and limits that a conflict may rely on. Unlike its statements, they needn't all be needed.
- `--all` changes only the report of a conflict. The same file always gives the same report.
- A correction is written with the figure's decimal places, or its step's if that was written with more. Zero has no minus sign.
- With `--all`, a survey of 7,000 lines, with 40 questions that share only their sizes and a misprint in each, takes under 10 seconds.
- These take under 10 seconds, with or without a `rounding` line: a 2x4x5x6 or 2x18x20 table of totals with its subtotals, even with a misprinted cell, and a survey question with 30 answers and 12 breakdowns.
- These take under 30: a 10x10x10 table, `--all` on a 2x4x5x6 table with a misprinted cell, and a plain run on a wrong national rate over 3,143 counties that each have a count and a rate.
