# Notes

## Open questions about the spec
- **Is a subgroup size a statement that a conflict can drop?** Decided: no. An average with an unknown weight isn't linear. Sizes are taken as given, and a conflict names the ones that its relationships use, so that the reviewer can check them too.
- **May a printed 0% stand for a value below zero?** Decided: no, for a share or a rate. That a percentage is from 0 to 100, and a total isn't negative, is taken as given even when the figure's printed value is dropped. There are other kinds of figure for values without those limits.
- **Which way is "up" for a negative figure?** Decided: away from zero, as in a spreadsheet.
- **What if a study has several conflicts?** Decided: one is reported. It's minimal, but it needn't be the smallest.
- **How large a study has to be quick?** The spec gives no size. Decided: any study is accepted, and the program works until it has a verdict, however long that takes. README.md names the slow shapes. The alternative is to give up after a time, with an exit code of its own.

## Rules that must always hold
1. No author is accused wrongly: if statements are reported as a conflict, no values at all fit them.
2. A value exactly on a rounding boundary goes the way that the stated rule says.
3. The values that are offered, exactly as they're shown, satisfy every relationship and round back to what was printed.
4. A conflict is minimal: drop any one of its statements, and the rest agree.
5. Every well-formed study gets a verdict, and a file that isn't understood gets none.

## Other rules
- A file with no printed figure and no relationship is refused, and isn't called consistent.
- A line ends with LF or CR LF. Any other line break within it, such as a lone CR or U+2028, is refused, even in a comment.
- Only the first mistake that's found in a file is reported.
- A relationship may be above the names that it uses, but a printed figure has to be below a `rounding` line.
- A `percent` or a `total` whose printed value is outside its limits is a conflict by itself, and not a mistake in the file.
- A percentage has to have its `%`, even in a `step`, and no other number may.
- A figure has to be a multiple of its step. A step after `?` is ignored.
- -0.0 is read as 0.0, so it doesn't say that the value was negative.
- A subgroup may be empty, but an average whose subgroups are all empty is refused.
- "Taken as given" lists the sizes and limits that a conflict may rely on. Unlike its statements, they needn't all be needed.
