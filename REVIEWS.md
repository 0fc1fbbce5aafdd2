# Reviews

## 2027-01-07, of commit 0c9c917
**No bug found.**

### What was tried
- 1,500 drawn runs with `--check`, `--round` and `--without` together, against a new model that tries every subset of pillows. They had many ties, twin pillows, gaps, and visits on September 30 and October 1. Every figure and exit code agreed.
- Odd steps, numbers, dates and names, up to the largest reading. Byte order marks, line endings and quotes, in both files.
- A file given twice, cut short, reached through a link, or replaced during a check. The day's readings inside the archive, and a report piped back in.
- Odd names for the archive's folder, stray Python files in and beside it, and a full or closed output.
- A module that tries to write, and to read other files, with the command line spelled in several ways. It could do neither.
- Up to 130 pillows, and up to 13,500 visits.

### For the owner to decide
None of these is counted as a bug, but each could hurt a user. Unless another is given, the archive is this one, which fits A at 7500 and B at 2500:

    date,course,A,B
    2025-02-01,125,100,200
    2026-03-01,230,200,320

1. **`--round` can print a figure that isn't a multiple of the step, with no warning.** This is the open question in NOTES.md. With A at 183.4 and B missing, `--round 1` prints 183.40, where the ticket's rule gives 183.00. That happens whenever only one pillow has a share, so a script that publishes the line would get an unrounded figure, and `--check` measures such figures too. Should the ticket's rule win over SPEC.md's bound, or should the report say that rounding stopped?
2. **Ditto marks in a column of notes swallow a row.** To CSV, the two quotes below enclose one cell of two lines. With `--without notes`, A at 100 and B at 200, the program prints 125.00 and "Fitted on 2 of 2 visits", with exit code 0. With `x` for each quote, it prints 146.65 and "3 of 3". In a day's readings, the same marks make the second pillow `missing`. The files are valid CSV, but nothing points to the lost visit. Should a cell with a line break be refused, or get a warning?

       date,course,A,B,notes
       2025-02-01,125,100,200,windy
       2025-03-01,230,200,320,"
       2025-04-01,300,200,320,"

3. **A file that's cut short in its last cell is accepted.** With A at 100, a last row of `B,9999,bad` gives 100.00. Cut to `B,9999,` it gives 2574.75, with exit code 0. The archive's last `320`, cut to `32`, moves all the weight to A. The only sign is that the last line has no line break, which CSV allows.
4. **Most misspellings change the estimate, with exit code 0,** as README.md warns. With A at 100 and B at 200, `Bb` for `B` gives 100.00 in place of 125.00. The hardest to see is a no-break space inside `Gin Flat`, which lists two names that look the same, one `missing` and one `not in the archive`. A script that reads only the estimate sees nothing.
5. **Very many pillows with very few visits can take minutes.** 130 noisy pillows and 8 winters of one visit took 23 seconds, and about 150 with `--check`. The same pillows with 120 visits took under a second, and no archive with 80 pillows or fewer and a few visits took over 3 seconds. It isn't counted, since no course has 130 pillows nearby, but someone could load a whole network.
6. **The archive takes more forms of date than its message says.** `2024-W05` is read as 2024-01-29, and `20240201xx` as 2024-02-01. No case was found in which a likely date lands in the wrong winter.

The other gaps that README.md and NOTES.md name behave as described, and the owner has settled them: a retired pillow can leave no estimate until it's excluded, and a pillow of weight zero never stands in.
