# Reviews

## 2027-01-07, of commit 0c9c917
**No bug found.**

### What was tried
- 1,500 drawn runs with `--check`, `--round` and `--without` together, against a new model that tries every subset of pillows. They had many ties, twin pillows, gaps, and visits on September 30 and October 1. Every figure and exit code agreed.
- Odd steps, numbers, dates and names, up to the largest reading. Byte order marks, line endings and quotes, in both files.
- A file given twice, cut short, reached through a link, or replaced during a check. The day's readings inside the archive, and a report piped back in.
- Odd names for the archive's folder, stray Python files in and beside it, and a full or closed output.
- A module that tries to write, and to read other files, with the command line spelled in several ways. It could do neither.
- Up to 130 pillows, and up to 13,500 visits.

### For the owner to decide
None of these is counted as a bug, but each could hurt a user. Unless another is given, the archive is this one, which fits A at 7500 and B at 2500:

    date,course,A,B
    2025-02-01,125,100,200
    2026-03-01,230,200,320

1. **`--round` can print a figure that isn't a multiple of the step, with no warning.** This is the open question in NOTES.md. With A at 183.4 and B missing, `--round 1` prints 183.40, where the ticket's rule gives 183.00. That happens whenever only one pillow has a share, so a script that publishes the line would get an unrounded figure, and `--check` measures such figures too. Should the ticket's rule win over SPEC.md's bound, or should the report say that rounding stopped?
2. **Ditto marks in a column of notes swallow a row.** To CSV, the two quotes below enclose one cell of two lines. With `--without notes`, A at 100 and B at 200, the program prints 125.00 and "Fitted on 2 of 2 visits", with exit code 0. With `x` for each quote, it prints 146.65 and "3 of 3". In a day's readings, the same marks make the second pillow `missing`. The files are valid CSV, but nothing points to the lost visit. Should a cell with a line break be refused, or get a warning?

       date,course,A,B,notes
       2025-02-01,125,100,200,windy
       2025-03-01,230,200,320,"
       2025-04-01,300,200,320,"

3. **A file that's cut short in its last cell is accepted.** With A at 100, a last row of `B,9999,bad` gives 100.00. Cut to `B,9999,` it gives 2574.75, with exit code 0. The archive's last `320`, cut to `32`, moves all the weight to A. The only sign is that the last line has no line break, which CSV allows.
4. **Most misspellings change the estimate, with exit code 0,** as README.md warns. With A at 100 and B at 200, `Bb` for `B` gives 100.00 in place of 125.00. The hardest to see is a no-break space inside `Gin Flat`, which lists two names that look the same, one `missing` and one `not in the archive`. A script that reads only the estimate sees nothing.
5. **Very many pillows with very few visits can take minutes.** 130 noisy pillows and 8 winters of one visit took 23 seconds, and about 150 with `--check`. The same pillows with 120 visits took under a second, and no archive with 80 pillows or fewer and a few visits took over 3 seconds. It isn't counted, since no course has 130 pillows nearby, but someone could load a whole network.
6. **The archive takes more forms of date than its message says.** `2024-W05` is read as 2024-01-29, and `20240201xx` as 2024-02-01. No case was found in which a likely date lands in the wrong winter.

The other gaps that README.md and NOTES.md name behave as described, and the owner has settled them: a retired pillow can leave no estimate until it's excluded, and a pillow of weight zero never stands in.

## 2027-01-07, a second review, of commit 0965a55
**One small bug found.** It stops the run, and no case of it gave a wrong figure.

### Bug: a valid note in an excluded column stops the run
The note here is `"wet" snow`, typed with a space in front, and quoted as CSV requires:

    date,course,A,B,notes
    2025-02-01,125,100,200," ""wet"" snow"
    2026-03-01,230,200,320,

Run it with `--without notes`, with A at 100 and B at 200.

- **The right answer** is 125.00, with exit code 0. README.md says that a column of notes can be excluded, and that every fit is then made as if it weren't there. NOTES.md asks only that its cells be valid CSV, and says that spaces around a cell's text are ignored. This space is inside the cell's quotes, not outside them.
- **The program** gives no estimate, exit code 2, and `line 2: a quoted cell can't have a space before its opening quote`. The cell has no such space.

It happens whenever a note begins with a space of any kind and then a quote mark. The same note is accepted without its space, and with its space in the day's readings.

### What was tried
This review looked where the first didn't.
- 1,500 drawn notes, written as valid CSV in both files, with the archive's column of notes in every position. 34 were refused by the bug above, and the rest all gave the same report.
- 600 fits of 7 to 14 pillows, with twins, blends, zeros and few visits, against a separate exact solver. The weights agreed to within their rounding, including the choice of the most even.
- Ways of starting it: through a link on the PATH, with an empty or misleading environment, from a deleted folder, with closed streams, by paths with `..` after a link, and 40 runs at once.
- The day's readings from a terminal, a named pipe and a slow nonblocking pipe, and a long report to a slow reader.
- Interrupting, killing and pausing a check, and killing the module during one. None left a process behind or printed part of a report.
- Replacing the archive's folder while the command waits for the day's readings. It stops with exit code 2, though the message is just `Permission denied`.
- Repeated options, and pillows' names that look like options. None let the module read another folder.
- Files joined end to end, in UTF-16 or padded with zero bytes, years from 1 to 9999, a day with 300,000 pillows, and a check of 20,000 visits. README.md's times for 8 and 25 pillows hold.

### For the owner to decide
None of these is counted as a bug. The first four exit with 0. Unless another is given, the archive is the first review's, with A at 100 and B at 200.

1. **A column that's never good today can still spoil the estimate.** Below, Z is a dead pillow that logged zeros. The fit uses it to scale A down, giving A 8000, Z 2000 and B nothing. With A at 250, B at 200 and Z flagged bad, all of Z's weight goes to A, and the estimate is 250.00. With `--without Z` it's 200.85. A column that isn't a pillow, such as the snow's `density` or `depth`, is fitted in the same way, and is then listed only as `missing`. This follows SPEC.md, and `--check` shows a mean miss of 19.69%, but README.md suggests excluding only notes and retired pillows. Should it name these too?

       date,course,A,B,Z
       2025-02-01,100,125,95,0
       2025-03-01,200,250,210,0
       2026-03-01,300,375,295,0

2. **If `--archive` is given twice, the first folder is ignored,** even if it doesn't exist. Take a second folder with the visits `2023-02-01,200,100,200` and `2024-03-01,320,200,320`. Naming both gives 200.00 or 125.00, depending on their order, and "Fitted on 2 of 2 visits". In one folder, the four visits give 162.50. `--without` does add up when it's repeated, and NOTES.md gives the rule only for `--round`. Should a second `--archive` be refused?
3. **A whole winter can drop out with no warning.** If those two visits are in a file that was saved as `b.csv.txt`, or that a failed copy left empty, the estimate is 125.00 in place of 162.50. NOTES.md allows both, and the only sign is the count of visits. Should an empty .csv file be refused?
4. **A logger's positive code is taken as a reading.** One more visit, `2024-03-01,230,9999,320`, takes A's weight from 7500 to zero, and the estimate from 125.00 to 200.00. The reason given is just `its fitted weight is zero`. A negative code is refused, but no reading is too high in practice.
5. **An exact fit makes a check slow with fewer pillows than the first review found.** With 40 pillows and 10 winters of 4 visits, `--check` took 0.3 seconds on noisy readings. It took about 45 when the course's column was a copy of one pillow, or the mean of two. With 30 pillows it took at most 8. It isn't counted, since hand measurements wouldn't match so exactly.
