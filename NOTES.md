# Notes

## Open questions about the spec
None.

## Rules that must always hold
1. Fitted weights are accepted only if none is negative and they add up to exactly 10,000. Each has to name a pillow, and no pillow may have two. The visits used have to be at least one, and no more than the archive is said to have.
2. A pillow that's missing or flagged bad has no say in the estimate, and is listed as left out.
3. The weight of such a pillow goes to the others in proportion to their weights, and the shares still add up to exactly 10,000.
4. The estimate is never below the lowest reading that was used, nor above the highest, even with `--round`.
5. For input that isn't refused, there's an estimate whenever a pillow that has weight has a good reading, and never otherwise. A pillow of weight zero doesn't stand in, even if it's the only one that reported.
6. The Python module can read the archive folder and none of my other files, and can change nothing. It may learn that they exist.
7. If any visit has good readings of the course and a pillow that isn't excluded, gaps never prevent a fit, and it uses at least 10 visits or at least half of the longest record.
8. A pillow that's set aside has no say. Its weight is zero, or the fit is refused, and taking its column out of the archive changes no other pillow's weight.
9. No estimate is printed when a name is alike to one of the archive's, even if one of the two is excluded.
10. A checked visit's estimate is what an ordinary run would give from the same readings and step, with that winter taken out of the archive. No hand measurement from that winter has a say in it.
11. Each winter's weights have to pass the same test as today's. If any are refused, the exit code is 3 and nothing is printed on standard output.
12. An excluded pillow has no say in any number that's printed.
13. Rounding never moves an estimate by more than half a step.
14. Rounding changes no reading, weight or share, nor which pillows are left out, nor which visits are checked.
15. In a file that's accepted, each line is one row: no visit or pillow disappears into another row's cell.
16. A valid one-line note beside a visit or a reading, in an excluded or extra column, never changes the report or the exit code.

## Other rules
- A pillow that's set aside, whose fitted weight is zero, or that isn't in the archive, is listed as left out. Its reading doesn't count as one that was used.
- Weights and shares are rounded to whole parts by largest remainder. Pillows are in order of their names' code points, and the earlier one wins a tie.
- Half a hundredth in the estimate is rounded up. `--round` starts from that figure, so a mean of 212.495 is 212.50, and then 215.00 with a step of 5.
- A step may be spelled in any way that a reading may, such as `.5`, `0.500` or `5e-1`. A step that's refused is reported before any fault in the readings or the archive. If `--round` is given twice, only the last is read.
- Of weights that fit equally well, as with twin pillows or very few visits, the most even are chosen.
- A pillow whose record is 0 is always set aside. If every record is 0, not counting the pillows that are excluded, the archive is refused.
- The choice of pillows never depends on the day, so a retired pillow can set aside the working ones until it's excluded.
- `date`, `course` and a heading in a file with no visits aren't pillows, so `--without` refuses them. An unknown name is reported before a pillow's cell that isn't a number.
- A row that has text only in excluded columns is a blank row. An excluded column's cells still have to be there, and be valid CSV.
- A pillow that only one winter has can be excluded, and that winter is still checked.
- In a check, a pillow that has a good reading today but no share can still have a share in a past visit's estimate.
- The archive's files may have different columns, and a pillow that a file lacks is missing there. A file with no visits adds no pillow. Subfolders, hidden files and names that don't end in .csv are ignored. Any other entry has to be a regular file, or a link to one in or below the folder. Anything else, such as a pipe or a link that leads out, stops the run.
- A date may be in the archive only once, and a pillow in a day's readings only once.
- Two alike names that only the day has are both listed as not in the archive. Names are compared last, so any other fault in the input is reported first.
- Names, headings and flags are case-sensitive. Blank rows, and spaces of any kind around a cell's text, are ignored in both files, and so are extra columns in the day's readings. A space outside a cell's quotes stops the run.
- A line break inside a cell's quotes is refused even at the edge of its text, or in a row that's otherwise blank. A stray quote that doesn't close as a valid cell is reported as invalid CSV instead. A carriage return by itself, outside quotes, ends a line in the archive, and is invalid CSV in the day's readings.
- The day's header has to name pillow, swe and flag once each, even if no row follows. An empty file of readings is a day on which every pillow is missing.
- A negative reading is refused unless it's flagged bad.
- A value that's flagged bad isn't read, so it may be anything. Any other value or flag that can't be understood stops the run.
- A fault in a row of either file names the line on which that row begins. If a day's misplaced quote is found on a later line, the message gives that line too. A file that isn't UTF-8 is named without a line.
- When the module crashes or its answer is refused, a trace comes before the command's message on standard error.
