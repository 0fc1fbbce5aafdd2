# Notes

## Open questions about the spec
None.

## Rules that must always hold
1. A fit, whether today's or a winter's in a check, is accepted only if no weight is negative and they add up to exactly 10,000. Each weight has to name a pillow of its own, and one that's set aside or excluded has to have zero. The visits used have to be at least one, and no more than the fit counted. If any fit is refused, the exit code is 3 and nothing is printed on standard output.
2. A pillow that's missing or flagged bad is listed as left out, and has no say in the estimate. Its weight goes to the others in proportion to their weights, and the shares still add up to exactly 10,000.
3. A pillow that's excluded has no say in any number that's printed. One that's set aside has none in the weights: taking its column out of the archive changes no other pillow's weight.
4. The estimate is never below the lowest reading that has a share, nor above the highest, even with `--round`.
5. Rounding moves an estimate by half a step at most. It changes no reading, weight or share, nor which pillows are left out, nor which visits are checked.
6. For input that isn't refused, there's an estimate whenever a pillow that has weight has a good reading, and never otherwise. A pillow of weight zero doesn't stand in, even if it's the only one that reported.
7. If any visit has good readings of the course and a pillow that isn't excluded, gaps never prevent a fit, and it uses at least 10 visits or at least half of the longest record.
8. No estimate is printed when a name is alike to one of the archive's, even if one of the two is excluded.
9. A checked visit's estimate is what an ordinary run would give from the same readings and step, with that winter taken out of the archive. No hand measurement from that winter has a say in it.
10. In a file that's accepted, each line is one row, so no visit or pillow disappears into another row's cell. A valid one-line note in an excluded or extra column never changes the report or the exit code.
11. The Python module can read the archive folder and none of the user's other files, and can change nothing. It may learn that they exist.

## Other rules
### The fit and the estimate
- A pillow whose record is 0 is always set aside. If every record is 0, not counting the pillows that are excluded, the archive is refused.
- Of weights that fit equally well, as with twin pillows or very few visits, the most even are chosen.
- Weights and shares are rounded to whole parts by largest remainder. Pillows are in order of their names' code points, and the earlier one wins a tie.
- Half a hundredth in the estimate is rounded up. `--round` starts from that figure, so a mean of 212.495 is 212.50, and then 215.00 with a step of 5.

### The options
- A step, like a reading, may be spelled as `.5`, `0.500` or `5e-1`. If `--round` is given twice, only the last is read.
- `date`, `course` and a heading in a file with no visits aren't pillows, so `--without` refuses them. A pillow that only one winter has can be excluded, and that winter is still checked.
- A row that has text only in excluded columns is a blank row. An excluded column's cells still have to be there, and be valid CSV.

### The files
- The archive's files may have different columns, and a pillow that a file lacks is missing there. A file with no visits adds no pillow. A date may be in the archive only once.
- Subfolders, hidden files and names that don't end in .csv are ignored. Any other entry has to be a regular file, or a link to one in or below the folder. Anything else, such as a pipe or a link that leads out, stops the run.
- Names, headings and flags are case-sensitive. Two alike names that only the day has are both listed as not in the archive.
- Blank rows, and spaces of any kind around a cell's text, are ignored in both files, and so are extra columns in the day's readings. A space outside a cell's quotes stops the run.
- A line break inside a cell's quotes is refused even at the edge of its text, or in a row that's otherwise blank. A carriage return by itself, outside quotes, ends a line in the archive, and is invalid CSV in the day's readings.
- In the archive, a cell that isn't a reading, `bad` or blank stops the run, unless its column is excluded.

### The messages
- A step that's refused is reported before any fault in the readings or the archive. An unknown name after `--without` is reported before a pillow's cell that isn't a number. Alike names are reported only if the input has no other fault.
- A fault in a row of either file names the line on which that row begins. A stray quote that doesn't close as a valid cell is reported as invalid CSV, and if a day's is found on a later line, the message gives that line too. A file that isn't UTF-8 is named without a line.
- When the module crashes or its answer is refused, a trace comes before the command's message on standard error.
