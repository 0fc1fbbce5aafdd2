# snow-course

Estimates a snow course's water equivalent from nearby snow pillows. A Python module fits one weight per pillow to an archive of past paired readings, and the command applies those weights to one day's readings.

Build it with `stet build`, which needs Python 3.11 or later and a C compiler. Keep the folder main.foreign beside the program.

    $ tmp/main --archive example/archive example/2027-01-07.csv
    Estimate: 219.34

    Pillow      Reading  Weight  Share
    Gin Flat     183.00    3969   5404
    Ostrander    262.50    3330   4534
    White Wolf   231.00      46     62

    Left out  Reason
    Tenaya    flagged bad

    Weights and shares are in parts per 10,000.
    Fitted on 7 of 8 visits.

*Weight* is what was fitted. *Share* is what the pillow counts for today, once the weight of missing and bad pillows has been passed on. The example's numbers are made up.

## Input
Use one unit throughout, such as millimeters or inches. A reading is a number from 0 up, with at most two decimals.

**The archive** is a folder of .csv files for one course, such as one for each winter. Its path has to be UTF-8, with no line break. A row is a visit: its date, the hand measurement, and a column for each pillow. Leave a missing reading blank, and write `bad` in place of a bad one.

    date,course,Gin Flat,Ostrander,Tenaya,White Wolf
    2025-04-29,561,402,749,bad,590

A pillow's *record* is the number of visits at which both it and the course have a good reading. The pillows are taken in order of record, longest first, and by name on a tie. Each is kept if it, the course and the pillows kept so far all have good readings at 10 visits or more, or at half of the longest record or more. Otherwise it's *set aside* with weight zero, and on a day when it has a good reading, it's left out as `too few visits to fit`.

The fit finds the kept pillows' nonnegative weights, adding up to one, with the least squared error over the visits that have them all. "Fitted on" counts those visits.

**The day's readings** are a CSV file, or standard input if none is named. The flag is `ok`, `bad` or blank. A pillow is missing if its `swe` is blank or it has no row.

    pillow,swe,flag
    Gin Flat,183,
    Tenaya,-99.9,bad

**Spell each pillow the same way everywhere.** Two names are *alike* if they differ only in plain spaces and in the case of A to Z, as `Gin Flat`, `Gin flat` and `GinFlat` do. The input is refused, with both spellings, if a pillow in the day's readings is alike to one of the archive's, or if two of the archive's are alike.

Other misspellings aren't caught. `Gin Falt`, or a name with another accent or an invisible character, is another pillow. In the day's readings it's listed as `not in the archive`, and the estimate is made without it. In the archive it has a record of its own. So read the list of pillows left out.

## Checking an estimate
`--check` follows the report with a trial of today's pillows on past visits. If there's no estimate today, it changes nothing.

    $ tmp/main --archive example/archive --check example/2027-01-07.csv
    ...
    Fitted on 7 of 8 visits.

    Visit       Course  Estimate   Error
    2025-01-30  274.00    281.11    7.11
    2025-02-27  489.00    496.58    7.58
    2025-03-31  702.00    717.48   15.48
    2025-04-29  561.00    561.29    0.29
    2026-01-29  180.00    187.37    7.37
    2026-03-02  395.00    387.02   -7.98
    2026-03-30  538.00    554.66   16.66
    2026-04-30  372.00    350.10  -21.90

    Checked 8 of 8 visits.
    Mean error: 3.08
    Mean miss: 10.55 (2.40%)
    Nine in ten within: 21.90
    Course above every reading used: 0
    Course below every reading used: 0

A *winter* runs from October 1 to September 30, whichever files hold its visits. For each visit, the pillows are chosen and fitted as usual, on the archive without that visit's whole winter. The estimate is then made from the visit's own pillow readings, treating as missing any pillow that has no good reading today. The *error* is that estimate minus the course's reading, and the *miss* is the error's size.

| A visit isn't checked if, in this order | Reason given |
|-|-|
| The course's reading is blank or bad. | `no course reading` |
| A pillow that has a share today has no good reading there. | `lacks a pillow used today` |
| The other winters give no fit, or their weights give no estimate for it. | `no estimate from other winters` |

The percentage is the misses' total over the course readings' total, and is left out if the latter is zero. It and the means are rounded to two decimals, a half away from zero. "Nine in ten within" is the smallest miss that at least nine in ten of the misses don't exceed. The last two lines count the visits at which the course was above, or below, every reading that had a share in that visit's estimate. No weights on those pillows could have matched such a visit.

A check makes one more fit for each winter. With 8 pillows and 60 winters of 5 visits, that takes under a second. With 100 winters of monthly visits, it takes about 10 seconds for 25 pillows, and 3 minutes for 50.

## Excluding a pillow
`--without NAME` excludes one of the archive's pillows, by its exact name, and may be repeated. Every fit is made as if that column weren't in the archive. Its cells aren't read as numbers, so a column of notes can be excluded too. The pillow is left out as `excluded`, whatever its reading, but its row in the day's readings still has to be valid, and alike names are still refused.

**Exclude a pillow once it's retired.** The choice of pillows never depends on the day, so a retired one with a long record can set aside those that replaced it, and leave you with no estimate.

## Rounding an estimate
`--round STEP` rounds the estimate that would have been printed to the nearest multiple of STEP, and exactly halfway goes up. So 219.34 becomes 219.00 with `--round 1`, 219.50 with `--round 0.5`, and 220.00 with `--round 5`. It's still written with two decimals, and nothing else in the day's report changes. STEP is in the readings' unit, is written as a reading is, and has to be above zero. Any other STEP is refused, even on a day with no estimate.

**Rounding stops at the lowest or highest reading that was used,** since an estimate always lies between those. With readings of 11.20 and 11.40, `--round 1` gives 11.20 and not 11.00, and an estimate from one pillow is just its reading. Only then can the figure be something other than a multiple of STEP.

With `--check`, each visit's estimate is rounded in the same way, between the readings that it used. The errors and the summary come from the rounded estimates, and are still given to the hundredth. The course's readings aren't rounded.

## Exit codes
| Exit code | Meaning |
|-|-|
| 0 | The estimate was printed. |
| 1 | No pillow that has weight has a good reading. Only the pillows left out are printed. |
| 2 | The command line, the readings or the archive can't be used, two names are alike, `--without` names no pillow of the archive, or the Python module can't be loaded. |
| 3 | The Python module crashed while fitting, or its answer was refused, for today or for any winter of a check. |
| 4 | The report couldn't be written. |

## How sure it is
**Checked on every run:** the module's weights are nonnegative and add up to exactly 10,000, each names a different pillow, a pillow that's set aside or excluded has none, the pillows excluded are just those that were named, and the visits used are at least one and no more than the visits counted. In a check, each winter's fit has to pass the same test, and to count as many visits as the other winters have. It's proved that no other weights reach an estimate, today's or a past visit's. The names and counts aren't compared with the archive, which only the module reads.

The operating system's sandbox lets the module read only the archive folder, Python itself and the system's programs and libraries, and write no file. It can still learn that another file exists, and its size.

**Proved of the day's readings,** for any text, with Stet's libraries splitting the cells and reading the numbers:
- A pillow whose row is flagged bad is bad. Otherwise it's missing if its `swe` is blank, and if not, its reading is the number in its own row. A pillow with no row has no reading.
- The text is accepted just when it's valid CSV that's blank, or whose header has each of the three columns once and whose other rows are sound. A sound row is blank, or has as many cells as the header, a name that no other row has, and a flag and value as described above.

**Proved of the estimate,** for any accepted weights and any day:
- There's an estimate just when some pillow that has weight has a good reading. Those pillows, and no others, have shares.
- The shares add up to exactly 10,000. Each is less than one part from its exact proportion, and never below the pillow's own weight.
- The estimate is the mean of those pillows' readings, weighted by their shares, to the nearest hundredth. Working it out can't overflow.
- It lies between the lowest and the highest reading that was used.
- A pillow that's missing or bad is listed as left out, one that's excluded is listed as that whatever its reading, and every reason that's given is true, taking the module's word for which pillows the archive has and which were set aside.
- Each pillow that the weights or the day name has one share or one entry among those left out, and never both. No other name has either.

**Proved of rounding,** for any estimate and any step:
- It gives the nearest multiple, or the higher of two, whenever that lies between the readings that were used. Otherwise it gives the one of those readings that's closest to that multiple. Working it out can't overflow.
- The estimate moves by half a step at most, and still lies between the lowest and the highest reading that was used.
- No reading, weight or share changes. A step of 0.01, which is the default, changes nothing at all.

**Proved of a check,** taking the module's word for each winter's visits and for the fit made without them:
- Each visit is checked just when none of the three reasons applies, whatever the step. Otherwise it gets the first that does.
- A checked visit's estimate is the usual one, from that fit and those of the visit's own pillow readings whose pillows are good today, rounded to the same step as today's. The course's reading isn't used in it.
- For any list of checked visits, the means, the percentage, the bound on nine in ten and the counts above and below are as described above, with their rounding.

**Proved of a run:** nothing of the report is printed until the day has been read and the fit accepted. It's then made from that day and that fit, with the estimate rounded to the step, and a check from the winters' fits too. Those are asked for only with `--check` and an estimate, and if they fail, nothing of the report is printed. Nothing of it is printed if a name in the day or the fit is alike to one in the fit. The day is read from where the command line says. Short of a crash, a run fails only if the day can't be read or isn't accepted, there's no fit or no estimate, the winters' fits fail, there's such a pair of names, or a write fails. The proof stops where the estimate, the two lists and the visits' outcomes are laid out as text.

**Only tested:**
- All of the Python, including which pillows are set aside and that its weights fit best. The built program is compared with a separate model, on exact blends and on noisy archives with blank cells, bad cells and different columns each winter, and with pillows that come and go. The fit is also compared on pillows whose readings are nearly the same.
- That gaps never prevent a fit or leave it too few visits, and that taking out the column of a pillow that's set aside changes no other weight.
- Which winter a visit is in, that a winter's fit is made without it, and that the visits come in order of date with their own readings. Whole checks are compared with the model, and checked estimates with ordinary runs on the archive without that winter.
- That an excluded pillow has no say in the other weights or in a check, by comparing with runs on the archive without its column, and that an unknown name is refused with exit code 2.
- That the summary is made from the visits that are listed as checked, and how many those are.
- That the fit names every pillow of the archive, and that a name is read the same way there as in the day's readings. Catching alike names relies on both.
- That the module is given the folder that was named, that a valid fit is accepted, and that the sandbox refuses reads and changes.
- Which share is rounded up.
- The command line, including how a step is read and which are refused, the report's layout, the messages with their line numbers, and the exit codes.
