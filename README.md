# snow-course

This program estimates how much water is in the snow at a snow course, on a day when nobody measured it.

- A *snow course* is a marked site where surveyors measure the snow by hand, a few times each winter.
- A *snow pillow* is an automatic station that weighs the snow lying on it, so it can report every day.
- The *snow water equivalent*, or `swe`, is the depth of water that the snow would give if it melted. Both courses and pillows measure it.

You give the program an *archive* of past visits to the course, with what the nearby pillows read on those days. It *fits* a weight to each pillow, so that the pillows' weighted mean comes as close as it can to the hand measurements. It then applies those weights to one day's pillow readings, and prints the estimate.

## A first run
Build the program in this folder. That needs Stet, Python 3.11 or later, and a C compiler.

    $ stet build

The program is then tmp/main. If you move it, keep the folder main.foreign beside it. Now run it on the example, whose numbers are made up:

    $ tmp/main --archive example/archive example/2027-01-07.csv
    Estimate: 219.34

    Pillow      Reading  Weight  Share
    Gin Flat     183.00    3969   5404
    Ostrander    262.50    3330   4534
    White Wolf   231.00      46     62

    Left out  Reason
    Tenaya    flagged bad

    Weights and shares are in parts per 10,000.
    Fitted on 7 of 8 visits.

The estimate is in the same unit as the readings. *Weight* is what was fitted. *Share* is what the pillow counts for today, once the weight of missing and bad pillows has been passed on to the others. "Fitted on" says how many of the archive's visits the weights come from.

## Running it on your own course
You need an archive and a day's readings, both as CSV in UTF-8. Use one unit throughout, such as millimeters or inches. A reading is a number from 0 up, with at most two decimals. Spell each pillow's name the same way everywhere.

**The archive** is a folder of .csv files for one course, such as one for each winter. Each file begins with a header, and each later row is a visit. A row has the `date`, the hand measurement under `course`, and a column for each pillow. Write the date as YYYY-MM-DD, so that April 29, 2025 is `2025-04-29`. Leave a missing reading blank, and write `bad` in place of a bad one.

    date,course,Gin Flat,Ostrander,Tenaya,White Wolf
    2025-04-29,561,402,749,bad,590

**The day's readings** have a row for each pillow, with the columns `pillow`, `swe` and `flag`. The flag is `ok`, `bad` or blank. A pillow is missing if its `swe` is blank or it has no row. A value that's flagged bad isn't read, so it may be anything.

    pillow,swe,flag
    Gin Flat,183,
    Tenaya,-99.9,bad

Name the folder after `--archive`, and then the file of readings. If you name no file, the readings come from standard input. The other options each have a section below.

    tmp/main --archive FOLDER [--check] [--round STEP] [--without NAME]... [READINGS]

**Read the list of pillows left out,** since a mistake in the input often shows there. A pillow that's left out has no share, and its reading doesn't count as one that was used.

| Reason | Meaning |
|-|-|
| `missing` | The day has no reading for it. |
| `flagged bad` | The day's reading is flagged bad. |
| `too few visits to fit` | It was set aside, as the next section explains. |
| `its fitted weight is zero` | The best fit gives it no weight. |
| `not in the archive` | Only the day's readings name it. |
| `excluded` | You named it after `--without`. |

## How the weights are fitted
A pillow's *record* is the number of visits at which both it and the course have a good reading. The pillows are taken in order of record, longest first, and by name on a tie. Each is kept if it, the course and the pillows kept so far all have good readings at 10 visits or more, or at half of the longest record or more. Otherwise it's *set aside* with weight zero, and on a day when it has a good reading, it's left out as `too few visits to fit`.

The fit finds the kept pillows' nonnegative weights, adding up to one, with the least squared error over the visits that have them all. "Fitted on" counts those visits. A Python module does this part, and the command checks its answer.

## Checking an estimate
`--check` follows the report with a trial of today's pillows on past visits. If there's no estimate today, it changes nothing.

    $ tmp/main --archive example/archive --check example/2027-01-07.csv
    ...
    Fitted on 7 of 8 visits.

    Visit       Course  Estimate   Error
    2025-01-30  274.00    281.11    7.11
    2025-02-27  489.00    496.58    7.58
    2025-03-31  702.00    717.48   15.48
    2025-04-29  561.00    561.29    0.29
    2026-01-29  180.00    187.37    7.37
    2026-03-02  395.00    387.02   -7.98
    2026-03-30  538.00    554.66   16.66
    2026-04-30  372.00    350.10  -21.90

    Checked 8 of 8 visits.
    Mean error: 3.08
    Mean miss: 10.55 (2.40%)
    Nine in ten within: 21.90
    Course above every reading used: 0
    Course below every reading used: 0

A *winter* runs from October 1 to September 30, whichever files hold its visits. For each visit, the pillows are chosen and fitted as usual, on the archive without that visit's whole winter. The estimate is then made from the visit's own pillow readings, treating as missing any pillow that has no good reading today. So it can use a pillow that has a good reading today but no share. The *error* is that estimate minus the course's reading, and the *miss* is the error's size.

| A visit isn't checked if, in this order | Reason given |
|-|-|
| The course's reading is blank or bad. | `no course reading` |
| A pillow that has a share today has no good reading there. | `lacks a pillow used today` |
| The other winters give no fit, or their weights give no estimate for it. | `no estimate from other winters` |

The percentage is the misses' total over the course readings' total, and is left out if the latter is zero. It and the means are rounded to two decimals, a half away from zero. "Nine in ten within" is the smallest miss that at least nine in ten of the misses don't exceed. The last two lines count the visits at which the course was above, or below, every reading that had a share in that visit's estimate. No weights on those pillows could have matched such a visit.

A check makes one more fit for each winter. With 8 pillows and 60 winters of 5 visits, that takes under a second. With 100 winters of monthly visits, it takes about 10 seconds for 25 pillows, and 3 minutes for 50.

## Excluding a pillow
`--without NAME` excludes one of the archive's pillows, by its exact name, and may be repeated. Every fit is made as if that column weren't in the archive. Its cells aren't read as numbers, so a column of notes can be excluded too. The pillow is left out as `excluded`, whatever its reading, but its row in the day's readings still has to be valid, and alike names are still refused.

**Exclude a pillow once it's retired.** The choice of pillows never depends on the day, so a retired one with a long record can set aside those that replaced it, and leave you with no estimate.

## Rounding an estimate
`--round STEP` rounds the estimate that would have been printed to the nearest multiple of STEP, and exactly halfway goes up. So 219.34 becomes 219.00 with `--round 1`, 219.50 with `--round 0.5`, and 220.00 with `--round 5`. It's still written with two decimals, and nothing else in the day's report changes. STEP is in the readings' unit, is written as a reading is, and has to be above zero. Any other STEP is refused, even on a day with no estimate.

**Rounding stops at the lowest or highest reading that was used,** since an estimate always lies between those. With readings of 11.20 and 11.40, `--round 1` gives 11.20 and not 11.00, and an estimate from one pillow is just its reading. Only then can the figure be something other than a multiple of STEP.

With `--check`, each visit's estimate is rounded in the same way, between the readings that it used. The errors and the summary come from the rounded estimates, and are still given to the hundredth. The course's readings aren't rounded.

## Input that's refused
The program stops with a message and exit code 2 if it can't understand a file. It also refuses these, though they may look harmless.

**Each row has to be on one line,** in both files. A cell that holds a line break is refused, even in a heading, an excluded or extra column, or a value that's flagged bad. So don't use `"` as a ditto mark, since CSV takes two of those for the quotes of one cell. The message gives the file and the line where the row begins.

**A pillow can't have two spellings that are alike.** Two names are *alike* if they differ only in plain spaces and in the case of A to Z, as `Gin Flat`, `Gin flat` and `GinFlat` do. The input is refused, with both spellings, if a pillow in the day's readings is alike to one of the archive's, or if two of the archive's are alike.

**A .csv file in the archive can't be empty,** or have only blank rows. It's refused by name, since a failed copy may have lost its winter. One that has a header and no visits is fine. An empty file of the day's readings is accepted, as a day on which every pillow is missing.

**There can be only one archive.** A second `--archive` is refused, even for the same folder. The folder's path has to be UTF-8, with no line break.

## Mistakes that aren't caught
Each of these can change the estimate.
- Other misspellings aren't caught. `Gin Falt`, or a name with another accent or an invisible character, is another pillow. In the day's readings it's listed as `not in the archive`, and the estimate is made without it. In the archive it has a record of its own.
- A file that's cut short in its last cell isn't noticed, nor is one that's misnamed, such as `2024.csv.txt`.
- A logger's positive code, such as 9999, counts as a reading unless it's marked bad.
- Every column of the archive but `date` and `course` is fitted as a pillow. So use `--without` to exclude a dead pillow's zeros, or a column such as depth.

## Exit codes
| Exit code | Meaning |
|-|-|
| 0 | The estimate was printed. |
| 1 | No pillow that has weight has a good reading. Only the pillows left out are printed. |
| 2 | The command line, the readings or the archive can't be used, two names are alike, `--without` names no pillow of the archive, or the Python module can't be loaded. |
| 3 | The Python module crashed while fitting, or its answer was refused, for today or for any winter of a check. |
| 4 | The report, or the help, couldn't be written in full. |

## How sure it is
In short, the arithmetic from the weights to the estimate is proved, and the fitting of the weights is only tested.

- It's **proved**, for every input, that the day's readings are read as written, that the shares add up to 10,000, and that the estimate is their weighted mean and lies between the readings used. The rounding and the arithmetic of a check are proved too.
- It's **checked on every run** that the weights are nonnegative and add up to exactly 10,000.
- It's **only tested** that the archive is read correctly, that the weights are the best ones, and that a check leaves out each winter. The command line, the messages and the report's layout are also only tested.

The rest of this section gives the details.

### Where the proofs stop
Nothing is proved of the Python module, and only it reads the archive. So the proofs take its word for which pillows and visits the archive has, which pillows are set aside, and what each fit was made from. They also rely on Stet's libraries to split cells and read numbers. They begin once the command line has been read, and stop where the results are laid out as text.

### Checked on every run
The module's fit is refused unless it passes these tests. It's proved that no other weights reach an estimate, today's or a past visit's.
- The weights are nonnegative and add up to exactly 10,000, and each names a different pillow.
- A pillow that's set aside or excluded has no weight, and the pillows excluded are just those that were named.
- The fit says that it used at least one visit, and no more than it counted.
- In a check, each winter's fit passes the same tests, and counts as many visits as the other winters have.

The operating system's sandbox lets the module read only the archive folder with all that's below it, Python itself, and the system's programs and libraries, which on Linux include all of /usr. It can write no file. It can still learn that another file exists, and its size.

### Proved
These hold of **the day's readings,** for any text:
- A pillow whose row is flagged bad is bad. Otherwise it's missing if its `swe` is blank, and if not, its reading is the number in its own row. A pillow with no row has no reading.
- Text that isn't valid CSV, or has a line break in any cell, is refused.
- Otherwise blank rows are ignored, and a file with no other rows is accepted.
- Any other text is accepted just when its header has each of the three columns once, and every row is sound. A sound row has as many cells as the header, a name that no other row has, and a valid flag. Unless it's flagged bad, its `swe` is a reading or is blank.

These hold of **the estimate,** before `--round`, for any accepted weights and any day:
- There's an estimate just when some pillow that has weight has a good reading. Those pillows, and no others, have shares.
- The shares add up to exactly 10,000. Each is less than one part from its exact proportion, and never below the pillow's own weight.
- The estimate is the mean of those pillows' readings, weighted by their shares, to the nearest hundredth. Working it out can't overflow.
- It lies between the lowest and the highest reading that was used.
- Every pillow in the fit or the day's readings is listed exactly once, either with a share or as left out. No other name is listed.
- Every reason for leaving a pillow out is true. An excluded pillow's reason is `excluded`, whatever its reading.

These hold of **rounding,** for any estimate and any step:
- It gives the nearest multiple of the step, and exactly halfway goes up. But if that multiple is outside the readings that were used, it gives the closest of those readings.
- The estimate moves by half a step at most, and still lies between the lowest and the highest reading that was used.
- No reading, weight or share changes. A step of 0.01, which is the default, changes nothing at all.
- Working it out can't overflow.

These hold of **a check:**
- Each visit is checked just when none of the three reasons applies, whatever the step. Otherwise it gets the first that does.
- A checked visit's estimate is made and rounded as today's is. It uses the fit that the module gave for that winter, and the visit's own readings of the pillows that are good today. The course's reading has no part in that step. Leaving the winter out of the fit is only tested.
- For any list of checked visits, the means, the percentage, "Nine in ten within" and the counts above and below are as described above, with their rounding.

These hold of **a run:**
- The day's readings come from the file that was named, or from standard input if none was.
- The report is made from those readings and the accepted fit, with the estimate rounded to the step. A check also uses the winters' fits, which are made only with `--check` and an estimate.
- No part of the report is printed if the readings or any fit fails, or if a name is alike to one of the archive's.
- Short of a crash, a run fails only for one of those causes, because there's no estimate, or because the report can't be written.

### Only tested
Tests cover these, and no proof does:
- All of the Python, including which pillows are set aside and that its weights fit best. The built program is compared with a separate model, on exact blends and on noisy archives with blank cells, bad cells and different columns each winter, and with pillows that come and go. The fit is also compared on pillows whose readings are nearly the same.
- That each line of the archive is one row, and that an empty file there is refused.
- That a valid one-line note in an excluded or extra column changes nothing.
- That gaps never prevent a fit or leave it too few visits, and that taking out the column of a pillow that's set aside changes no other weight.
- Which winter a visit is in, that a winter's fit is made without it, and that the visits come in order of date with their own readings. Whole checks are compared with the model, and checked estimates with ordinary runs on the archive without that winter.
- That an excluded pillow has no say in the other weights or in a check, by comparing with runs on the archive without its column, and that an unknown name is refused with exit code 2.
- That the summary is made from the visits that are listed as checked, and how many those are.
- That the fit names every pillow of the archive, and that a name is read the same way there as in the day's readings. Catching alike names relies on both.
- That the module is given the folder that was named, that a valid fit is accepted, and that the sandbox refuses reads and changes.
- Which share is rounded up.
- The command line, including how a step is read, which are refused, and that a second `--archive` is. Also the report's layout, the messages with their line numbers, and the exit codes.

## Changing the program
Run `stet test --fix` as you work. Before a change lands, `stet prove --thorough` and `stet test --thorough --scripts` have to pass. SPEC.md is the owner's brief, and NOTES.md has the rules that must always hold.

| Where | What's there |
|-|-|
| src/main.stet | It runs the steps in order, each of which has a module beside it. src/command_line.stet has the options. |
| src/fitter.stet | It calls the Python module, which is src/fitter.py and src/pillow_fit/, and checks the answers. |
| src/end_to_end/ | These tests run the whole command on the archives in testdata/, with a file for each subject. |
| test/ | These scripts try the built program and the Python module. What they share is in test/support/, including the models, which use none of the code that they check. |
