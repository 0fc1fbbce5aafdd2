# snow-course

Estimates a snow course's water equivalent from nearby snow pillows. A Python module fits one weight per pillow to an archive of past paired readings, and the command applies those weights to one day's readings.

Build it with `stet build`, which needs Python 3.11 or later and a C compiler. Keep the folder main.foreign beside the program.

    $ tmp/main --archive example/archive example/2027-01-07.csv
    Estimate: 219.34

    Pillow      Reading  Weight  Share
    Gin Flat     183.00    3969   5404
    Ostrander    262.50    3330   4534
    White Wolf   231.00      46     62

    Left out  Reason
    Tenaya    flagged bad

    Weights and shares are in parts per 10,000.
    Fitted on 7 of 8 visits.

*Weight* is what was fitted. *Share* is what the pillow counts for today, once the weight of missing and bad pillows has been passed on. The example's numbers are made up.

## Input
Use one unit throughout, such as millimeters or inches. A reading is a number from 0 up, with at most two decimals.

**The archive** is a folder of .csv files for one course, such as one for each winter. A row is a visit: its date, the hand measurement, and a column for each pillow. Leave a missing reading blank, and write `bad` in place of a bad one.

    date,course,Gin Flat,Ostrander,Tenaya,White Wolf
    2025-04-29,561,402,749,bad,590

The fit finds the nonnegative weights, adding up to one, with the least squared error over the visits that have every reading.

**The day's readings** are a CSV file, or standard input if none is named. The flag is `ok`, `bad` or blank. A pillow is missing if its `swe` is blank or it has no row.

    pillow,swe,flag
    Gin Flat,183,
    Tenaya,-99.9,bad

| Exit code | Meaning |
|-|-|
| 0 | The estimate was printed. |
| 1 | No pillow that has weight has a good reading. Only the pillows left out are printed. |
| 2 | The command line, the readings or the archive can't be used. |
| 3 | The Python module crashed, or its weights were refused. |
| 4 | The output couldn't be written. |

## How sure it is
**Checked on every run:** the module's weights are nonnegative and add up to exactly 10,000. It's proved that no other weights reach the estimate. The operating system's sandbox lets the module read only the archive folder, Python itself and the system's programs and libraries, and write no file.

**Proved,** for any such weights and any day's readings:
- There's an estimate just when some pillow that has weight has a good reading. Those pillows, and no others, have shares.
- The shares add up to exactly 10,000. Each is less than one part from its exact proportion, and never below the pillow's own weight.
- The estimate is the mean of those pillows' readings, weighted by their shares, to the nearest hundredth. Working it out can't overflow.
- It lies between the lowest and the highest reading that was used.

**Only tested:** all of the Python, including that its weights fit best; that valid weights are accepted; reading the day's CSV; the list of pillows left out; and what's printed.
