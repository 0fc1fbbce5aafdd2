// --check, which tries today's pillows on past visits.
import server/scenarios { CommandResult, run_command, write_file }
import ../fitter { Fitter }
import ../main { no_estimate, run_on, with_tool }

test "a check tries each visit with the other winters' weights" with scenarios {
  with_tool(() => {
    stdout = """
      Estimate: 189.10

      Pillow  Reading  Weight  Share
      Alpha    100.00    5545   5545
      Beta     300.00    4455   4455

      No pillow was left out.

      Weights and shares are in parts per 10,000.
      Fitted on 4 of 4 visits.

      Visit       Course  Estimate   Error
      2025-02-01  125.00    150.00   25.00
      2025-09-30   50.00     60.00   10.00
      2025-10-01   40.00     30.00  -10.00
      2026-03-01  300.00    250.00  -50.00

      Checked 4 of 4 visits.
      Mean error: -6.25
      Mean miss: 23.75 (18.45%)
      Nine in ten within: 50.00
      Course above every reading used: 0
      Course below every reading used: 0

      """

    rows = "Alpha,100,\nBeta,300,ok\n"
    expect run_on("two_winters", rows, "--check") == CommandResult { stdout }
  })
}

test "a check does without the pillow that's down today, and lists the visits it can't try"
    with scenarios {
  with_tool(() => {
    stdout = """
      Estimate: 234.95

      Pillow  Reading  Weight  Share
      Alpha    120.00    6441   6975
      Gamma    500.00    2794   3025

      Left out  Reason
      Beta      flagged bad

      Weights and shares are in parts per 10,000.
      Fitted on 4 of 7 visits.

      Visit       Course  Estimate    Error
      2025-02-01  150.00    199.99    49.99
      2025-03-01  300.00    299.99    -0.01
      2026-02-01  175.00    100.00   -75.00
      2026-03-01  425.00    200.00  -225.00
      2026-04-01  400.00    300.00  -100.00

      Not checked  Reason
      2025-04-01   no course reading
      2025-05-01   lacks a pillow used today

      Checked 5 of 7 visits.
      Mean error: -70.00
      Mean miss: 90.00 (31.03%)
      Nine in ten within: 225.00
      Course above every reading used: 3
      Course below every reading used: 0

      """

    rows = "Alpha,120,\nBeta,-99.9,bad\nGamma,500,\n"
    expect run_on("pillow_down", rows, "--check") == CommandResult { stdout }
  })
}

test "a past visit's estimate can use a pillow that has no weight today" with scenarios {
  with_tool(() => {
    stdout = """
      Estimate: 150.00

      Pillow  Reading  Weight  Share
      Alpha    150.00   10000  10000

      Left out  Reason
      Beta      its fitted weight is zero
      Gamma     missing

      Weights and shares are in parts per 10,000.
      Fitted on 4 of 5 visits.

      Visit       Course  Estimate   Error
      2025-02-01  100.00    110.00   10.00
      2025-03-01  160.00    210.00   50.00
      2026-02-01  110.00    100.00  -10.00
      2026-03-01  130.00    120.00  -10.00
      2026-04-01  210.00    200.00  -10.00

      Checked 5 of 5 visits.
      Mean error: 6.00
      Mean miss: 18.00 (12.68%)
      Nine in ten within: 50.00
      Course above every reading used: 3
      Course below every reading used: 1

      """

    rows = "Alpha,150,\nBeta,250,\n"
    expect run_on("course_outside", rows, "--check") == CommandResult { stdout }
  })
}

test "a check rounds a half away from zero, and lets one miss in ten exceed its bound"
    with scenarios {
  with_tool(() => {
    stdout = """
      Estimate: 12.50

      Pillow  Reading  Weight  Share
      Alpha     12.50   10000  10000

      No pillow was left out.

      Weights and shares are in parts per 10,000.
      Fitted on 12 of 12 visits.

      Visit       Course  Estimate  Error
      2010-04-01   10.00      9.91  -0.09
      2011-04-01   10.00     10.07   0.07
      2012-04-01   10.00      9.95  -0.05
      2013-04-01   10.00     10.05   0.05
      2014-04-01   10.00      9.97  -0.03
      2015-04-01   10.00     10.03   0.03
      2016-04-01   10.00      9.98  -0.02
      2017-04-01   10.00     10.01   0.01
      2018-04-01   10.00      9.99  -0.01
      2019-04-01   10.00     10.00   0.00
      2020-04-01   10.00      9.98  -0.02
      2021-04-01   10.00     10.00   0.00

      Checked 12 of 12 visits.
      Mean error: -0.01
      Mean miss: 0.03 (0.32%)
      Nine in ten within: 0.07
      Course above every reading used: 6
      Course below every reading used: 4

      """

    rows = "Alpha,12.5,\n"
    expect run_on("twelve_winters", rows, "--check") == CommandResult { stdout }
  })
}

test "with one winter, no visit is checked" with scenarios {
  with_tool(() => {
    stdout = """
      Estimate: 200.00

      Pillow  Reading  Weight  Share
      Alpha    180.00    7500   7500
      Beta     260.00    2500   2500

      No pillow was left out.

      Weights and shares are in parts per 10,000.
      Fitted on 2 of 3 visits.

      Not checked  Reason
      2026-02-01   no estimate from other winters
      2026-03-01   no course reading
      2026-04-01   no estimate from other winters

      Checked 0 of 3 visits.

      """

    rows = "Alpha,180,\nBeta,260,\n"
    expect run_on("one_winter", rows, "--check") == CommandResult { stdout }
  })
}

test "a check leaves out the pillows that are excluded" with scenarios {
  with_tool(() => {
    stdout = """
      Estimate: 130.00

      Pillow  Reading  Weight  Share
      New      100.00    7000   7000
      Ridge    200.00    3000   3000

      Left out  Reason
      Old       excluded
      notes     excluded

      Weights and shares are in parts per 10,000.
      Fitted on 2 of 9 visits.

      Visit       Course  Estimate   Error
      2025-04-01  220.00    240.00   20.00
      2026-04-01  340.00    320.00  -20.00

      Not checked  Reason
      2021-02-01   lacks a pillow used today
      2021-04-01   lacks a pillow used today
      2022-04-01   lacks a pillow used today
      2023-02-01   lacks a pillow used today
      2023-04-01   lacks a pillow used today
      2024-02-01   lacks a pillow used today
      2024-04-01   lacks a pillow used today

      Checked 2 of 9 visits.
      Mean error: 0.00
      Mean miss: 20.00 (7.14%)
      Nine in ten within: 20.00
      Course above every reading used: 0
      Course below every reading used: 0

      """

    rows = "New,100,\nRidge,200,\nOld,0,\n"
    expect run_on("retired", rows, "--without Old --check --without notes")
      == CommandResult { stdout }
  })
}

test "with no estimate, a check changes nothing" with scenarios {
  with_tool(() => {
    rows = "Alpha,,\nBeta,-99.9,bad\nDana,90,\n"
    expect run_on("two_winters", rows, "--check --without Beta --without Beta") == no_estimate(
      "Left out  Reason\nAlpha     missing\nBeta      excluded\nDana      not in the archive\n"
    )
  })

  expect Fitter.fit_winters never called
}

test "with no snow at any visit, the weights are even and a check gives no percentage"
    with scenarios {
  with_tool(() => {
    stdout = """
      Estimate: 30.00

      Pillow  Reading  Weight  Share
      A         10.00    3334   3334
      B         20.00    3333   3333
      C         60.00    3333   3333

      No pillow was left out.

      Weights and shares are in parts per 10,000.
      Fitted on 2 of 2 visits.

      Visit       Course  Estimate  Error
      2025-05-01    0.00      0.00   0.00
      2026-05-01    0.00      0.00   0.00

      Checked 2 of 2 visits.
      Mean error: 0.00
      Mean miss: 0.00
      Nine in ten within: 0.00
      Course above every reading used: 0
      Course below every reading used: 0

      """

    expect run_on("no_snow", "A,10,\nB,20,\nC,60,\n", "--check") == CommandResult { stdout }
  })
}

test "a check measures the rounded estimates against the course's own readings" with scenarios {
  with_tool(() => {
    stdout = """
      Estimate: 210.00

      Pillow  Reading  Weight  Share
      Alpha    183.00    6632   6632
      Beta     262.50    3368   3368

      No pillow was left out.

      Weights and shares are in parts per 10,000.
      Fitted on 4 of 5 visits.

      Visit       Course  Estimate   Error
      2025-02-01  125.00    150.00   25.00
      2025-03-01  230.00    260.00   30.00
      2026-02-01  152.00    130.00  -22.00
      2026-03-01  262.50    240.00  -22.50

      Not checked  Reason
      2025-04-01   no course reading

      Checked 4 of 5 visits.
      Mean error: 2.63
      Mean miss: 24.88 (12.93%)
      Nine in ten within: 30.00
      Course above every reading used: 0
      Course below every reading used: 0

      """

    rows = "Alpha,183,\nBeta,262.5,\n"
    expect run_on("published", rows, "--check --round 10") == CommandResult { stdout }
  })
}

test "a check, a step and an excluded column work together" with scenarios {
  with_tool(() => {
    write_file("day.csv", "pillow,swe,flag\nA,100,\nB,200,\n")
    stdout = """
      Estimate: 140.00

      Pillow  Reading  Weight  Share
      A        100.00    6251   6251
      B        200.00    3749   3749

      Left out  Reason
      notes     excluded

      Weights and shares are in parts per 10,000.
      Fitted on 4 of 4 visits.

      Visit       Course  Estimate   Error
      2025-02-01  125.00    150.00   25.00
      2025-03-01  112.00    111.00   -1.00
      2026-02-01  150.00    130.00  -20.00
      2026-03-01  118.00    119.00    1.00

      Checked 4 of 4 visits.
      Mean error: 1.25
      Mean miss: 11.75 (9.31%)
      Nine in ten within: 25.00
      Course above every reading used: 0
      Course below every reading used: 0

      """

    expect run_command(
      "--archive testdata/noted_winters --check --round 10 --without notes day.csv"
    ) == CommandResult { stdout }
  })
}
