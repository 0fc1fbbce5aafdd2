// --round, which rounds the estimate to a step.
import server/scenarios { CommandResult }
import ../main { no_estimate, refusal, run_on, with_tool }

test "the estimate is rounded to the step, and the readings aren't" with scenarios {
  with_tool(() => {
    stdout = """
      Estimate: 219.00

      Pillow  Reading  Weight  Share
      Alpha    205.00    7500   7500
      Beta     262.36    2500   2500

      No pillow was left out.

      Weights and shares are in parts per 10,000.
      Fitted on 2 of 2 visits.

      """

    rows = "Alpha,205,\nBeta,262.36,\n"
    expect run_on("two_visits", rows, "--round 1") == CommandResult { stdout }
  })
}

test "a step may be a fraction, and changes no share" with scenarios {
  with_tool(() => {
    stdout = """
      Estimate: 12.00

      Pillow  Reading  Weight  Share
      Alpha     11.20    5000   6667
      Beta      14.30    2500   3333

      Left out  Reason
      Gamma     flagged bad

      Weights and shares are in parts per 10,000.
      Fitted on 3 of 3 visits.

      """

    rows = "Alpha,11.2,\nBeta,14.3,\nGamma,-99.9,bad\n"
    expect run_on("inches", rows, "--round 0.5") == CommandResult { stdout }
  })
}

test "rounding starts from the printed estimate, and halfway goes up" with scenarios {
  with_tool(() => {
    stdout = """
      Estimate: 215.00

      Pillow  Reading  Weight  Share
      Alpha    200.00    7500   7500
      Beta     249.98    2500   2500

      No pillow was left out.

      Weights and shares are in parts per 10,000.
      Fitted on 2 of 2 visits.

      """

    rows = "Alpha,200,\nBeta,249.98,\n"
    expect run_on("two_visits", rows, "--round 5") == CommandResult { stdout }
  })
}

test "an estimate is rounded when a pillow is excluded" with scenarios {
  with_tool(() => {
    stdout = """
      Estimate: 12.00

      Pillow  Reading  Weight  Share
      Alpha     11.20    6000   6000
      Gamma     13.10    4000   4000

      Left out  Reason
      Beta      excluded

      Weights and shares are in parts per 10,000.
      Fitted on 3 of 3 visits.

      """

    rows = "Alpha,11.2,\nBeta,14.3,\nGamma,13.1,\n"
    expect run_on("inches", rows, "--without Beta --round 0.1") == CommandResult { stdout }
  })
}

test "rounding doesn't take the estimate past the readings that were used" with scenarios {
  (rows, swe) = each(
    ("Alpha,11.2,\nBeta,11.4,\nGamma,1,bad\nDana,1,\n", "11.20"),
    ("Alpha,11.6,\nBeta,11.8,\nGamma,99,bad\nDana,99,\n", "11.80"),
    ("Beta,14.3,\n", "14.30"),
  )
  with_tool(() => {
    expect run_on("inches", rows, "--round 1").stdout.starts_with("Estimate: {swe}\n")
  })
}

test "an estimate from one pillow is its reading, whatever the step" with scenarios {
  with_tool(() => {
    stdout = """
      Estimate: 183.40

      Pillow  Reading  Weight  Share
      Alpha    183.40    7500  10000

      Left out  Reason
      Beta      missing

      Weights and shares are in parts per 10,000.
      Fitted on 2 of 2 visits.

      """

    expect run_on("two_visits", "Alpha,183.4,\n", "--round 1") == CommandResult { stdout }
  })
}

test "a step is written as a reading is" with scenarios {
  step = each(".5", "0.500", "+0.5", "5e-1")
  with_tool(() => {
    result = run_on("two_visits", "Alpha,205,\nBeta,262.36,\n", "--round {step}")
    expect result.stdout.starts_with("Estimate: 219.50\n")
  })
}

test "with no estimate, a step changes nothing" with scenarios {
  with_tool(() => {
    expect run_on("two_visits", "Alpha,,\nBeta,250,bad\n", "--round 1")
      == no_estimate("Left out  Reason\nAlpha     missing\nBeta      flagged bad\n")
  })
}

test "any other step is refused, whatever the day has" with scenarios {
  rows = each("Alpha,205,\nBeta,262.36,\n", "Alpha,,\nBeta,250,bad\n", "Alpha,x,\n")
  with_tool(() => {
    for step in ["0", "0.00", "-1"] {
      expect run_on("two_visits", rows, "--round {step}")
        == refusal(2, "--round: has to be above zero (see --help)")
    }

    for step in ["0.125", "0.001", "mm", "5mm", "NaN", "", "92233720368547758.08"] {
      expect run_on("two_visits", rows, "--round={step}")
        == refusal(2, "--round has to be a number with at most 2 decimal places (see --help)")
    }
  })
}
