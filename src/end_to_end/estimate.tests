// The day's report, and which pillows are fitted.
import server/scenarios { CommandResult, run_command, write_file }
import ../main { no_estimate, run_on, with_tool }

test "it prints the estimate, the shares and the pillows left out" with scenarios {
  with_tool(() => {
    stdout = """
      Estimate: 130.15

      Pillow  Reading  Weight  Share
      a        100.00    7000   7000
      b        200.50    3000   3000

      Left out  Reason
      dead      too few visits to fit
      new       not in the archive

      Weights and shares are in parts per 10,000.
      Fitted on 2 of 5 visits.

      """

    expect run_on("gaps", "new,1,\nb,200.5,ok\na,100,\ndead,999,\n") == CommandResult { stdout }
  })
}

test "a bad pillow's weight goes to the other" with scenarios {
  with_tool(() => {
    write_file("day.csv", "pillow,swe,flag\na,100,bad\nb,200.5,\n")
    stdout = """
      Estimate: 200.50

      Pillow  Reading  Weight  Share
      b        200.50    3000  10000

      Left out  Reason
      a         flagged bad
      dead      missing

      Weights and shares are in parts per 10,000.
      Fitted on 2 of 5 visits.

      """

    expect run_command("--archive testdata/gaps day.csv") == CommandResult { stdout }
  })
}

test "with no usable pillow, it gives the reasons and no estimate" with scenarios {
  with_tool(() => {
    expect run_on("gaps", "a,100,bad\ndead,5,\n") == no_estimate(
      "Left out  Reason\na         flagged bad\nb         missing\ndead      too few visits to fit\n"
    )
  })
}

test "a pillow that's new at the last visit doesn't cost the others their record" with scenarios {
  with_tool(() => {
    stdout = """
      Estimate: 200.00

      Pillow     Reading  Weight  Share
      Gin Flat    180.00    7500   7500
      Ostrander   260.00    2500   2500

      Left out  Reason
      Tenaya    too few visits to fit
      Dana      not in the archive

      Weights and shares are in parts per 10,000.
      Fitted on 5 of 5 visits.

      """

    rows = "Gin Flat,180,\nOstrander,260,ok\nTenaya,300,\nDana,90,\n"
    expect run_on("new_pillow", rows) == CommandResult { stdout }
  })
}

test "a pillow is kept if it leaves half of the longest record" with scenarios {
  with_tool(() => {
    stdout = """
      Estimate: 120.00

      Pillow  Reading  Weight  Share
      Alpha    100.00    6000   6000
      Beta     150.00    4000   4000

      Left out  Reason
      Gamma     too few visits to fit

      Weights and shares are in parts per 10,000.
      Fitted on 3 of 7 visits.

      """

    rows = "Alpha,100,\nBeta,150,\nGamma,500,\n"
    expect run_on("half_record", rows) == CommandResult { stdout }
  })
}

test "a pillow is kept if it leaves ten visits, but not nine" with scenarios {
  with_tool(() => {
    stdout = """
      Estimate: 130.00

      Pillow  Reading  Weight  Share
      Alpha    100.00    7000   7000
      Beta     200.00    3000   3000

      Left out  Reason
      Gamma     too few visits to fit

      Weights and shares are in parts per 10,000.
      Fitted on 10 of 24 visits.

      """

    rows = "Alpha,100,\nBeta,200,\nGamma,50,\n"
    expect run_on("ten_visits", rows) == CommandResult { stdout }
  })
}

test "the first name wins a tie of records, and a later pillow can still be kept" with scenarios {
  with_tool(() => {
    stdout = """
      Estimate: 70.50

      Pillow  Reading  Weight  Share
      Alpha     60.00    5000   5000
      Gamma     81.00    5000   5000

      Left out  Reason
      Beta      too few visits to fit

      Weights and shares are in parts per 10,000.
      Fitted on 1 of 4 visits.

      """

    rows = "Alpha,60,\nBeta,500,\nGamma,81,\n"
    expect run_on("tied_records", rows) == CommandResult { stdout }
  })
}

test "a pillow that's set aside gives no estimate, and is still missing or bad" with scenarios {
  with_tool(() => {
    stdout = """
      Left out    Reason
      Dana        flagged bad
      Gin Flat    missing
      Ostrander   flagged bad
      Tenaya      too few visits to fit
      White Wolf  too few visits to fit

      """

    rows = "Gin Flat,,\nOstrander,-99.9,bad\nDana,0,bad\nTenaya,300,\nWhite Wolf,280,\n"
    expect run_on("three_new_pillows", rows) == no_estimate(stdout)
  })
}
