// Reading the archive, and its faults.
import server/scenarios { CommandResult, run_command }
import ../main { refusal, run_on, with_tool }

test "a file may have just a header, and one that's ignored may be empty" with scenarios {
  with_tool(() => {
    stdout = """
      Estimate: 125.00

      Pillow  Reading  Weight  Share
      A        100.00    7500   7500
      B        200.00    2500   2500

      No pillow was left out.

      Weights and shares are in parts per 10,000.
      Fitted on 2 of 2 visits.

      """

    expect run_on("no_visits_yet", "A,100,\nB,200,") == CommandResult { stdout }
  })
}

test "both files may be a spreadsheet's export, with the columns in any order" with scenarios {
  with_tool(() => {
    stdout = """
      Estimate: 125.00

      Pillow  Reading  Weight  Share
      A        100.00    7500   7500
      B        200.00    2500   2500

      No pillow was left out.

      Weights and shares are in parts per 10,000.
      Fitted on 2 of 2 visits.

      """

    input = "\u{feff}flag,note,swe,pillow\r\n\r\nok,\"icy, late\",100,A\r\n,,200, B \r\n"
    expect run_command("--archive testdata/spreadsheet", input) == CommandResult { stdout }
  })
}

test "a note may begin with a space and a quote mark, inside its own quotes" with scenarios {
  with_tool(() => {
    input = """
      pillow,swe,flag,notes
      A,100,," ""wet"" snow"
      B,200,,"\"\""

      """

    stdout = """
      Estimate: 125.00

      Pillow  Reading  Weight  Share
      A        100.00    7500   7500
      B        200.00    2500   2500

      Left out  Reason
      notes     excluded

      Weights and shares are in parts per 10,000.
      Fitted on 2 of 2 visits.

      """

    expect run_command("--archive testdata/quoted_notes --without notes", input)
      == CommandResult { stdout }
  })
}

test "an archive with nothing to fit on exits with 2" with scenarios {
  with_tool(() => {
    expect run_on("no_pairs", "") == refusal(
      2,
      "testdata/no_pairs: no .csv file has a visit with good readings of the course and a pillow",
    )
  })
}

test "an empty file in the archive doesn't drop a winter" with scenarios {
  with_tool(() => {
    expect run_on("failed_copy", "A,100,\nB,200,\n")
      == refusal(2, "testdata/failed_copy: 2024.csv: it's empty, or has only blank rows")
  })
}

test "of two faults in the archive, the earlier file's is reported" with scenarios {
  with_tool(() => {
    expect run_on("two_faults", "A,100,\nB,200,\n") == refusal(
      2,
      "testdata/two_faults: 2025.csv: line 3: B must be a number from 0 up with at most two decimals, bad or blank",
    )
  })
}

test "a stray quote in the archive is blamed on its own line" with scenarios {
  with_tool(() => {
    expect run_on("stray_quote", "Gin Flat,180,\nOstrander,260,\n")
      == refusal(2, "testdata/stray_quote: 2026.csv: line 3: unexpected end of data")
  })
}

test "ditto marks in the archive don't swallow a visit" with scenarios {
  with_tool(() => {
    expect run_on("ditto_marks", "A,100,\nB,200,\n", "--without notes")
      == refusal(2, "testdata/ditto_marks: visits.csv: line 3: a cell holds a line break")
  })
}

test "a space outside a note's quotes is refused" with scenarios {
  with_tool(() => {
    expect run_on("space_before_quote", "A,100,\nB,200,\n", "--without notes") == refusal(
      2,
      "testdata/space_before_quote: visits.csv: line 3: a quoted cell can't have a space before its opening quote",
    )
  })
}
