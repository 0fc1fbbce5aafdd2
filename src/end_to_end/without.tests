// --without, which excludes a pillow.
import server/scenarios { CommandResult }
import ../main { refusal, run_on, with_tool }

test "a retired pillow and a column of notes can be excluded" with scenarios {
  with_tool(() => {
    stdout = """
      Estimate: 130.00

      Pillow  Reading  Weight  Share
      New      100.00    7000   7000
      Ridge    200.00    3000   3000

      Left out  Reason
      Old       excluded
      notes     excluded

      Weights and shares are in parts per 10,000.
      Fitted on 2 of 9 visits.

      """

    rows = "New,100,\nRidge,200,\nOld,0,\n"
    expect run_on("retired", rows, "--without Old --without notes --without Old")
      == CommandResult { stdout }
    expect run_on("retired", rows, "--without notes").stdout.starts_with("Estimate: 0.00\n")
  })
}

test "only a pillow of the archive can be excluded, by its exact name" with scenarios {
  name = each("beta", "Dana", "date", "course", "-x")
  with_tool(() => {
    expect run_on("two_winters", "Alpha,100,\nBeta,300,\nDana,1,\n", "--without {name}")
      == refusal(2, "testdata/two_winters: there's no pillow named \"{name}\" to exclude")
  })
}

test "a misspelled name to exclude is reported before the notes that it leaves in" with scenarios {
  with_tool(() => {
    expect run_on("notes", "A,100,\nB,200,\n", "--without Notes")
      == refusal(2, `testdata/notes: there's no pillow named "Notes" to exclude`)
  })
}

test "excluding a pillow doesn't excuse its row, an alike name or a lack of records"
    with scenarios {
  with_tool(() => {
    expect run_on("two_winters", "Alpha,100,\nBeta,1,odd\n", "--without Beta")
      == refusal(2, "standard input: line 3: the flag must be ok, bad or blank")
    expect run_on("two_winters", "Alpha,100,\nbeta,1,\n", "--without Beta")
      == refusal(2, `the day's "beta" and the archive's "Beta" differ only in spaces or capitals`)
    expect run_on("respelled", "Gin Flat,180,\nOstrander,260,\n", "--without GinFlat")
      == refusal(2, `the archive's "Gin Flat" and "GinFlat" differ only in spaces or capitals`)
    expect run_on("two_winters", "Alpha,100,\n", "--without Alpha --without Beta") == refusal(
      2,
      "testdata/two_winters: no .csv file has a visit with good readings of the course and a pillow that isn't excluded",
    )
  })
}
