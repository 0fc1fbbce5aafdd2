// These tests run the real main, and the real Python module on the archives in testdata/.
import server/scenarios { CommandResult, run_command, start_command, write_file }
import ./fitter { Fitter }

// The weights fitted to this archive are 7000 for a, 3000 for b and 0 for dead.
const archive = "--archive testdata/gaps"

fn with_tool(scene: fn()) { scenarios.run(main, autostart: false, files: [], scene) }

fn run_day(rows: Str) -> CommandResult { run_command(archive, input: "pillow,swe,flag\n{rows}") }

fn refusal(exit_code: u8, message: Str) -> CommandResult {
  CommandResult { exit_code, stderr: "snow-course: {message}\n" }
}

test "it prints the estimate, the shares and the pillows left out" with scenarios {
  with_tool(() => {
    stdout = """
      Estimate: 130.15

      Pillow  Reading  Weight  Share
      a        100.00    7000   7000
      b        200.50    3000   3000

      Left out  Reason
      dead      its fitted weight is zero
      new       not in the archive

      Weights and shares are in parts per 10,000.
      Fitted on 2 of 5 visits.

      """

    expect run_day("new,1,\nb,200.5,ok\na,100,\ndead,999,\n") == CommandResult { stdout }
  })
}

test "a bad pillow's weight goes to the other" with scenarios {
  with_tool(() => {
    write_file("day.csv", "pillow,swe,flag\na,100,bad\nb,200.5,\n")
    stdout = """
      Estimate: 200.50

      Pillow  Reading  Weight  Share
      b        200.50    3000  10000

      Left out  Reason
      a         flagged bad
      dead      missing

      Weights and shares are in parts per 10,000.
      Fitted on 2 of 5 visits.

      """

    expect run_command("{archive} day.csv") == CommandResult { stdout }
  })
}

test "with no usable pillow, it gives the reasons and no estimate" with scenarios {
  with_tool(() => {
    expect run_day("a,100,bad\ndead,5,\n") == CommandResult {
      ..refusal(1, "there's no estimate, since no pillow that has weight has a good reading"),
      stdout: "Left out  Reason\na         flagged bad\nb         missing\ndead      its fitted weight is zero\n",
    }
  })
}

test "bad input exits with 2, and says where the fault is" with scenarios {
  with_tool(() => {
    expect run_command("{archive} x") == refusal(2, "x: no such file or folder")
    expect run_day("a,1,\na,2,\n")
      == refusal(2, "standard input: line 3: this pillow is listed twice")

    write_file("day.csv", [0xff])
    expect run_command("{archive} day.csv") == refusal(2, "day.csv: it isn't UTF-8")
    expect run_command("--archive testdata/no_pairs", input: "pillow,swe,flag\n") == refusal(
      2,
      "testdata/no_pairs: no .csv file has a visit with good readings of the course and a pillow",
    )
  })
}

test "refused weights exit with 3, and nothing is printed" with scenarios {
  Fitter.fit.answer_next(:malformed)
  with_tool(() => {
    expect run_day("a,1,\n") == refusal(
      3,
      "the Python module didn't give a valid fit, with one weight for each pillow, none negative, a total of 10,000 and a possible count of visits",
    )
  })
}

test "lost output exits with 4" with scenarios {
  with_tool(() => {
    write_file("day.csv", "pillow,swe,flag\na,1,\n")
    process = start_command("{archive} day.csv")
    process.close_output()
    expect process.wait_for_exit(1m) == 4
  })
}
