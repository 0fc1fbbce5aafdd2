// A module that gives no valid fit, and output that can't be written.
import server/scenarios { start_command, write_file }
import ../fitter { Fitter }
import ../main { no_estimate, refusal, run_on, with_tool }

test "refused weights exit with 3, and nothing is printed" with scenarios {
  Fitter.fit.answer_next(:malformed)
  with_tool(() => {
    expect run_on("gaps", "a,1,\n") == refusal(
      3,
      "the Python module didn't give a valid fit, with one weight for each pillow, none negative, a total of 10,000 and a possible count of visits",
    )
  })
}

test "lost output exits with 4, whatever was being printed" with scenarios {
  arguments = each(
    "--archive testdata/gaps day.csv",
    "--archive testdata/gaps day.csv --check",
    "--archive testdata/gaps no_estimate.csv",
    "--help",
    "-h",
    "--archive testdata/gaps day.csv --help",
  )
  with_tool(() => {
    write_file("day.csv", "pillow,swe,flag\na,1,\n")
    write_file("no_estimate.csv", "")
    process = start_command(arguments)
    process.close_output()
    expect process.wait_for_exit(1m) == 4
    expect process.stderr().starts_with("snow-course: the output is incomplete: ")
  })
}
