// Helpers for the tests in end_to_end/, which has a file for each subject. Those run the real main,
// and the real Python module on the archives in testdata/.
import server/scenarios { CommandResult, run_command, start_command, write_file }
import ./fitter { Fitter }

pub fn with_tool(scene: fn()) { scenarios.run(main, autostart: false, files: [], scene) }

// Runs on the archive in testdata/FOLDER, with these rows of the day's readings on standard input.
pub fn run_on(folder: Str, rows: Str, options: Str = "") -> CommandResult {
  run_command("--archive testdata/{folder} {options}", input: "pillow,swe,flag\n{rows}")
}

pub fn refusal(exit_code: u8, message: Str) -> CommandResult {
  CommandResult { exit_code, stderr: "snow-course: {message}\n" }
}

// A day with no estimate prints just the table of pillows left out.
pub fn no_estimate(left_out_table: Str) -> CommandResult {
  CommandResult {
    ..refusal(1, "there's no estimate, since no pillow that has weight has a good reading"),
    stdout: left_out_table,
  }
}

test "a second archive doesn't replace the first" with scenarios {
  with_tool(() => {
    expect run_on("two_winters", "Alpha,100,\nBeta,200,\n", "--archive testdata/two_visits")
      == refusal(2, "--archive can only be given once (see --help)")
  })
}

test "an archive that's named twice is refused, however the command line is spelled"
    with scenarios {
  first = each("--archive testdata/two_visits", "--archive=testdata/two_visits", "--archive x")
  second = each("--archive testdata/two_visits", "--archive=testdata/inches")
  others = each(
    "",
    "day.csv",
    "--check --check --round 1 --round 5",
    "--without --",
    "--without --without",
  )
  arguments = each(
    "{others} {first} {second}",
    "{first} {others} {second}",
    "{first} {second} {others} {second}",
  )
  with_tool(() => {
    write_file("day.csv", "pillow,swe,flag\nAlpha,100,\n")
    expect run_command(arguments) == refusal(2, "--archive can only be given once (see --help)")
  })
}

test "a pillow or a file that's called --archive isn't a second archive" with scenarios {
  name = each("--archive", "--archive=x")
  with_tool(() => {
    expect run_on("two_visits", "", "--without {name}")
      == refusal(2, "testdata/two_visits: there's no pillow named \"{name}\" to exclude")

    write_file(name, "pillow,swe,flag\nAlpha,100,\n")
    expect run_on("two_visits", "", "-- {name}").stdout.starts_with("Estimate: 100.00\n")
  })
}

test "the other options may be repeated, and only the last step is read" with scenarios {
  first_step = each("5", "0", "mm")
  with_tool(() => {
    rows = "Alpha,205,\nBeta,262.36,\n"
    once = run_on("two_visits", rows, "--check --round 1")
    expect once.stdout.starts_with("Estimate: 219.00\n")
    expect run_on("two_visits", rows, "--check --round {first_step} --check --round 1") == once
  })
}

test "refused weights exit with 3, and nothing is printed" with scenarios {
  Fitter.fit.answer_next(:malformed)
  with_tool(() => {
    expect run_on("gaps", "a,1,\n") == refusal(
      3,
      "the Python module didn't give a valid fit, with one weight for each pillow, none negative, a total of 10,000 and a possible count of visits",
    )
  })
}

test "lost output exits with 4, whatever was being printed" with scenarios {
  arguments = each(
    "--archive testdata/gaps day.csv",
    "--archive testdata/gaps day.csv --check",
    "--archive testdata/gaps no_estimate.csv",
    "--help",
    "-h",
    "--archive testdata/gaps day.csv --help",
  )
  with_tool(() => {
    write_file("day.csv", "pillow,swe,flag\na,1,\n")
    write_file("no_estimate.csv", "")
    process = start_command(arguments)
    process.close_output()
    expect process.wait_for_exit(1m) == 4
    expect process.stderr().starts_with("snow-course: the output is incomplete: ")
  })
}

test "the help lists the options" with scenarios {
  option = each("--help", "-h")
  with_tool(() => {
    stdout = """
      usage: snow-course [options] [READINGS]
      Estimates a snow course's water equivalent from nearby pillows.
        READINGS          one day's CSV of pillow, swe and flag (default: standard input)
        --archive FOLDER  the course's past paired readings, as CSV files (required)
        --check           also try today's pillows on past visits
        --round STEP      round estimates to a multiple of STEP, within the readings used (0.01 by default)
        --without NAME    exclude this pillow of the archive (can be repeated)
        -h, --help

      """

    expect run_command(option) == CommandResult { stdout }
  })
}

test "a pillow that's called --archive can be excluded" with scenarios {
  with_tool(() => {
    stdout = """
      Estimate: 130.00

      Pillow  Reading  Weight  Share
      A        100.00    7500   7500
      B        200.00    2500   2500

      Left out   Reason
      --archive  excluded

      Weights and shares are in parts per 10,000.
      Fitted on 2 of 2 visits.

      """

    arguments = "--archive=testdata/odd_name --without --archive --round mm --round 10"
    expect run_command(arguments, input: "pillow,swe,flag\nA,100,\nB,200,\n")
      == CommandResult { stdout }
  })
}

test "options_with_values has just the options that the help shows with a value" with scenarios {
  with_tool(() => {
    var shown = List<Text>()
    for line in run_command("--help").stdout.lines() {
      // An option's line begins as "-o, --out FILE" does, and two spaces end that column.
      (usage, _) = line.trim().cut_text("  ")
      words = usage.words().list()
      if usage.starts_with("-") and not words[words.size - 1].starts_with("-") {
        for name in words[..words.size - 1] { shown.push(name.trim_suffix(",")) }
      }
    }

    expect shown == command_line.options_with_values
  })
}
