// The help, and options that are repeated.
import server/scenarios { CommandResult, run_command, write_file }
import ../command_line
import ../main { refusal, run_on, with_tool }

test "the help lists the options" with scenarios {
  option = each("--help", "-h")
  with_tool(() => {
    stdout = """
      usage: snow-course [options] [READINGS]
      Estimates a snow course's water equivalent from nearby pillows.
        READINGS          one day's CSV of pillow, swe and flag (default: standard input)
        --archive FOLDER  the course's past paired readings, as CSV files (required)
        --check           also try today's pillows on past visits
        --round STEP      round estimates to a multiple of STEP, within the readings used (0.01 by default)
        --without NAME    exclude this pillow of the archive (can be repeated)
        -h, --help

      """

    expect run_command(option) == CommandResult { stdout }
  })
}

test "options_with_values has just the options that the help shows with a value" with scenarios {
  with_tool(() => {
    var shown = List<Text>()
    for line in run_command("--help").stdout.lines() {
      // An option's line begins as "-o, --out FILE" does, and two spaces end that column.
      (usage, _) = line.trim().cut_text("  ")
      words = usage.words().list()
      if usage.starts_with("-") and not words[words.size - 1].starts_with("-") {
        for name in words[..words.size - 1] { shown.push(name.trim_suffix(",")) }
      }
    }

    expect shown == command_line.options_with_values
  })
}

test "a second archive doesn't replace the first" with scenarios {
  with_tool(() => {
    expect run_on("two_winters", "Alpha,100,\nBeta,200,\n", "--archive testdata/two_visits")
      == refusal(2, "--archive can only be given once (see --help)")
  })
}

test "an archive that's named twice is refused, however the command line is spelled"
    with scenarios {
  first = each("--archive testdata/two_visits", "--archive=testdata/two_visits", "--archive x")
  second = each("--archive testdata/two_visits", "--archive=testdata/inches")
  others = each(
    "",
    "day.csv",
    "--check --check --round 1 --round 5",
    "--without --",
    "--without --without",
  )
  arguments = each(
    "{others} {first} {second}",
    "{first} {others} {second}",
    "{first} {second} {others} {second}",
  )
  with_tool(() => {
    write_file("day.csv", "pillow,swe,flag\nAlpha,100,\n")
    expect run_command(arguments) == refusal(2, "--archive can only be given once (see --help)")
  })
}

test "a pillow or a file that's called --archive isn't a second archive" with scenarios {
  name = each("--archive", "--archive=x")
  with_tool(() => {
    expect run_on("two_visits", "", "--without {name}")
      == refusal(2, "testdata/two_visits: there's no pillow named \"{name}\" to exclude")

    write_file(name, "pillow,swe,flag\nAlpha,100,\n")
    expect run_on("two_visits", "", "-- {name}").stdout.starts_with("Estimate: 100.00\n")
  })
}

test "a pillow that's called --archive can be excluded" with scenarios {
  with_tool(() => {
    stdout = """
      Estimate: 130.00

      Pillow  Reading  Weight  Share
      A        100.00    7500   7500
      B        200.00    2500   2500

      Left out   Reason
      --archive  excluded

      Weights and shares are in parts per 10,000.
      Fitted on 2 of 2 visits.

      """

    arguments = "--archive=testdata/odd_name --without --archive --round mm --round 10"
    expect run_command(arguments, input: "pillow,swe,flag\nA,100,\nB,200,\n")
      == CommandResult { stdout }
  })
}

test "the other options may be repeated, and only the last step is read" with scenarios {
  first_step = each("5", "0", "mm")
  with_tool(() => {
    rows = "Alpha,205,\nBeta,262.36,\n"
    once = run_on("two_visits", rows, "--check --round 1")
    expect once.stdout.starts_with("Estimate: 219.00\n")
    expect run_on("two_visits", rows, "--check --round {first_step} --check --round 1") == once
  })
}
