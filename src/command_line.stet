// snow-course --archive FOLDER [--check] [--round STEP] [--without NAME]... [READINGS]
import cli
import ./rounding { Step }

// Estimates a snow course's water equivalent from nearby pillows.
pub data Options {
  archive: cli.File,           // the course's past paired readings, as CSV files
  check: Bool,                 // also try today's pillows on past visits
  round: Step = 0.01,          // round estimates to a multiple of STEP, within the readings used
  without: List<cli.AnyText>,  // exclude this pillow of the archive
  day: cli.File?,              // one day's CSV of pillow, swe and flag (default: standard input)
}

// The archive has to stay an option. If it were an operand, Python would be granted the readings
// too.
pub Options is cli.Cli {
  archive as "--archive FOLDER",
  round as "--round STEP",
  without as "--without NAME",
  day as "READINGS"
}

// When you add an option that takes a value, add it here too, or its value could be counted as a
// second --archive. A test compares this list with the help.
pub const options_with_values: List<Text> = ["--archive", "--round", "--without"]

pub fn Options.excluded(self) -> List<Text> { @without.map(name => name.text()) }

// cli.read keeps the last of a repeated option, and can't refuse repeats of just one. A List of
// folders wouldn't do, since what Python is granted has to come straight from an option.
fn count_archives() -> Size {
  var count: Size = 0, is_value = false
  for argument in Env.args() {
    if is_value {
      is_value = false
      continue
    }

    if argument == "--" { break }
    if argument == "--archive" or argument.starts_with("--archive=") { count += 1 }
    is_value = options_with_values.any(option => argument == option)
  }

  count
}

// A request for help is a failure too, and the caller has to print it. If the library did, it would
// choose the exit code for lost output.
pub fn read() -> Options {
  options = cli.read<Options>("snow-course", prints_help: false)
  if count_archives() > 1 {
    fail cli.invalid("snow-course", "--archive can only be given once")
  }

  options
}
