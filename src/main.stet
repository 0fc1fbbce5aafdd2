// Estimates a snow course's water equivalent from one day's readings of the pillows near it.
import cli
import grants
import io
import system
import ./check
import ./command_line { Options }
import ./estimate { estimate }
import ./fitter { BadArchive, NoValidWeights }
import ./left_out
import ./names
import ./readings { Day }
import ./report
import ./rounding

table Cause        | exit_code: u8 {
  no_usable_pillow | 1
  bad_input        | 2
  no_weights       | 3
  output_lost      | 4
}

type Failure { cause: Cause, message: Text }

fn read_day(file: cli.File?) -> Day {
  claim if succeeds {
    any io.Reader.read_all(_) returned bytes {
      any readings.parse(text) returned day { text == bytes and identical(result, day) }
    }
  }

  // It reads the file that it's given, or standard input if there's none.
  claim before io.reader_or_stdin(path) { identical(path, file?.path()) }

  // Text that could be read is refused only if parse refuses it.
  claim if fails {
    readings.parse failed _ or every io.Reader.read_all(_) returned bytes { bytes.utf8() is none }
  }

  bytes = io.reader_or_stdin(file?.path()).read_all() catch e {
    fail Failure { cause: :bad_input, message: "{e.unquoted()}" }
  }

  name = file?.text() else "standard input"
  text = bytes.utf8() else fail Failure { cause: :bad_input, message: "{name}: it isn't UTF-8" }
  readings.parse(text) catch e { fail Failure { cause: :bad_input, message: "{name}: {e}" } }
}

// Makes a call of the fitter, and words its failure for the user.
fn ask_fitter<T: Owned>(options: Options, call: fn() -> T fails BadArchive | NoValidWeights) -> T {
  call() catch e {
    fail match e {
      BadArchive(problem) => Failure {
        cause: :bad_input,
        message: "{options.archive.text()}: {problem.message}",
      }
      NoValidWeights(_) => Failure {
        cause: :no_weights,
        message: "the Python module didn't give a valid fit, with one weight for each pillow, none negative, a total of 10,000 and a possible count of visits",
      }
    }
  }
}

fn print(text: Str) {
  io.write_stdout(text) catch e {
    fail Failure { cause: :output_lost, message: "the output is incomplete: {e}" }
  }
}

// True if the run's day and fit have a name that's alike to one of the archive's.
spec fn are_names_alike() -> Bool {
  any readings.parse(_) returned day {
    any fitter.fit(_, _) returned fit { not names.none_are_alike(fit.weights, day) }
  }
}

// True if the run's day was refused, one of its fits failed or two names are alike.
spec fn is_input_unusable() -> Bool {
  read_day failed _ or fitter.fit failed _ or fitter.fit_winters failed _ or are_names_alike()
}

fn run(options: Options) {
  // Nothing is printed until the day has been read and the fit accepted.
  claim before io.write_stdout(_) { readings.parse returned _ and fitter.fit returned _ }
  claim never uses Console except [io.write_stdout]

  // Nor is anything printed if a name is alike to one of the archive's.
  claim before io.write_stdout(_) { not are_names_alike() }

  // The day is read from where the user said.
  claim before read_day(file) { identical(file, options.day) }

  // Every fit is asked to exclude the pillows that the user named.
  claim before fitter.fit(_, excluded) { excluded == options.excluded() }
  claim before fitter.fit_winters(_, excluded) { excluded == options.excluded() }

  // The winters are fitted only for a check of an estimate, and nothing is printed if that fails.
  claim before fitter.fit_winters(_, _) {
    options.check and any readings.parse(_) returned day {
      any fitter.fit(_, _) returned fit { estimate(fit.weights, day) is not none }
    }
  }

  claim if fitter.fit_winters failed _ { fails and io.write_stdout never called }

  // Input is blamed only if it's unusable, and output only if it couldn't be written.
  claim if fails Failure { cause: :bad_input | :no_weights, .. } { is_input_unusable() }
  claim if fails Failure { cause: :output_lost, .. } { io.write_stdout failed _ }

  // Nothing else makes it fail, apart from there being no estimate.
  claim if fails and not (fails Failure { cause: :no_usable_pillow, .. }) {
    is_input_unusable() or io.write_stdout failed _
  }

  // The report is made from that day and that fit, with the estimate rounded to the user's step.
  claim if succeeds and not options.check {
    any readings.parse(_) returned day {
      any fitter.fit(_, _) returned fit {
        estimate(fit.weights, day) is some(found)
          and io.printed() == report.text(
            rounding.to_step(found, options.round),
            left_out.list(fit.weights, day),
            fit,
          )
      }
    }
  }

  // So is a check, along with the winters' fits.
  claim if succeeds and options.check {
    any readings.parse(_) returned day {
      any fitter.fit(_, _) returned fit {
        estimate(fit.weights, day) is some(found)
          and last fitter.fit_winters returned winters
          and io.printed() == report.text_with_check(
            rounding.to_step(found, options.round),
            left_out.list(fit.weights, day),
            fit,
            check.try_visits(winters, day, found.shares.map(share => share.pillow), options.round),
          )
      }
    }
  }

  // If there's no estimate, the pillows left out are all that's printed.
  claim if fails Failure { cause: :no_usable_pillow, .. } {
    any readings.parse(_) returned day {
      any fitter.fit(_, _) returned fit {
        estimate(fit.weights, day) is none
          and io.printed() == report.left_out_table(left_out.list(fit.weights, day))
      }
    }
  }

  day = read_day(options.day)
  archive = options.archive.path()
  fit = ask_fitter(options, () => fitter.fit(grants.readable(archive), options.excluded()))
  if names.find_alike(fit.weights, day) is some(pair) {
    fail Failure { cause: :bad_input, message: "{pair}" }
  }

  unused = left_out.list(fit.weights, day)
  found = estimate(fit.weights, day).map(exact => rounding.to_step(exact, options.round)) else {
    print(report.left_out_table(unused))
    fail Failure {
      cause: :no_usable_pillow,
      message: "there's no estimate, since no pillow that has weight has a good reading",
    }
  }

  if not options.check {
    print(report.text(found, unused, fit))
    return
  }

  winters =
    ask_fitter(options, () => fitter.fit_winters(grants.readable(archive), options.excluded()))
  used_today = found.shares.map(share => share.pillow)
  outcomes = check.try_visits(winters, day, used_today, options.round)
  print(report.text_with_check(found, unused, fit, outcomes))
}

fn Failure.report(self) -> u8 {
  io.report(@cause.exit_code, "snow-course: {system.unquoted_line(@message)}")
}

fn main() -> u8 {
  options = command_line.read() catch e {
    if e.reason is not :help { return cli.report(e) }
    print(e.help.map(line => "{line}\n").join("")) catch failure { return failure.report() }
    return 0
  }

  run(options) catch failure { return failure.report() }
  0
}
