// Helpers for the tests in end_to_end/, which has a file for each subject. Those run the real main,
// and the real Python module on the archives in testdata/.
import server/scenarios { CommandResult, run_command }

pub fn with_tool(scene: fn()) { scenarios.run(main, autostart: false, files: [], scene) }

// Runs on the archive in testdata/FOLDER, with these rows of the day's readings on standard input.
pub fn run_on(folder: Str, rows: Str, options: Str = "") -> CommandResult {
  run_command("--archive testdata/{folder} {options}", input: "pillow,swe,flag\n{rows}")
}

pub fn refusal(exit_code: u8, message: Str) -> CommandResult {
  CommandResult { exit_code, stderr: "snow-course: {message}\n" }
}

// A day with no estimate prints just the table of pillows left out.
pub fn no_estimate(left_out_table: Str) -> CommandResult {
  CommandResult {
    ..refusal(1, "there's no estimate, since no pillow that has weight has a good reading"),
    stdout: left_out_table,
  }
}
