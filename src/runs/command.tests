// Runs the real main on a simulated machine. The other files in this folder use it to test one
// subject each, and src/main.tests to test a run as a whole.
import server/scenarios { CommandResult, run_command }
import /src/main

// The last four required lines of a claim. The defaults suit a test that isn't about timing.
pub fn limit_lines(
  deadline: Int = 2000,
  attempt: Int = 1000,
  tries: Int = 2,
  since: Str = "2024-05-01T00:00",
) -> Text {
  "since {since}\ndeadline {deadline}\nattempt {attempt}\ntries {tries}\n"
}

// This has only the required lines, with one depot and one word.
pub const shortest_claim =
  "depots a\nwords hat\n{limit_lines(deadline: 300, attempt: 300, tries: 1)}"

// Installs the program, with the script in s.txt.
pub fn with_scenario(script: Str, scene: fn()) {
  scenarios.run(main.main, autostart: false, files: [("s.txt", script)], scene)
}

pub fn expect_result(input: Str, script: Str, expected: CommandResult) {
  with_scenario(script, () => { expect run_command("s.txt", input: input) == expected })
}

// These are the ways that a run can end. Each adds the last LF to `output`, and `errors` are the
// lines of standard error.
pub fn complete(output: Str) -> CommandResult { CommandResult { stdout: "{output}\n" } }

pub fn partial(output: Str, errors: [Str]) -> CommandResult {
  CommandResult { exit_code: 1, stdout: "{output}\n", stderr: "{errors.join("\n")}\n" }
}

pub fn nothing(output: Str, errors: [Str]) -> CommandResult {
  CommandResult { ..partial(output, errors), exit_code: 3 }
}

pub fn refused(message: Str) -> CommandResult {
  CommandResult { exit_code: 2, stderr: "{message}\n" }
}
