// Runs the real main on a simulated machine, for the tests in commands/.
import server/scenarios { CommandResult, run_command }

pub const forest: [u8] = embed "../examples/forest.txt"

// The machine starts with just the file forest.txt.
pub fn with_tool(scene: fn()) {
  scenarios.run(main, autostart: false, files: [("forest.txt", forest.utf8_lossy())], scene)
}

// Runs a command that has to succeed, and returns what it prints.
pub fn output_of(command: Str) -> Text {
  ran = run_command(command)
  expect (ran.exit_code, ran.stderr) == (0, "")
  ran.stdout
}

pub fn refused(message: Str) -> CommandResult {
  CommandResult { exit_code: 1, stderr: "sessions: {message}\n" }
}

pub fn headings(printed: Str) -> List<Text> {
  printed.lines().filter(line => line.starts_with("Sheet ")).map(line => "{line}")
}

// The trials on a sheet's page, each as its number, kind, item and condition. The names can't have
// spaces in them.
pub fn printed_trials(book: Str, number: Int) -> List<List<Text>> {
  lines_above = 7
  output_of("print {book} {number}")
    .lines()[lines_above..]
    .map(row => row.words().list()[..4].map(word => "{word}"))
}
