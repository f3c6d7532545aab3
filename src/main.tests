// These tests run the real main on a simulated machine.
import server/scenarios { CommandResult, run_command, write_file }

const forest: [u8] = embed "../examples/forest.txt"

fn with_tool(scene: fn()) {
  scenarios.run(main, autostart: false, files: [("forest.txt", forest.utf8_lossy())], scene)
}

// Runs a command that has to succeed, and returns what it prints.
fn output_of(command: Str) -> Text {
  ran = run_command(command)
  expect (ran.exit_code, ran.stderr) == (0, "")
  ran.stdout
}

fn refused(message: Str) -> CommandResult {
  CommandResult { exit_code: 1, stderr: "sessions: {message}\n" }
}

test "check describes a design" with scenarios {
  with_tool(() => {
    expect output_of("check forest.txt") == """
      Animals of the forest: 6 pictures and 6 sounds in 3 conditions.
      A session has 12 trials, with at most 2 in a row in one condition.

      """
  })
}

test "check says where a design is wrong" with scenarios {
  with_tool(() => {
    write_file("bad.txt", "# note\nseed: soon\n")
    expect run_command("check bad.txt") == refused("bad.txt, line 2: seed has to be a whole number")
    expect run_command("check gone.txt") == refused("\"gone.txt\": no such file or folder")
    expect run_command("check").exit_code == 2
  })
}
