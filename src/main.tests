// These tests run the real main on a simulated machine.
import server/scenarios { CommandResult, run_command, write_file }

const forest: [u8] = embed "../examples/forest.txt"

fn with_tool(scene: fn()) {
  scenarios.run(main, autostart: false, files: [("forest.txt", forest.utf8_lossy())], scene)
}

// Runs a command that has to succeed, and returns what it prints.
fn output_of(command: Str) -> Text {
  ran = run_command(command)
  expect (ran.exit_code, ran.stderr) == (0, "")
  ran.stdout
}

fn refused(message: Str) -> CommandResult {
  CommandResult { exit_code: 1, stderr: "sessions: {message}\n" }
}

test "check describes a design" with scenarios {
  with_tool(() => {
    expect output_of("check forest.txt") == """
      Animals of the forest: 6 pictures and 6 sounds in 3 conditions.
      A session has 12 trials, and the longest streak is 2.
      A block is 3 sheets, and has every item in every condition 1 time.

      """
    write_file("odd.txt", forest.replace("length: 12", "length: 11"))
    expect output_of("check odd.txt").lines()[2..] == [
      "A block is 36 sheets, and has every item in every condition 11 times.",
      "With length: 10, a block would be only 18 sheets.",
      "With length: 12, a block would be only 3 sheets.",
    ]
  })
}

test "check says where a design is wrong" with scenarios {
  with_tool(() => {
    write_file("bad.txt", "# note\nseed: soon\n")
    expect run_command("check bad.txt") == refused("bad.txt, line 2: seed has to be a whole number")
    expect run_command("check gone.txt") == refused("\"gone.txt\": no such file or folder")
    expect run_command("check").exit_code == 2
  })
}
