// Keeps the example in README.md true.
import server/scenarios { write_file }
import ../main { forest, output_of, with_tool }

const readme: [u8] = embed "../../README.md"

fn indented(text: Str) -> Text {
  text.lines().map(line => if line.is_empty() { "\n" } else { "    {line}\n" }).join("")
}

test "README.md shows the whole of examples/forest.txt" {
  expect readme.contains(":\n\n{indented(forest.utf8_lossy())}\n`length`")
}

test "the commands in README.md succeed in order, and print what it shows" with scenarios {
  with_tool(() => {
    write_file("examples/forest.txt", forest)
    text = readme.utf8_lossy()
    examples = text.split_text("    $ sessions ").list()[1..]
    expect not examples.is_empty()
    for example in examples {
      lines = example.cut_text("\n\n").0.lines()
      output = output_of(lines[0].cut_text(" > ").0)
      if lines.size > 1 { expect indented(output).lines() == lines[1..] }
    }
  })
}
