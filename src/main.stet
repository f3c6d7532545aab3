// The command line, and all reading and writing of files.
import cli
import io
import system
import ./design
import ./report
import ./study { Study }

// Deals pictures and sounds into balanced session sheets for a perception study.
type Command =
  | check(design: cli.File)  // read a design, and say what it comes to

Command is cli.Cli

// Why a command did nothing, in words for the researcher.
data Refusal { message: Text }

fn read_design(file: cli.File) -> Study {
  design.parse(io.read_text(file.path())) catch design.Mistake(mistake) {
    place = if mistake.line is some(line) { "{file.text()}, line {line}" } else { file.text() }
    fail Refusal { message: "{place}: {mistake.message}" }
  }
}

// Returns what to print.
fn run(command: Command) -> Text {
  match command {
    :check(file) => report.summary(read_design(file))
  }
}

fn main() -> u8 {
  command = cli.read<Command>("sessions") catch e { return cli.report(e) }
  output = run(command) catch failure {
    return match failure {
      Refusal(refusal) => io.report(1, "sessions: {system.unquoted_line(refusal.message)}")
      io.Error(e) => io.report(1, "sessions: {e}")
    }
  }

  io.write_stdout(output) catch e { return io.report(3, "sessions: output was lost: {e}") }
  0
}
