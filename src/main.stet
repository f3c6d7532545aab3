// The command line, and all reading and writing of files.
import cli
import io
import system
import ./book { Book, Outcome, Sheet, TrialMark, with_outcome }
import ./design
import ./export
import ./makeup
import ./mix
import ./numbers
import ./paper
import ./planner
import ./report
import ./storage
import ./study { Positive, Study }

// No command saves a book that has lost or rewritten a sheet, or the study, since it was read.
claim before storage.encode(now) {
  not decode_book called or (last decode_book returned was and now.continues(was))
}

// There's no other way to write a file, apart from making a new one.
claim never uses files except [files.read, io.save_new, change_book]

// Deals pictures and sounds into balanced session sheets for a perception study.
type Command =
  | check(design: cli.File)  // read a design, and say what it comes to
  | start(book: cli.File, design: cli.File)  // begin a new book of sheets for a design
  | plan(book: cli.File, count: Positive?)  // get COUNT sheets ready, or enough to end in balance
  | print(book: cli.File, sheets: List<Text>)  // print these sheets, or the ones to run next
  | done(book: cli.File, sheets: Words)  // mark sheets as completed, as in: 1-3 5
  | spoiled(book: cli.File, sheets: Words)  // mark sheets whose sessions can't be used
  | unmark(book: cli.File, sheets: Words)  // take back a mark that was made by mistake
  | lost(book: cli.File, sheet: Text, trials: Words)  // mark a done sheet's trials as unusable
  | kept(book: cli.File, sheet: Text, trials: Words)  // take back the lost mark of these trials
  | makeup(book: cli.File)  // gather lost trials onto the fewest extra sheets
  | status(book: cli.File)  // say how balanced the study is so far, and what to run next
  | export(book: cli.File)  // print every sheet's trials as CSV

type Words = List<Text> where it.size > 0

Command is cli.Cli

// Why a command did nothing, in words for the researcher.
data Refusal { message: Text }

fn read_design(file: cli.File) -> Study {
  design.parse(io.read_text(file.path())) catch design.Mistake(mistake) {
    place = if mistake.line is some(line) { "{file.text()}, line {line}" } else { file.text() }
    fail Refusal { message: "{place}: {mistake.message}" }
  }
}

fn decode_book(file: cli.File, bytes: [u8]) -> Book {
  storage.decode(bytes) catch unreadable {
    fail Refusal { message: "{file.text()} isn't a book, or is damaged: {unreadable.reason}" }
  }
}

fn read_book(file: cli.File) -> Book { decode_book(file, io.read(file.path())) }

// Every command that changes a book goes through here, so that it's saved whole or not at all, and
// other runs wait their turn. Returns what `change` has to say.
fn change_book(file: cli.File, change: pure fn(edit Book) -> Text fails Refusal) -> Text {
  var output = ""
  io.update(file.path(), contents => {
    var book = decode_book(file, contents else fail io.error(file.path(), :missing))
    output = change(edit book)
    storage.encode(book).into_bytes()
  })

  output
}

// Reads the numbers of some `noun`s, of which their `holder` has `highest`.
fn read_numbers(words: [Text], noun: Str, holder: Str, highest: Size) -> List<Positive> {
  numbers.parse(words, highest) catch problem {
    fail Refusal {
      message: match problem {
        :not_a_number(word) => "expected a {noun}'s number or a range such as 3-6, not \"{word}\""
        :out_of_range(number) => "there's no {noun} {number}: {holder} has {highest}"
      },
    }
  }
}

fn sheet_numbers(book: Book, words: [Text]) -> List<Positive> {
  read_numbers(words, "sheet", "the book", book.sheets.size)
}

fn trial_numbers(book: Book, words: [Text]) -> List<Positive> {
  read_numbers(words, "trial", "a sheet", book.study.length)
}

fn one_sheet(book: Book, word: Text) -> Positive {
  if word.to_int() is none {
    fail Refusal { message: "expected one sheet's number, not \"{word}\"" }
  }

  sheet_numbers(book, [word])[0]
}

fn start(file: cli.File, design_file: cli.File) -> Text {
  book = Book.new(mix.mixed(read_design(design_file)))
  io.save_new(file.path(), storage.encode(book)) catch io.Error { reason: :exists, .. } {
    fail Refusal { message: "{file.text()} already exists, and a new book needs a new name" }
  }

  report.summary(book.study) + report.what_next(book)
}

fn plan(edit book: Book, count: Positive?) -> Text {
  had = book.sheets.size
  planner.plan(edit book, count else planner.sessions_to_finish(book))
  report.added(book, had)
}

fn make_up(edit book: Book) -> Text {
  had = book.sheets.size
  makeup.deal(edit book)
  report.added(book, had)
}

fn mark(edit book: Book, words: [Text], outcome: Outcome) -> Text {
  // The sheets that were named get the mark, and nothing else changes. Reading their numbers is
  // only tested.
  claim book.study == old book.study and book.sheets.size == (old book.sheets).size
  claim if succeeds {
    sheet_numbers(old book, words) returns named and every at, sheet in old book.sheets {
      book.sheets[at] == if named.has(at + 1) { with_outcome(sheet, outcome) } else { sheet }
    }
  }

  // A session that was done is never spoiled in one step, or the other way around.
  claim every at, sheet in old book.sheets {
    sheet.outcome is :waiting or outcome is :waiting or book.sheets[at] == sheet
  }

  // A refusal marks nothing, and waiting sheets can always be marked.
  claim if fails { book.sheets == old book.sheets }
  claim if sheet_numbers(old book, words) returns named
      and every number in named { (old book).sheets.get(number - 1)?.outcome is some(:waiting) } {
    succeeds
  }

  chosen = sheet_numbers(book, words)
  for number in chosen {
    // A second, different mark is more likely to be a mistyped number than a change of mind.
    had = book.sheets[number - 1].outcome
    if had != outcome and had is not :waiting and outcome is not :waiting {
      fail Refusal {
        message: "sheet {number} is already {had.name}. To change that, unmark it first",
      }
    }
  }

  output = report.marking(book, chosen, outcome)
  for number in chosen { book.mark(number, outcome) }
  output + report.what_next(book)
}

fn mark_trials(edit book: Book, word: Text, words: [Text], trial_mark: TrialMark) -> Text {
  // The trials that were named get the mark, and nothing else changes.
  claim book.study == old book.study and book.sheets.size == (old book.sheets).size
  claim if succeeds {
    one_sheet(old book, word) returns number
      and trial_numbers(old book, words) returns named
      and every at, sheet in old book.sheets {
        book.sheets[at] == Sheet { ..sheet, lost: book.sheets[at].lost }
          and every trial in 1..=book.study.length {
            book.sheets[at].lost.has(trial)
              == if at + 1 == number and named.has(trial) {
                trial_mark == :lost
              } else {
                sheet.lost.has(trial)
              }
          }
      }
  }

  // A refusal marks nothing, and just the sheets that are done can be marked.
  claim if fails { book.sheets == old book.sheets }
  claim if one_sheet(old book, word) returns number and trial_numbers(old book, words) returns _ {
    succeeds == (old book).is_marked(number, :done)
  }

  number = one_sheet(book, word)
  outcome = book.sheets[number - 1].outcome
  if outcome is not :done {
    fail Refusal {
      message: "sheet {number} is {outcome.name}, and only a done sheet's trials can be marked",
    }
  }

  chosen = trial_numbers(book, words)
  output = report.trial_marking(book, number, chosen, trial_mark)
  book.mark_trials(number, chosen, trial_mark)
  output + report.what_next(book)
}

fn print(book: Book, words: [Text]) -> Text {
  chosen = if words.is_empty() { planner.run_order(book) } else { sheet_numbers(book, words) }
  if chosen.is_empty() {
    fail Refusal { message: "no sheet is ready to run next, so plan first" }
  }

  paper.sheets(book, chosen)
}

// Returns what to print.
fn run(command: Command) -> Text {
  match command {
    :check(file) => report.summary(read_design(file))
    :start(file, design_file) => start(file, design_file)
    :plan(file, count) => change_book(file, (edit book) => plan(edit book, count))
    :print(file, words) => print(read_book(file), words)
    :done(file, words) => change_book(file, (edit book) => mark(edit book, words, :done))
    :spoiled(file, words) => change_book(file, (edit book) => mark(edit book, words, :spoiled))
    :unmark(file, words) => change_book(file, (edit book) => mark(edit book, words, :waiting))
    :lost(file, sheet, words) =>
      change_book(file, (edit book) => mark_trials(edit book, sheet, words, :lost))
    :kept(file, sheet, words) =>
      change_book(file, (edit book) => mark_trials(edit book, sheet, words, :kept))
    :makeup(file) => change_book(file, (edit book) => make_up(edit book))
    :status(file) => report.status(read_book(file))
    :export(file) => export.trials_as_csv(read_book(file))
  }
}

fn main() -> u8 {
  command = cli.read<Command>("sessions") catch e { return cli.report(e) }
  output = run(command) catch failure {
    return match failure {
      Refusal(refusal) => io.report(1, "sessions: {system.unquoted_line(refusal.message)}")
      io.Error(e) => io.report(1, "sessions: {e}")
    }
  }

  io.write_stdout(output) catch e { return io.report(3, "sessions: output was lost: {e}") }
  0
}
