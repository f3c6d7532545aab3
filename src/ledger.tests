import ./planner
import ./samples { sample }

const original = Spot { sheet: 1, trial: 2 }

// Sheet 1 has lost its second trial, and sheets 2 and 3 are waiting, each with a stand-in for it.
fn with_two_stand_ins() -> Book {
  var book = Book.new(sample(2, 2, 2))
  planner.plan(edit book, 1)
  book.mark(1, :done)
  book.mark_trials(1, [2], :lost)
  book.add_makeup(book.sheets[0].trials.reversed(), [original, none])
  book.add_makeup(book.sheets[0].trials, [none, original])
  book
}

test "a lost trial is owed until a stand-in is done, and needs a new one if none is waiting" {
  var book = with_two_stand_ins()
  expect owed(book) == [original]
    and needing_makeup(book).is_empty()
    and makeups_due(book) == [2, 3]
  expect counted(book) == [[Spot { sheet: 1, trial: 1 }, none], [], []]
  book.mark(2, :spoiled)
  book.mark(3, :done)
  expect owed(book).is_empty()
  book.mark_trials(3, [1, 2], :lost)
  expect owed(book) == [original] and needing_makeup(book) == [original]
}

test "of several stand-ins, the lowest-numbered that isn't lost counts, until the original is kept" {
  var book = with_two_stand_ins()
  book.mark(3, :done)
  expect counted(book)[0][1] == Spot { sheet: 3, trial: 2 } and makeups_due(book).is_empty()
  book.mark(2, :done)
  expect counted(book)[0][1] == Spot { sheet: 2, trial: 1 }
  book.mark_trials(2, [1], :lost)
  expect counted(book)[0][1] == Spot { sheet: 3, trial: 2 }
  book.mark_trials(1, [2], :kept)
  expect counted(book)[0][1] == original
}

test "a stand-in counts for nothing once its original's sheet is unmarked" {
  var book = with_two_stand_ins()
  book.mark(2, :done)
  book.mark(1, :waiting)
  expect counted(book) == [[], [], []] and owed(book).is_empty() and makeups_due(book).is_empty()
}
