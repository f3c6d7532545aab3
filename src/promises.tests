// A claim says nothing of a call that panics, so these show that the proved stories can happen.
import ./samples { sample }

fn outcomes(book: Book) -> Text { book.sheets.map(sheet => sheet.outcome.name).join(" ") }

test "a study that follows the plan waits for a replacement, and is then finished" {
  var steps: List<Step> = [:plan(5), :complete(1), :spoil(2), :spoil(4), :unspoil(4), :complete(9)]
  expect outcomes(follow_the_plan(sample(6, 3, 6), steps)) == "done spoiled waiting waiting waiting"

  steps += [:plan(1), :complete(2), :spoil(1)]
  var book = follow_the_plan(sample(6, 3, 6), steps)
  expect outcomes(book) == "done spoiled done waiting waiting done"
  finish(edit book)
  expect outcomes(book) == "done spoiled done done done done done"
}
