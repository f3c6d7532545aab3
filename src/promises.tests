// A claim says nothing of a call that panics, so these show that the proved stories can happen.
import ./samples { sample }

fn outcomes(book: Book) -> Text { book.sheets.map(sheet => sheet.outcome.name).join(" ") }

test "a study that follows the plan waits for a replacement, and is then finished" {
  var steps: List<Step> = [:plan(5), :complete(1), :spoil(2), :spoil(4), :unspoil(4), :complete(9)]
  expect outcomes(follow_the_plan(sample(6, 3, 6), steps)) == "done spoiled waiting waiting waiting"

  steps += [:plan(1), :complete(2), :spoil(1)]
  var book = follow_the_plan(sample(6, 3, 6), steps)
  expect outcomes(book) == "done spoiled done waiting waiting done"
  finish(edit book)
  expect outcomes(book) == "done spoiled done done done done done"
}

test "a study that loses trials, and then a stand-in, is made up and finished" {
  var steps: List<Step> = [
    :plan(2),
    :complete(2),
    :mark_trial(Spot { sheet: 1, trial: 2 }, :lost),
    :make_up,
    :complete(1),
  ]
  for trial in 1..=6 { steps.push(:mark_trial(Spot { sheet: 3, trial }, :lost)) }
  var book = follow_the_plan(sample(6, 3, 6), steps)
  expect ledger.owed(book) == [Spot { sheet: 1, trial: 2 }]
  counted = make_up_and_finish(edit book)
  expect outcomes(book) == "done done done done done" and counted[0][1]?.sheet == 4
}
