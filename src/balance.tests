import ./book { Sheet }
import ./planner
import ./samples { sample }
import ./study { Trial }

test "a block is one completed sheet of each form, with a copy in its original's place" {
  var book = Book.new(sample(6, 3, 6))
  planner.plan(edit book, 9)
  book.mark(2, :spoiled)
  planner.plan(edit book, 9)
  for number in [1, 3, 4, 5, 7] { book.mark(Positive(number), :done) }
  expect numbered_blocks(book) == [[1, 5, 3]]
  expect sessions_to_balance(book) == 4
  for number in [10, 6] { book.mark(Positive(number), :done) }
  expect numbered_blocks(book) == [[1, 10, 3], [4, 5, 6]]
  expect sessions_to_balance(book) == 2
}

test "only completed sheets are counted" {
  var book = Book.new(sample(3, 2, 2))
  first = [Trial { item: 1, condition: 1 }, Trial { item: 0, condition: 0 }]
  second = [Trial { item: 2, condition: 0 }, Trial { item: 0, condition: 1 }]
  _ = book.add(Sheet { form: 0, outcome: :done, trials: first })
  _ = book.add(Sheet { form: 1, outcome: each(:waiting, :spoiled), trials: second })
  expect coverage(book, ledger.counted(book))
    == Coverage { pairs: [1, 0, 0, 1, 0, 0], items: [1, 1, 0], conditions: [1, 1] }
  expect order_effects(book)
    == OrderEffects { positions: [0, 1, 1, 0], steps: [0, 1], mean_positions: [2.0, 1.0] }
}
