// Measures how balanced the completed sessions are.
import ./book { Book }
import ./forms { Shape }
import ./study { Positive }

// For each form, its completed sheets. A copy stands where its original would have.
fn done_by_form(book: Book) -> List<List<Positive>> {
  var by_form = List.filled(Shape.of(book.study).block_size(), List<Positive>())
  done = book.numbers_with(:done)
  for number in done.sorted_by(number => book.sheets[number - 1].copy_of else number) {
    by_form[book.sheets[number - 1].form].push(number)
  }

  by_form
}

// The first block is the first completed sheet of every form, and so on while no form runs out.
pub fn complete_blocks(book: Book) -> List<List<Positive>> {
  by_form = done_by_form(book)
  count = by_form.map(sheets => sheets.size).min() else panic("a block has at least one form")
  List.filled_by(count, block => by_form.map(sheets => sheets[block]))
}

// How many more sessions would put every completed sheet in a complete block.
pub fn sessions_to_balance(book: Book) -> Int {
  sizes = done_by_form(book).map(sheets => sheets.size)
  most = sizes.max() else panic("a block has at least one form")
  sizes.sum(size => most - size)
}

// These are counted from the trials themselves, so they don't take the forms' balance on trust.
pub data Counts {
  pairs: List<Int>,  // of each item in each condition
  items: List<Int>,
  conditions: List<Int>,
  positions: List<Int>,       // of each condition in each position
  steps: List<Int>,           // of each condition straight after each different one
  mean_positions: List<F64>,  // of each item that has appeared, where the first trial is 1
}

pub fn counts(book: Book) -> Counts {
  shape = Shape.of(book.study)
  width = shape.conditions
  var pairs = List.filled(shape.items * width, 0), positions = List.filled(shape.length * width, 0)
  var items = List.filled(shape.items, 0), position_sums = List.filled(shape.items, 0)
  var conditions = List.filled(width, 0), steps = List.filled(width * width, 0)
  for number in book.numbers_with(:done) {
    trials = book.sheets[number - 1].trials
    for at, trial in trials {
      pairs[trial.item * width + trial.condition] += 1
      items[trial.item] += 1
      conditions[trial.condition] += 1
      positions[at * width + trial.condition] += 1
      position_sums[trial.item] += at + 1
      if at > 0 {
        steps[trials[at - 1].condition * width + trial.condition] += 1
      }
    }
  }

  var changes = List<Int>(), mean_positions = List<F64>()
  for at, count in steps {
    if at / width != at % width { changes.push(count) }
  }

  for item, count in items {
    if count > 0 { mean_positions.push(F64(position_sums[item]) / F64(count)) }
  }

  Counts { pairs, items, conditions, positions, steps: changes, mean_positions }
}
