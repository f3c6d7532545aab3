// Groups the completed sheets into blocks, and measures how balanced they are. What's proved about
// that balance is in proofs/fairness.stet.
part proofs/fairness, proofs/balance

import ./book { Book, Sheet, Spot }
import ./forms { Shape, forms_in_turn_are_fair, times_by_blocks, walks_join }
import ./ledger { Counted, counts_once, is_count_of, is_owed, owes_nothing }
import ./makeup
import ./study { Positive, Study, Trial }
import ./turns { are_in_turn, are_level }

// For each form, its completed sheets. A copy stands where its original would have.
fn done_by_form(book: Book) -> List<List<Positive>> {
  claim result.size == book.form_count()
  claim every form, numbers in result {
    every number in numbers {
      book.is_marked(number, :done) and book.has_form(number, form)
    }
  }

  claim every form, numbers in result {
    numbers.size == book.done_count(form) and numbers.all_distinct(number => number)
  }

  book.by_form(book.numbers_with(:done))
}

// The first block is the first completed sheet of every form, and so on while no form runs out.
pub fn numbered_blocks(book: Book) -> List<List<Positive>> {
  claim every block in result {
    block.size == book.form_count() and every form, number in block {
      book.is_marked(number, :done) and book.has_form(number, form)
    }
  }

  // No sheet is counted twice, in one block or in two.
  claim every i, block in result {
    every j, other in result {
      every form, number in block {
        every other_form, other_number in other {
          number != other_number or (i == j and form == other_form)
        }
      }
    }
  }

  // None is missed: these blocks use up the completed sheets of some form.
  claim any form in 0..book.form_count() { book.done_count(form) == result.size }

  by_form = done_by_form(book)
  count = by_form.map(sheets => sheets.size).min() else panic("a block has at least one form")
  List.filled_by(count, block => by_form.map(sheets => sheets[block]))
}

// A block with an owed trial keeps its number, but isn't complete.
pub fn is_complete(block: [Positive], counted: Counted) -> Bool {
  block.all(number => counted[number - 1].all(spot => spot is not none))
}

// For each sheet, the number of the complete block that it's in, if there is one.
pub fn complete_block_of_each_sheet(book: Book, counted: Counted) -> List<Positive?> {
  var blocks: List<Positive?> = List.filled(book.sheets.size, none)
  for at, block in numbered_blocks(book) {
    if not is_complete(block, counted) { continue }
    for number in block { blocks[number - 1] = at + 1 }
  }

  blocks
}

// How many more sessions would put every completed ordinary sheet in a complete block.
pub fn sessions_to_balance(book: Book) -> Int {
  claim result >= 0
  claim (result == 0) == (are_level(book.done_counts()) and owes_nothing(book))

  sizes = done_by_form(book).map(sheets => sheets.size)
  most = sizes.max() else panic("a block has at least one form")
  ordinary = sizes.sum(size => most - size)

  // The ordinary sessions depend on the forms' counts alone, whatever is owed.
  prove ordinary >= 0 and (ordinary == 0) == are_level(book.done_counts())
  ordinary + makeup.sessions_needed(book)
}

// How often things come among the trials that count. Like the order effects below, these are
// counted from the trials themselves, so they don't take the forms' balance on trust.
pub data Coverage {
  pairs: List<Int>,  // of each item in each condition
  items: List<Int>,
  conditions: List<Int>,
}

pub fn coverage(book: Book, counted: Counted) -> Coverage {
  shape = Shape.of(book.study)
  var pairs = List.filled(shape.items * shape.conditions, 0)
  var items = List.filled(shape.items, 0), conditions = List.filled(shape.conditions, 0)
  for row in counted {
    for spot in row {
      trial = book.trial_at(spot else continue)
      pairs[trial.item * shape.conditions + trial.condition] += 1
      items[trial.item] += 1
      conditions[trial.condition] += 1
    }
  }

  Coverage { pairs, items, conditions }
}

// Where things came on the done ordinary sheets, taken whole, with their lost trials.
pub data OrderEffects {
  positions: List<Int>,       // the count of each condition in each position
  steps: List<Int>,           // the count of each condition straight after each different one
  mean_positions: List<F64>,  // of each item that has appeared, where the first trial is 1
}

pub fn order_effects(book: Book) -> OrderEffects {
  shape = Shape.of(book.study)
  width = shape.conditions
  var positions = List.filled(shape.length * width, 0), steps = List.filled(width * width, 0)
  var appearances = List.filled(shape.items, 0), position_sums = List.filled(shape.items, 0)
  for sheet in book.sheets {
    if sheet.outcome is not :done or sheet.is_makeup() { continue }
    for at, trial in sheet.trials {
      appearances[trial.item] += 1
      positions[at * width + trial.condition] += 1
      position_sums[trial.item] += at + 1
      if at > 0 {
        steps[sheet.trials[at - 1].condition * width + trial.condition] += 1
      }
    }
  }

  var changes = List<Int>(), mean_positions = List<F64>()
  for at, count in steps {
    if at / width != at % width { changes.push(count) }
  }

  for item, count in appearances {
    if count > 0 { mean_positions.push(F64(position_sums[item]) / F64(count)) }
  }

  OrderEffects { positions, steps: changes, mean_positions }
}
