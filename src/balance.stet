// Measures how balanced the completed sessions are.
part proofs/balance

import ./book { Book, Sheet, Spot }
import ./forms { Shape, forms_in_turn_are_fair, times_by_blocks, walks_join }
import ./ledger { Counted, counts_once, is_count_of, is_owed, owes_nothing }
import ./makeup
import ./study { Positive, Study, Trial }
import ./turns { are_in_turn, are_level }

pub spec fn is_done_with(book: Book, number: Int, form: Int) -> Bool {
  1 <= number <= book.sheets.size
    and book.sheets[number - 1].outcome is :done
    and book.sheets[number - 1].form == form
}

// For each form, its completed sheets. A copy stands where its original would have.
fn done_by_form(book: Book) -> List<List<Positive>> {
  claim result.size == book.form_count()
  claim every form, numbers in result {
    every number in numbers { is_done_with(book, number, form) }
  }

  claim every form, numbers in result {
    numbers.size == book.done_count(form) and numbers.all_distinct(number => number)
  }

  book.by_form(book.numbers_with(:done))
}

// The first block is the first completed sheet of every form, and so on while no form runs out.
pub fn numbered_blocks(book: Book) -> List<List<Positive>> {
  claim every block in result {
    block.size == book.form_count()
      and every form, number in block { is_done_with(book, number, form) }
  }

  // No sheet is counted twice, in one block or in two.
  claim every i, block in result {
    every j, other in result {
      every form, number in block {
        every other_form, other_number in other {
          number != other_number or (i == j and form == other_form)
        }
      }
    }
  }

  // None is missed: these blocks use up the completed sheets of some form.
  claim any form in 0..book.form_count() { book.done_count(form) == result.size }

  by_form = done_by_form(book)
  count = by_form.map(sheets => sheets.size).min() else panic("a block has at least one form")
  List.filled_by(count, block => by_form.map(sheets => sheets[block]))
}

// A block with an owed trial keeps its number, but isn't complete.
pub fn is_complete(block: [Positive], counted: Counted) -> Bool {
  block.all(number => counted[number - 1].all(spot => spot is not none))
}

// For each sheet, the number of the complete block that it's in, if there is one.
pub fn complete_block_of_each_sheet(book: Book, counted: Counted) -> List<Positive?> {
  var blocks: List<Positive?> = List.filled(book.sheets.size, none)
  for at, block in numbered_blocks(book) {
    if not is_complete(block, counted) { continue }
    for number in block { blocks[number - 1] = at + 1 }
  }

  blocks
}

// How often a trial comes on the sheets with these numbers.
pub spec fn times_on(book: Book, numbers: [Positive], trial: Trial) -> Int {
  numbers.sum(number => if book.sheets.get(number - 1) is some(sheet) {
    sheet.trials.count_of(trial)
  } else {
    0
  })
}

pub spec fn is_in_study(book: Book, trial: Trial) -> Bool {
  trial.item < book.study.items.size and trial.condition < book.study.conditions.size
}

// On a block's sheets, taken whole, every item appears in every condition exactly equally often.
pub proof fn blocks_are_exact(book: Book, block: [Positive], a: Trial, b: Trial) {
  require numbered_blocks(book).has(block), is_in_study(book, a), is_in_study(book, b)
  claim times_on(book, block, a) == times_on(book, block, b) >= 1

  shape = Shape.of(book.study)
  times_follow_forms(book, block, block.size, a)
  times_follow_forms(book, block, block.size, b)
  forms_in_turn_are_fair(shape, block.size, block.size, a)
  forms_in_turn_are_fair(shape, block.size, block.size, b)
}

// How many of the trials that count for one sheet's have this item and condition.
pub spec fn times_counted_in(book: Book, row: [Spot?], trial: Trial) -> Int {
  row.count(entry => entry is some(spot) and book.has_trial(spot, trial))
}

pub spec fn times_counted_for(
  book: Book,
  counted: Counted,
  numbers: [Positive],
  trial: Trial,
) -> Int {
  numbers.sum(number => if counted.get(number - 1) is some(row) {
    times_counted_in(book, row, trial)
  } else {
    0
  })
}

// In each complete block, the trials that count have every item in every condition equally often.
pub proof fn complete_blocks_are_exact(
  book: Book,
  counted: Counted,
  block: [Positive],
  a: Trial,
  b: Trial,
) {
  require is_count_of(book, counted), numbered_blocks(book).has(block), is_complete(block, counted)
  require is_in_study(book, a), is_in_study(book, b)
  claim times_counted_for(book, counted, block, a)
    == times_counted_for(book, counted, block, b)
    >= 1

  blocks_are_exact(book, block, a, b)
  block_counts_whole(book, counted, block, a)
  block_counts_whole(book, counted, block, b)  // The argument is the same for both trials.
}

// However few sheets are done, if they took the forms in turn then no item has been in a condition
// two times more than another item has, in that condition or any other.
pub proof fn stopping_early_is_fair(
  book: Book,
  forms: Positive,
  numbers: [Positive],
  a: Trial,
  b: Trial,
) {
  require forms == book.form_count(), is_in_study(book, a), is_in_study(book, b)
  require every at, number in numbers { is_done_with(book, number, at % forms) }
  claim times_on(book, numbers, a) <= times_on(book, numbers, b) + 1

  shape = Shape.of(book.study)
  times_follow_forms(book, numbers, forms, a)
  times_follow_forms(book, numbers, forms, b)
  forms_in_turn_are_fair(shape, forms, numbers.size, a)
  forms_in_turn_are_fair(shape, forms, numbers.size, b)
}

proof fn times_follow_forms(book: Book, numbers: [Positive], forms: Positive, trial: Trial) {
  require every at, number in numbers { is_done_with(book, number, at % forms) }
  decreases numbers.size
  claim times_on(book, numbers, trial)
    == Shape.of(book.study).times_in_turn(forms, numbers.size, trial)

  if numbers.size > 0 {
    times_follow_forms(book, numbers[..numbers.size - 1], forms, trial)
  }
}

// How often a trial comes on all of the completed ordinary sheets together, taken whole.
pub spec fn times_completed(book: Book, trial: Trial) -> Int {
  book.sheets.sum(sheet => if sheet.outcome == :done and sheet.form is not none {
    sheet.trials.count_of(trial)
  } else {
    0
  })
}

pub spec fn times_counted(book: Book, counted: Counted, trial: Trial) -> Int {
  counted.sum(row => times_counted_in(book, row, trial))
}

// While nothing is owed, the trials that count are as balanced as if none had been lost.
pub proof fn made_up_is_whole(book: Book, counted: Counted, trial: Trial) {
  require is_count_of(book, counted), owes_nothing(book)
  claim times_counted(book, counted, trial) == times_completed(book, trial)

  first_sheets_count_whole(book, counted, counted.size, trial)
}

// If `status` says that no more sessions are needed, the trials that count are in exact balance.
pub proof fn none_needed_is_exact(book: Book, counted: Counted, a: Trial, b: Trial) {
  require is_count_of(book, counted), sessions_to_balance(book) == 0
  require is_in_study(book, a), is_in_study(book, b)
  claim times_counted(book, counted, a) == times_counted(book, counted, b)

  level_is_exact(book, a, b)
  made_up_is_whole(book, counted, a)
  made_up_is_whole(book, counted, b)  // The argument is the same for both trials.
}

// If the completed sheets took the forms in turn, in whatever order they were run, then no item has
// been in a condition two times more than another has, in that one or any other.
pub proof fn in_turn_is_fair(book: Book, a: Trial, b: Trial) {
  require are_in_turn(book.done_counts()), is_in_study(book, a), is_in_study(book, b)
  claim times_completed(book, a) <= times_completed(book, b) + 1

  shape = Shape.of(book.study)
  forms = book.form_count()
  blocks = book.done_count(forms - 1)
  ahead = forms_ahead(book, forms)
  completed_by_counts(book, blocks, ahead, a)
  completed_by_counts(book, blocks, ahead, b)
  forms_in_turn_are_fair(shape, forms, blocks * forms + ahead, a)
  forms_in_turn_are_fair(shape, forms, blocks * forms + ahead, b)
}

// If every form has been completed equally often, so has every item in every condition.
pub proof fn level_is_exact(book: Book, a: Trial, b: Trial) {
  require are_level(book.done_counts()), is_in_study(book, a), is_in_study(book, b)
  claim times_completed(book, a) == times_completed(book, b)

  shape = Shape.of(book.study)
  forms = book.form_count()
  blocks = book.done_count(0)
  completed_by_counts(book, blocks, 0, a)
  completed_by_counts(book, blocks, 0, b)
  forms_in_turn_are_fair(shape, forms, blocks * forms, a)
  forms_in_turn_are_fair(shape, forms, blocks * forms, b)
  pairs = shape.items * shape.conditions
  average = blocks * (forms * shape.length / pairs)
  prove blocks * forms * shape.length == average * pairs
}

// How many more sessions would put every completed ordinary sheet in a complete block.
pub fn sessions_to_balance(book: Book) -> Int {
  claim result >= 0
  claim (result == 0) == (are_level(book.done_counts()) and owes_nothing(book))

  sizes = done_by_form(book).map(sheets => sheets.size)
  most = sizes.max() else panic("a block has at least one form")
  ordinary = sizes.sum(size => most - size)

  // The ordinary sessions depend on the forms' counts alone, whatever is owed.
  prove ordinary >= 0 and (ordinary == 0) == are_level(book.done_counts())
  ordinary + makeup.sessions_needed(book)
}

// These are counted from the trials themselves, so they don't take the forms' balance on trust. The
// first three are of the trials that count, and the others of the done ordinary sheets, whole.
pub data Counts {
  pairs: List<Int>,  // of each item in each condition
  items: List<Int>,
  conditions: List<Int>,
  positions: List<Int>,       // of each condition in each position
  steps: List<Int>,           // of each condition straight after each different one
  mean_positions: List<F64>,  // of each item that has appeared, where the first trial is 1
}

pub fn counts(book: Book) -> Counts {
  shape = Shape.of(book.study)
  width = shape.conditions
  var pairs = List.filled(shape.items * width, 0), positions = List.filled(shape.length * width, 0)
  var items = List.filled(shape.items, 0), position_sums = List.filled(shape.items, 0)
  var conditions = List.filled(width, 0), steps = List.filled(width * width, 0)
  for row in ledger.counted(book) {
    for spot in row {
      trial = book.trial_at(spot else continue)
      pairs[trial.item * width + trial.condition] += 1
      items[trial.item] += 1
      conditions[trial.condition] += 1
    }
  }

  var appearances = List.filled(shape.items, 0)
  for number in book.numbers_with(:done) {
    if book.sheets[number - 1].is_makeup() { continue }
    trials = book.sheets[number - 1].trials
    for at, trial in trials {
      appearances[trial.item] += 1
      positions[at * width + trial.condition] += 1
      position_sums[trial.item] += at + 1
      if at > 0 {
        steps[trials[at - 1].condition * width + trial.condition] += 1
      }
    }
  }

  var changes = List<Int>(), mean_positions = List<F64>()
  for at, count in steps {
    if at / width != at % width { changes.push(count) }
  }

  for item, count in appearances {
    if count > 0 { mean_positions.push(F64(position_sums[item]) / F64(count)) }
  }

  Counts { pairs, items, conditions, positions, steps: changes, mean_positions }
}
