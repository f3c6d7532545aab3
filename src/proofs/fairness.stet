// What's proved about the balance of blocks, and of all the completed sheets together. The lemmas
// that these rest on are in proofs/balance.stet.
part of balance

// How often a trial comes on the sheets with these numbers.
pub spec fn times_on(book: Book, numbers: [Positive], trial: Trial) -> Int {
  numbers.sum(number => if book.sheets.get(number - 1) is some(sheet) {
    sheet.trials.count_of(trial)
  } else {
    0
  })
}

pub spec fn is_in_study(book: Book, trial: Trial) -> Bool {
  trial.item < book.study.items.size and trial.condition < book.study.conditions.size
}

// On a block's sheets, taken whole, every item appears in every condition exactly equally often.
pub proof fn blocks_are_exact(book: Book, block: [Positive], a: Trial, b: Trial) {
  require numbered_blocks(book).has(block), is_in_study(book, a), is_in_study(book, b)
  claim times_on(book, block, a) == times_on(book, block, b) >= 1

  shape = Shape.of(book.study)
  times_follow_forms(book, block, block.size, a)
  times_follow_forms(book, block, block.size, b)
  forms_in_turn_are_fair(shape, block.size, block.size, a)
  forms_in_turn_are_fair(shape, block.size, block.size, b)
}

// How many of the trials that count for one sheet's have this item and condition.
pub spec fn times_counted_in(book: Book, row: [Spot?], trial: Trial) -> Int {
  row.count(entry => entry is some(spot) and book.has_trial(spot, trial))
}

pub spec fn times_counted_for(
  book: Book,
  counted: Counted,
  numbers: [Positive],
  trial: Trial,
) -> Int {
  numbers.sum(number => if counted.get(number - 1) is some(row) {
    times_counted_in(book, row, trial)
  } else {
    0
  })
}

// In each complete block, the trials that count have every item in every condition equally often.
pub proof fn complete_blocks_are_exact(
  book: Book,
  counted: Counted,
  block: [Positive],
  a: Trial,
  b: Trial,
) {
  require is_count_of(book, counted), numbered_blocks(book).has(block), is_complete(block, counted)
  require is_in_study(book, a), is_in_study(book, b)
  claim times_counted_for(book, counted, block, a)
    == times_counted_for(book, counted, block, b)
    >= 1

  blocks_are_exact(book, block, a, b)
  block_counts_whole(book, counted, block, a)
  block_counts_whole(book, counted, block, b)  // The argument is the same for both trials.
}

// How often a trial comes on all of the completed ordinary sheets together, taken whole.
pub spec fn times_completed(book: Book, trial: Trial) -> Int {
  book.sheets.sum(sheet => if sheet.outcome == :done and sheet.form is not none {
    sheet.trials.count_of(trial)
  } else {
    0
  })
}

pub spec fn times_counted(book: Book, counted: Counted, trial: Trial) -> Int {
  counted.sum(row => times_counted_in(book, row, trial))
}

// While nothing is owed, the trials that count are as balanced as if none had been lost.
pub proof fn made_up_is_whole(book: Book, counted: Counted, trial: Trial) {
  require is_count_of(book, counted), owes_nothing(book)
  claim times_counted(book, counted, trial) == times_completed(book, trial)

  first_sheets_count_whole(book, counted, counted.size, trial)
}

// If `status` says that no more sessions are needed, the trials that count are in exact balance.
pub proof fn none_needed_is_exact(book: Book, counted: Counted, a: Trial, b: Trial) {
  require is_count_of(book, counted), sessions_to_balance(book) == 0
  require is_in_study(book, a), is_in_study(book, b)
  claim times_counted(book, counted, a) == times_counted(book, counted, b)

  level_is_exact(book, a, b)
  made_up_is_whole(book, counted, a)
  made_up_is_whole(book, counted, b)  // The argument is the same for both trials.
}

// If the completed sheets took the forms in turn, in whatever order they were run, then no item has
// been in a condition two times more than another has, in that one or any other.
pub proof fn in_turn_is_fair(book: Book, a: Trial, b: Trial) {
  require are_in_turn(book.done_counts()), is_in_study(book, a), is_in_study(book, b)
  claim times_completed(book, a) <= times_completed(book, b) + 1

  shape = Shape.of(book.study)
  forms = book.form_count()
  blocks = book.done_count(forms - 1)
  ahead = forms_ahead(book, forms)
  completed_by_counts(book, blocks, ahead, a)
  completed_by_counts(book, blocks, ahead, b)
  forms_in_turn_are_fair(shape, forms, blocks * forms + ahead, a)
  forms_in_turn_are_fair(shape, forms, blocks * forms + ahead, b)
}

// If every form has been completed equally often, so has every item in every condition.
pub proof fn level_is_exact(book: Book, a: Trial, b: Trial) {
  require are_level(book.done_counts()), is_in_study(book, a), is_in_study(book, b)
  claim times_completed(book, a) == times_completed(book, b)

  shape = Shape.of(book.study)
  forms = book.form_count()
  blocks = book.done_count(0)
  completed_by_counts(book, blocks, 0, a)
  completed_by_counts(book, blocks, 0, b)
  forms_in_turn_are_fair(shape, forms, blocks * forms, a)
  forms_in_turn_are_fair(shape, forms, blocks * forms, b)
  pairs = shape.items * shape.conditions
  average = blocks * (forms * shape.length / pairs)
  prove blocks * forms * shape.length == average * pairs
}
