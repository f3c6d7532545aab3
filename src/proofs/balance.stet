// Why the number of completed sheets of each form decides how often each trial has been run.
part of balance

proof fn times_follow_forms(book: Book, numbers: [Positive], forms: Positive, trial: Trial) {
  require every at, number in numbers {
    book.is_marked(number, :done) and book.has_form(number, at % forms)
  }

  decreases numbers.size
  claim times_on(book, numbers, trial)
    == Shape.of(book.study).times_in_turn(forms, numbers.size, trial)

  if numbers.size > 0 {
    times_follow_forms(book, numbers[..numbers.size - 1], forms, trial)
  }
}

// How many forms at the start, among the first `end`, have been done more often than the last form.
spec fn forms_ahead(book: Book, end: Int) -> Int {
  decreases end
  claim 0 <= result <= max(end, 0)
  claim result == 0 or book.done_count(result - 1) > book.done_count(book.form_count() - 1)
  claim every form in result..end {
    book.done_count(form) <= book.done_count(book.form_count() - 1)
  }

  if end <= 0 { return 0 }
  is_ahead = book.done_count(end - 1) > book.done_count(book.form_count() - 1)
  if is_ahead { end } else { forms_ahead(book, end - 1) }
}

// How often a trial comes on the completed sheets of the forms before `end`.
spec fn times_below(sheets: [Sheet], end: Int, trial: Trial) -> Int {
  sheets.sum(sheet => if sheet.outcome == :done and sheet.form is some(form) and form < end {
    sheet.trials.count_of(trial)
  } else {
    0
  })
}

proof fn one_more_form(sheets: [Sheet], form: Int, each: Int, trial: Trial) {
  require every sheet in sheets { sheet.form != form or sheet.trials.count_of(trial) == each }
  decreases sheets.size
  claim times_below(sheets, form + 1, trial)
    == times_below(sheets, form, trial)
      + sheets.count(sheet => sheet.outcome == :done and sheet.form == form) * each

  if sheets.size > 0 { one_more_form(sheets[..sheets.size - 1], form, each, trial) }
}

// Every form has been done `blocks` times, and the first `ahead` of them once more.
spec fn has_counts(book: Book, blocks: Int, ahead: Int) -> Bool {
  0 <= ahead < book.form_count()
    and every form in 0..book.form_count() { book.done_count(form) == blocks + Int(form < ahead) }
}

proof fn below_by_counts(book: Book, blocks: Int, ahead: Int, end: Int, trial: Trial) {
  require has_counts(book, blocks, ahead), 0 <= end <= book.form_count()
  decreases end

  spec shape = Shape.of(book.study)
  claim times_below(book.sheets, end, trial)
    == blocks * shape.walk(0, end * shape.length).count_of(trial)
      + shape.walk(0, min(end, ahead) * shape.length).count_of(trial)

  if end > 0 {
    first = (end - 1) * shape.length
    on_form = shape.walk(first, first + shape.length).count_of(trial)
    below_by_counts(book, blocks, ahead, end - 1, trial)
    one_more_form(book.sheets, end - 1, on_form, trial)
    walks_join(shape, 0, first, first + shape.length, trial)
  }
}

proof fn completed_by_counts(book: Book, blocks: Int, ahead: Int, trial: Trial) {
  require has_counts(book, blocks, ahead)

  spec forms = book.form_count()
  claim blocks >= 0
  claim times_completed(book, trial)
    == Shape.of(book.study).times_in_turn(forms, blocks * forms + ahead, trial)

  prove book.done_count(forms - 1) == blocks
  below_by_counts(book, blocks, ahead, forms, trial)
  prove times_completed(book, trial) == times_below(book.sheets, forms, trial)
  times_by_blocks(Shape.of(book.study), forms, blocks * forms + ahead, trial)
  division_is_unique(blocks * forms + ahead, forms, blocks, ahead)
}

// A sheet that owes nothing has a trial that counts for each of its own, and is just like it.
proof fn row_counts_whole(book: Book, counted: Counted, index: Int, end: Int, trial: Trial) {
  require is_count_of(book, counted), 0 <= index < counted.size, 0 <= end <= counted[index].size
  require every entry in counted[index] { entry is not none }
  decreases end
  claim end <= book.sheets[index].trials.size
  claim times_counted_in(book, counted[index][..end], trial)
    == book.sheets[index].trials[..end].count_of(trial)

  if end > 0 {
    row_counts_whole(book, counted, index, end - 1, trial)
    if counted[index][end - 1] is some(spot) {
      counts_once(book, spot, Spot { sheet: index + 1, trial: end }, spot)
    }
  }
}

proof fn block_counts_whole(book: Book, counted: Counted, numbers: [Positive], trial: Trial) {
  require is_count_of(book, counted)
  require every number in numbers {
    book.is_marked(number, :done)
      and book.sheets[number - 1].form is not none
      and every entry in counted[number - 1] { entry is not none }
  }

  decreases numbers.size
  claim times_counted_for(book, counted, numbers, trial) == times_on(book, numbers, trial)

  if numbers.last() is some(number) {
    block_counts_whole(book, counted, numbers[..numbers.size - 1], trial)
    row_counts_whole(book, counted, number - 1, book.study.length, trial)
  }
}

proof fn first_sheets_count_whole(book: Book, counted: Counted, end: Int, trial: Trial) {
  require is_count_of(book, counted), owes_nothing(book), 0 <= end <= counted.size
  decreases end
  claim counted[..end].sum(row => times_counted_in(book, row, trial))
    == book.sheets[..end].sum(sheet => if sheet.outcome == :done and sheet.form is not none {
      sheet.trials.count_of(trial)
    } else {
      0
    })

  if end > 0 {
    first_sheets_count_whole(book, counted, end - 1, trial)
    row_counts_whole(book, counted, end - 1, counted[end - 1].size, trial)
  }
}
