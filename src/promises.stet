// Proves the promises that span several commands, by acting them out on a book. The program never
// runs these functions.
import ./balance {
  in_turn_is_fair, is_in_study, level_is_exact, made_up_is_whole, times_completed, times_counted,
}
import ./book { Book, Outcome, Spot, TrialMark, with_outcome }
import ./ledger {
  Counted, due_sheets, has_stand_in, is_count_of, is_due, is_owed, needs_makeup, owes_nothing,
}
import ./makeup
import ./planner
import ./study { Positive, Study, Trial, has_distinct_names }
import ./turns { after_turns, are_in_turn, are_level, turns_stay_in_turn }

// What can happen to a study whose researcher follows the run order.
pub type Step =
  | plan(count: Positive)
  | complete(count: Size)    // the first sheets of the run order, as far as it goes
  | spoil(number: Positive)  // any sheet that isn't done, whether or not it's next
  | unspoil(number: Positive)
  | mark_trial(spot: Spot, mark: TrialMark)  // on any sheet that's done
  | make_up

// However few volunteers come, and whichever sheets are spoiled along the way, no item has been in
// a condition two times more than another has, in that one or any other. That's on the ordinary
// sheets, taken whole, and `made_up_is_whole` carries it over to the trials that count.
pub fn follow_the_plan(study: Study, steps: [Step]) -> Book {
  proved require has_distinct_names(study)
  claim every a: Trial {
    every b: Trial {
      if is_in_study(result, a) and is_in_study(result, b) {
        times_completed(result, a) <= times_completed(result, b) + 1
      }
    }
  } by {
    in_turn_is_fair(result, a, b)
  }

  var book = Book.new(study)
  for step in steps {
    // Only completing a sheet changes the counts, and it's always of the form that's due.
    invariant are_in_turn(book.done_counts())

    spec before = book.done_counts()
    match step {
      :plan(count) => planner.plan(edit book, count)
      :complete(count) => {
        spec makeups = due_sheets(book).size
        order = planner.run_order(book)
        complete(edit book, order.first_items(count))
        proof turns_stay_in_turn(before, min(count, order.size) - makeups)
      }
      :spoil(number) => set_aside(edit book, number, :spoiled)
      :unspoil(number) => set_aside(edit book, number, :waiting)
      :mark_trial(spot, mark) => mark_trial(edit book, spot, mark)
      :make_up => makeup.deal(edit book)
    }
  }

  book
}

// Whatever was spoiled, skipped or run out of turn, a plan with no count ends in exact balance. The
// researcher isn't told the count, and runs every sheet that's listed.
pub fn finish(edit book: Book) {
  claim every a: Trial {
    every b: Trial {
      if is_in_study(book, a) and is_in_study(book, b) {
        times_completed(book, a) == times_completed(book, b)
      }
    }
  } by {
    level_is_exact(book, a, b)
  }

  // All that's still owed then is what had no stand-in waiting.
  claim every spot: Spot {
    if is_owed(book, spot) { needs_makeup(old book, spot) }
  }

  planner.plan(edit book, planner.sessions_to_finish(book))
  spec planned = book
  order = planner.run_order(book)
  complete(edit book, order)
  prove every spot: Spot {
    if is_owed(book, spot) { needs_makeup(planned, spot) }
  } by {
    due_sheets_pay(planned, book, order, spot)
  }
}

// Whatever was lost as well, `makeup` and then that plan leave nothing owed, and the trials that
// count in exact balance.
pub fn make_up_and_finish(edit book: Book) -> Counted {
  claim owes_nothing(book) and is_count_of(book, result)
  claim every a: Trial {
    every b: Trial {
      if is_in_study(book, a) and is_in_study(book, b) {
        times_counted(book, result, a) == times_counted(book, result, b)
      }
    }
  } by {
    made_up_is_whole(book, result, a)
    made_up_is_whole(book, result, b)  // The argument is the same for both trials.
  }

  makeup.deal(edit book)
  finish(edit book)
  ledger.counted(book)
}

// Whether these sheets have been marked as done, and nothing else has changed.
spec fn has_completed(book: Book, later: Book, numbers: [Positive]) -> Bool {
  later.sheets.size == book.sheets.size and every at, sheet in book.sheets {
    later.sheets[at] == if numbers.has(at + 1) { with_outcome(sheet, :done) } else { sheet }
  }
}

proof fn due_sheets_pay(book: Book, later: Book, order: [Positive], spot: Spot) {
  require has_completed(book, later, order), is_owed(later, spot)
  require every at in 0..book.sheets.size { not is_due(book, at + 1) or order.has(at + 1) }
  claim needs_makeup(book, spot)

  prove is_owed(book, spot)
}

// Completes the start of the run order.
fn complete(edit book: Book, order: [Positive]) {
  spec makeups = min(due_sheets(old book).size, order.size)

  proved require every number in order[..makeups] { is_due(book, number) }
  proved require planner.can_run(book, order[makeups..])
  claim book.done_counts() == after_turns((old book).done_counts(), order.size - makeups)
  claim has_completed(old book, book, order)

  for at, number in order {
    invariant book.done_counts() == after_turns((old book).done_counts(), at - makeups)
    invariant has_completed(old book, book, order[..at])

    spec form = planner.form_due(old book, at - makeups)
    prove if at < makeups {
      book.sheets[number - 1].form is none
    } else {
      book.has_form(number, form) and book.is_marked(number, :waiting)
    }

    book.mark(number, :done)
  }
}

fn mark_trial(edit book: Book, spot: Spot, mark: TrialMark) {
  claim book.done_counts() == (old book).done_counts()

  if book.sheets.get(spot.sheet - 1) is some(sheet) and sheet.outcome is :done {
    book.mark_trials(spot.sheet, [spot.trial], mark)
  }
}

fn set_aside(edit book: Book, number: Positive, outcome: Outcome) {
  require outcome != :done
  claim book.done_counts() == (old book).done_counts()

  if book.sheets.get(number - 1) is some(sheet) and sheet.outcome != :done {
    book.mark(number, outcome)
  }
}
