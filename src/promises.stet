// Proves the promises that span several commands, by acting them out on a book. The program never
// runs these functions.
import ./balance { in_turn_is_fair, is_in_study, level_is_exact, times_completed }
import ./book { Book, Outcome }
import ./planner
import ./study { Positive, Study, Trial, has_distinct_names }
import ./turns { after_turns, are_in_turn, are_level, turns_stay_in_turn }

// What can happen to a study whose researcher follows the run order.
pub type Step =
  | plan(count: Positive)
  | complete(count: Size)    // the first sheets of the run order, as far as it goes
  | spoil(number: Positive)  // any sheet that isn't done, whether or not it's next
  | unspoil(number: Positive)

// However few volunteers come, and whichever sheets are spoiled along the way, no item has been in
// a condition two times more than another has, in that one or any other.
pub fn follow_the_plan(study: Study, steps: [Step]) -> Book {
  proved require has_distinct_names(study)
  claim every a: Trial {
    every b: Trial {
      if is_in_study(result, a) and is_in_study(result, b) {
        times_completed(result, a) <= times_completed(result, b) + 1
      }
    }
  } by {
    in_turn_is_fair(result, a, b)
  }

  var book = Book.new(study)
  for step in steps {
    // Only completing a sheet changes the counts, and it's always of the form that's due.
    invariant are_in_turn(book.done_counts())

    spec before = book.done_counts()
    match step {
      :plan(count) => planner.plan(edit book, count)
      :complete(count) => {
        order = planner.run_order(book)
        complete(edit book, order.first_items(count))
        proof turns_stay_in_turn(before, min(count, order.size))
      }
      :spoil(number) => set_aside(edit book, number, :spoiled)
      :unspoil(number) => set_aside(edit book, number, :waiting)
    }
  }

  book
}

// Whatever was spoiled, skipped or run out of turn, a plan with no count ends in exact balance. The
// researcher isn't told the count, and runs every sheet that's listed.
pub fn finish(edit book: Book) {
  claim every a: Trial {
    every b: Trial {
      if is_in_study(book, a) and is_in_study(book, b) {
        times_completed(book, a) == times_completed(book, b)
      }
    }
  } by {
    level_is_exact(book, a, b)
  }

  planner.plan(edit book, planner.sessions_to_finish(book))
  complete(edit book, planner.run_order(book))
}

fn complete(edit book: Book, order: [Positive]) {
  proved require planner.can_run(book, order)
  claim book.done_counts() == after_turns((old book).done_counts(), order.size)

  for at, number in order {
    invariant book.done_counts() == after_turns((old book).done_counts(), at)
    invariant every later in at..order.size { book.is_marked(order[later], :waiting) }

    spec form = planner.form_due(old book, at)
    spec counts = book.done_counts()
    book.mark(number, :done)
    prove book.done_counts() == counts.with_item_at(form, counts[form] + 1)
  }
}

fn set_aside(edit book: Book, number: Positive, outcome: Outcome) {
  require outcome != :done
  claim book.done_counts() == (old book).done_counts()

  if book.sheets.get(number - 1) is some(sheet) and sheet.outcome != :done {
    book.mark(number, outcome)
  }
}
