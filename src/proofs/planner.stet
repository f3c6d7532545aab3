// Why the queue always holds the sheets that are left to run, so that the run order goes as far as
// any could, and a plan reaches as far as it was asked to.
part of planner

spec fn is_unrun(book: Book, number: Int, form: Int) -> Bool {
  book.has_form(number, form) and (book.is_marked(number, :waiting) or is_unreplaced(book, number))
}

// A form's stock is its sheets that are still to run, in order, apart from those that are taken.
spec fn is_stock(book: Book, form: Int, numbers: [Positive], taken: [Positive]) -> Bool {
  numbers.all_distinct(number => number)
    and book.is_in_place_order(numbers)
    and every number in numbers { is_unrun(book, number, form) and not taken.has(number) }
    and every at in 0..book.sheets.size {
      not is_unrun(book, at + 1, form) or numbers.has(at + 1) or taken.has(at + 1)
    }
}

spec fn is_stock_of(book: Book, stock: [Deque<Positive>], taken: [Positive]) -> Bool {
  stock.size == book.form_count()
    and every form, numbers in stock { is_stock(book, form, numbers.items(), taken) }
}

// Whether these have used every sheet that's ready of the form that's due after them.
spec fn is_stuck(book: Book, taken: [Positive]) -> Bool {
  every at in 0..book.sheets.size {
    not is_ready(book, at + 1, form_due(book, taken.size)) or taken.has(at + 1)
  }
}

// Whether no order has more than this many sheets.
spec fn reaches_at_most(book: Book, sessions: Int) -> Bool {
  every numbers: List<Positive> { not can_run(book, numbers) or numbers.size <= sessions }
}

// A longer order would have the same forms and then the one that's due, so one more sheet of that.
proof fn stuck_is_longest(book: Book, taken: [Positive], other: [Positive]) {
  require can_run(book, taken), is_stuck(book, taken), can_run(book, other)
  claim other.size <= taken.size

  if other.size > taken.size {
    form = form_due(book, taken.size)
    same_forms(book, taken, other, taken.size, form)
    ours = taken.filter(number => book.has_form(number, form))
    theirs = other[..taken.size + 1].filter(number => book.has_form(number, form))
    prove every number in theirs { is_ready(book, number, form) }

    // They're all among ours, and there's one more of them, which can't be.
    prove theirs.size == ours.size + 1 and every number in theirs { ours.has(number) }
    pigeonhole(theirs, number => number, ours)
  }
}

proof fn same_forms(book: Book, a: [Positive], b: [Positive], end: Int, form: Int) {
  require can_run(book, a), can_run(book, b), 0 <= end <= a.size, end <= b.size
  decreases end
  claim a[..end].count(number => book.has_form(number, form))
    == b[..end].count(number => book.has_form(number, form))

  if end > 0 { same_forms(book, a, b, end - 1, form) }
}

// The sheet at the front of the due form's stock is either ready, or in the way of all the others.
proof fn front_decides(book: Book, stock: [Deque<Positive>], taken: [Positive]) {
  require can_run(book, taken), is_stock_of(book, stock, taken)

  spec form = form_due(book, taken.size)
  spec numbers = stock[form].items()
  claim if numbers.is_empty() {
    reaches_at_most(book, taken.size)
  } else if book.is_marked(numbers[0], :waiting) {
    is_ready(book, numbers[0], form)
  } else {
    is_unreplaced(book, numbers[0])
      and book.has_form(numbers[0], form)
      and reaches_at_most(book, taken.size)
  }

  prove is_stock(book, form, numbers, taken)
  if numbers.is_empty() or not book.is_marked(numbers[0], :waiting) {
    prove every other: List<Positive> {
      if can_run(book, other) { other.size <= taken.size }
    } by {
      stuck_is_longest(book, taken, other)
    }
  }
}

// Whether `rest` is the stock without the sheet at the front of this form's.
spec fn is_popped(stock: [Deque<Positive>], rest: [Deque<Positive>], form: Int) -> Bool {
  0 <= form < stock.size
    and rest.size == stock.size
    and not stock[form].items().is_empty()
    and every each, numbers in stock {
      rest[each].items() == if each == form { numbers.items()[1..] } else { numbers.items() }
    }
}

proof fn take_waiting(
  book: Book,
  stock: [Deque<Positive>],
  rest: [Deque<Positive>],
  taken: [Positive],
) {
  spec form = form_due(book, taken.size)

  require can_run(book, taken), is_stock_of(book, stock, taken), is_popped(stock, rest, form)

  spec number = stock[form].items()[0]

  require is_ready(book, number, form)

  claim can_run(book, taken + [number])
  claim is_stock_of(book, rest, taken + [number])

  prove every each, numbers in rest { is_stock(book, each, numbers.items(), taken + [number]) } by {
    prove is_stock(book, each, stock[each].items(), taken)
  }
}

// Whether the later book has one more sheet, which is waiting.
spec fn has_one_more(book: Book, later: Book, form: Int) -> Bool {
  later.study == book.study
    and later.sheets.size == book.sheets.size + 1
    and later.sheets[..book.sheets.size] == book.sheets
    and later.is_marked(later.sheets.size, :waiting)
    and later.has_form(later.sheets.size, form)
}

// A new sheet changes nothing about the others, except that it replaces the one that it copies.
proof fn others_stay(book: Book, later: Book, form: Int, taken: [Positive]) {
  require has_one_more(book, later, form), can_run(book, taken)
  claim later.done_counts() == book.done_counts()
  claim every number in 1..=book.sheets.size {
    later.place(number) == book.place(number) <= number
      and is_unreplaced(later, number)
        == (is_unreplaced(book, number) and number != later.place(later.sheets.size))
  }

  claim can_run(later, taken)
}

proof fn add_original(
  book: Book,
  later: Book,
  stock: [Deque<Positive>],
  more: [Deque<Positive>],
  taken: [Positive],
  form: Int,
) {
  spec number = later.sheets.size

  require can_run(book, taken), is_stock_of(book, stock, taken)
  require has_one_more(book, later, form), later.place(number) == number, more.size == stock.size
  require every each, numbers in stock {
    more[each].items() == if each == form { numbers.items() + [number] } else { numbers.items() }
  }

  claim later.done_counts() == book.done_counts() and can_run(later, taken)
  claim is_stock_of(later, more, taken)

  others_stay(book, later, form, taken)
  prove every each, numbers in more { is_stock(later, each, numbers.items(), taken) } by {
    prove is_stock(book, each, stock[each].items(), taken)
  }
}

proof fn take_copy(
  book: Book,
  later: Book,
  stock: [Deque<Positive>],
  rest: [Deque<Positive>],
  taken: [Positive],
  number: Positive,
) {
  spec form = form_due(book, taken.size)

  require can_run(book, taken), is_stock_of(book, stock, taken), is_popped(stock, rest, form)
  require has_one_more(book, later, form), number == later.sheets.size
  require later.place(number) == stock[form].items()[0], is_unreplaced(book, later.place(number))

  claim later.done_counts() == book.done_counts() and can_run(later, taken + [number])
  claim is_stock_of(later, rest, taken + [number])

  others_stay(book, later, form, taken)
  prove is_stock(book, form, stock[form].items(), taken)
  prove is_ready(later, number, form)
  prove every each, numbers in rest {
    is_stock(later, each, numbers.items(), taken + [number])
  } by {
    prove is_stock(book, each, stock[each].items(), taken)
  }
}

proof fn run_order_reaches(book: Book, numbers: [Positive]) {
  require can_run(book, numbers)
  claim if ordinary_order(book) returns ready { ready.size >= numbers.size }

  pigeonhole_in_range(numbers, number => number, 1, book.sheets.size + 1)
}

// New ordinary sheets change nothing about what's owed.
proof fn same_are_due(book: Book, later: Book) {
  require only_adds_ordinary(book, later)
  claim due_sheets(later) == due_sheets(book)

  same_due_up_to(book, later, later.sheets.size)
}

proof fn same_due_up_to(book: Book, later: Book, end: Int) {
  require 0 <= end, every number in 1..=end { is_due(later, number) == is_due(book, number) }
  decreases end
  claim range_list(1, end + 1).filter(number => is_due(later, number))
    == range_list(1, min(end, book.sheets.size) + 1).filter(number => is_due(book, number))

  if end > 0 { same_due_up_to(book, later, end - 1) }
}
