// Decides which sheets to run next, given those that are done or spoiled.
//
// Make-up sheets lead. After them, the next sheet is always of the form that has been done least.
// Of that form's sheets, the one that was dealt first goes first, and a spoiled one is copied.
// Filling each gap with the very order that was lost repairs the order effects too.
part proofs/planner

import ./book { Book, Sheet, Spot, turns_in }
import ./dealer { Dealer }
import ./forms { Shape }
import ./ledger { due_sheets, is_due, is_owed }
import ./study { Positive }
import ./turns { after_turns, are_level, least_used, take_turn, turns_end_level }

// An ordinary original that's spoiled, as is every copy that was made of it.
pub spec fn is_unreplaced(book: Book, number: Int) -> Bool {
  book.is_marked(number, :spoiled)
    and book.sheets[number - 1].form is not none
    and book.sheets[number - 1].copy_of is none
    and every sheet in book.sheets { sheet.copy_of != number or sheet.outcome == :spoiled }
}

// A waiting sheet of this form, that no spoiled one has to be replaced before.
pub spec fn is_ready(book: Book, number: Int, form: Int) -> Bool {
  book.is_marked(number, :waiting)
    and book.has_form(number, form)
    and every other in 1..=book.place(number) {
      not (book.has_form(other, form) and is_unreplaced(book, other))
    }
}

// The form that will have been done least, once this many more sessions have been run in turn.
pub spec fn form_due(book: Book, sessions: Int) -> Int {
  least_used(after_turns(book.done_counts(), sessions))
}

// Whether these sheets can be run one after another, each of the form that's due.
pub spec fn can_run(book: Book, numbers: [Positive]) -> Bool {
  numbers.all_distinct(number => number)
    and every at, number in numbers { is_ready(book, number, form_due(book, at)) }
}

type Queue {
  uses: List<Int>,  // for each form, the sheets that are done or have had their turn
  // For each form, the sheets that are waiting and the spoiled ones that need a copy, in order.
  stock: List<Deque<Positive>>,
}

// Whether this many sessions, taken in turn, would use all of the stock.
spec fn Queue.is_used_up_by(self, sessions: Int) -> Bool {
  every form, numbers in @stock {
    @uses[form] + numbers.size <= after_turns(@uses, sessions)[form]
  }
}

fn Queue.new(book: Book) -> Queue {
  claim result.uses == book.done_counts() and is_stock_of(book, result.stock, [])

  block_size = Shape.of(book.study).block_size()
  var uses = List.filled(block_size, 0)
  done = book.numbers_with(:done)
  for at, number in done {
    invariant every form, used in uses {
      used == done[..at].count(each => book.has_form(each, form))
    }

    if book.sheets[number - 1].form is some(form) { uses[form] += 1 }
  }

  unrun = book.numbers_with(:waiting) + unreplaced(book)
  Queue { uses, stock: book.by_form(unrun).map(numbers => Deque.of(numbers)) }
}

// The originals that are spoiled, along with every copy that was made of them.
pub fn unreplaced(book: Book) -> List<Positive> {
  claim result.all_distinct(number => number)
  claim every number in result { is_unreplaced(book, number) }
  claim every at in 0..book.sheets.size { not is_unreplaced(book, at + 1) or result.has(at + 1) }

  covered = Set.of(book.sheets.filter_map(sheet => if sheet.outcome is :spoiled {
    none
  } else {
    sheet.copy_of
  }))

  book.numbers_with(:spoiled).filter(number => {
    sheet = book.sheets[number - 1]
    not sheet.is_makeup() and sheet.copy_of is none and not covered.has(number)
  })
}

// Adds whichever sheets the next `count` sessions need and the book doesn't have yet.
pub fn plan(edit book: Book, count: Positive) {
  claim only_adds_ordinary(old book, book) and book.done_counts() == (old book).done_counts()
  claim due_sheets(book) == due_sheets(old book)

  // Those sessions then have their sheets, and if they had them already, nothing is added.
  claim if run_order(book) returns ready { ready.size >= count }
  claim if run_order(old book) returns ready and ready.size >= count {
    book.sheets == old book.sheets
  }

  // A plan with no count lists those sessions and no more.
  claim if sessions_to_finish(old book) returns needed and needed == count {
    if run_order(book) returns ready { ready.size == count }
  }

  plan_ordinary(edit book, max(count - ledger.makeups_due(book).size, 0))
  proof same_are_due(old book, book)
}

// Every sheet that was there stays as it was, with its marks. The new ones are ordinary and
// waiting.
pub spec fn only_adds_ordinary(book: Book, later: Book) -> Bool {
  later.study == book.study
    and later.sheets.size >= book.sheets.size
    and (every at, sheet in book.sheets { later.sheets[at] == sheet })
    and every at in book.sheets.size..later.sheets.size {
      later.sheets[at].outcome is :waiting and later.sheets[at].form is not none
    }
}

// The same, for the sessions that come after the make-up sheets.
fn plan_ordinary(edit book: Book, count: Int) {
  proved require count >= 0
  claim only_adds_ordinary(old book, book) and book.done_counts() == (old book).done_counts()
  claim if ordinary_order(book) returns ready { ready.size >= count }
  claim if ordinary_order(old book) returns ready and ready.size >= count {
    book.sheets == old book.sheets
  }

  claim if sessions_to_finish(old book) returns needed
      and needed == due_sheets(old book).size + count {
    if ordinary_order(book) returns ready { ready.size == count }
  }

  var queue = Queue.new(book), dealer = Dealer.new(book.study)
  spec first = queue
  for at, sheet in book.sheets {
    invariant dealer.is_at(book.study, turns_in(book.sheets[..at]))

    if not sheet.is_makeup() and sheet.copy_of is none {
      dealer.skip(sheet.turns_skipped else 0)
      dealer.record(sheet.trials)
    }
  }

  // The sheets that these sessions will use, which shows that the run order can get that far.
  spec var order: List<Positive> = []
  for session in 0..count {
    invariant dealer.is_at(book.study, turns_in(book.sheets))
    invariant book.done_counts() == (old book).done_counts()
    invariant order.size == session and queue.uses == after_turns(book.done_counts(), session)
    invariant can_run(book, order) and is_stock_of(book, queue.stock, order)

    // A sheet is only added if the order fell short.
    invariant identical(book, old book) or reaches_at_most(old book, count - 1)

    // Nothing is dealt into stock, so it only runs down.
    invariant every each, numbers in queue.stock {
      numbers.size <= max(first.uses[each] + first.stock[each].size - queue.uses[each], 0)
    }

    form = take_turn(edit queue.uses)

    if queue.stock[form].is_empty() {
      spec before = book
      spec stock = queue.stock
      proof front_decides(book, stock, order)

      // If a sheet and its copy both count, their form is one ahead, and has to miss a turn.
      skipped = dealer.turns_until(form)
      dealer.skip(skipped)
      dealt = Sheet { form, turns_skipped: Positive.of(skipped), trials: dealer.deal() }
      queue.stock[form].push_back(book.add(dealt))
      proof add_original(before, book, stock, queue.stock, order, form)
    }

    spec before = book
    spec stock = queue.stock
    proof front_decides(book, stock, order)
    number = queue.stock[form].pop_front() else panic("it was just stocked")
    sheet = book.sheets[number - 1]
    if sheet.outcome is :spoiled {
      _ = book.add(Sheet { ..sheet, copy_of: number, turns_skipped: none, outcome: :waiting })
      proof take_copy(before, book, stock, queue.stock, order, book.sheets.size)
      spec order = order + [book.sheets.size]
    } else {
      proof take_waiting(book, stock, queue.stock, order)
      spec order = order + [number]
    }
  }

  proof run_order_reaches(book, order)
  proof front_decides(book, queue.stock, order)

  // With no stock left, the run order can't go past these sessions.
  prove if first.is_used_up_by(count) { reaches_at_most(book, count) }
}

// The number of sessions that would use up what's waiting, replace what's spoiled and leave every
// form done equally often. If there's nothing to finish, it's one more block.
pub fn sessions_to_finish(book: Book) -> Positive {
  spec makeups = due_sheets(book).size
  claim result >= makeups and are_level(after_turns(book.done_counts(), result - makeups))
  claim Queue.new(book).is_used_up_by(result - makeups)

  queue = Queue.new(book)
  var blocks = 0
  for form, used in queue.uses {
    invariant every each in 0..form { queue.uses[each] + queue.stock[each].size <= blocks }

    blocks = max(blocks, used + queue.stock[form].size)
  }

  missing = queue.uses.sum(used => blocks - used)
  sessions = ledger.makeups_due(book).size + missing
  proof if sessions > 0 {
    turns_end_level(queue.uses, blocks, missing)
  } else {
    turns_end_level(queue.uses, blocks + 1, queue.uses.size)
  }

  if sessions > 0 { sessions } else { queue.uses.size }
}

pub fn run_order(book: Book) -> List<Positive> {
  claim result == due_sheets(book) + ordinary_order(book)

  ledger.makeups_due(book) + ordinary_order(book)
}

// The waiting ordinary sheets in the order to run them, up to the first turn that needs a new one.
pub fn ordinary_order(book: Book) -> List<Positive> {
  // Each is of the form that has been done least by then, and no such order goes further.
  claim can_run(book, result)
  claim every other: List<Positive> { not can_run(book, other) or other.size <= result.size }

  var queue = Queue.new(book), order = List<Positive>()
  loop {
    invariant queue.uses == after_turns(book.done_counts(), order.size)

    // The queue holds just the sheets that are left to run.
    invariant can_run(book, order) and is_stock_of(book, queue.stock, order)

    spec stock = queue.stock
    proof front_decides(book, stock, order)
    form = take_turn(edit queue.uses)
    number = queue.stock[form].pop_front() else return order
    if book.sheets[number - 1].outcome is :spoiled { return order }
    proof take_waiting(book, stock, queue.stock, order)
    order.push(number)
  }
}
