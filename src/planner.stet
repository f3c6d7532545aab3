// Decides which sheets to run next, given those that are done or spoiled.
//
// The next sheet is always of the form that has been done least. Of that form's sheets, the one
// that was dealt first goes first, and a spoiled one is copied. Filling each gap with the very
// order that was lost repairs the order effects too.
import ./book { Book, Sheet, originals_in }
import ./dealer { Dealer }
import ./forms { Shape }
import ./study { Positive }

type Queue {
  uses: List<Int>,  // for each form, the sheets that are done or have had their turn
  // For each form, the sheets that are waiting and the spoiled ones that need a copy, in order.
  stock: List<Deque<Positive>>,
}

// Whether a sheet is in the book, and is either waiting or an original that was spoiled.
spec fn can_be_stocked(book: Book, number: Int, form: Int) -> Bool {
  book.has_form(number, form)
    and book.sheets.get(number - 1) is some(sheet)
    and (sheet.outcome == :waiting or (sheet.outcome == :spoiled and sheet.copy_of is none))
}

spec fn is_stock_of(book: Book, stock: [Deque<Positive>]) -> Bool {
  every form, numbers in stock {
    every number in numbers.items() { can_be_stocked(book, number, form) }
  }
}

fn Queue.new(book: Book) -> Queue {
  claim is_stock_of(book, result.stock)

  block_size = Shape.of(book.study).block_size()
  var uses = List.filled(block_size, 0)
  for number in book.numbers_with(:done) { uses[book.sheets[number - 1].form] += 1 }

  unrun = book.numbers_with(:waiting) + unreplaced(book)
  Queue { uses, stock: book.by_form(unrun).map(numbers => Deque.of(numbers)) }
}

// Returns the form whose turn it is, and counts it as used. A tie goes to the first, because the
// forms are most even when they're taken in order.
fn take_turn(edit uses: List<Int>) -> Size {
  claim result < uses.size and every count in old uses { (old uses)[result] <= count }
  claim uses == (old uses).with_item_at(result, (old uses)[result] + 1)

  form = uses.find_min_by(count => count) else panic("a block has at least one form")
  uses[form] += 1
  form
}

// The originals that are spoiled, along with every copy that was made of them.
pub fn unreplaced(book: Book) -> List<Positive> {
  covered = Set.of(book.sheets.filter_map(sheet => if sheet.outcome is :spoiled {
    none
  } else {
    sheet.copy_of
  }))

  book.numbers_with(:spoiled)
    .filter(number => book.sheets[number - 1].copy_of is none and not covered.has(number))
}

// Adds whichever sheets the next `count` sessions need and the book doesn't have yet.
pub fn plan(edit book: Book, count: Positive) {
  // Every sheet that was there stays as it was, with its mark, and the new ones are waiting.
  claim book.study == old book.study and book.sheets.size >= (old book.sheets).size
  claim every at, sheet in old book.sheets { book.sheets[at] == sheet }
  claim every at in (old book.sheets).size..book.sheets.size { book.sheets[at].outcome is :waiting }

  var queue = Queue.new(book), dealer = Dealer.new(book.study)
  for at, sheet in book.sheets {
    invariant dealer.is_at(book.study, originals_in(book.sheets[..at]))

    if sheet.copy_of is none { dealer.record(sheet.trials) }
  }

  for _ in 0..count {
    invariant dealer.is_at(book.study, originals_in(book.sheets))
    invariant is_stock_of(book, queue.stock)

    form = take_turn(edit queue.uses)

    // This deals one sheet, unless a correction has left some form with one more than was planned.
    while queue.stock[form].is_empty() {
      invariant dealer.is_at(book.study, originals_in(book.sheets))
      invariant is_stock_of(book, queue.stock)

      dealt_form = dealer.next_form()
      queue.stock[dealt_form].push_back(book.add(Sheet { form: dealt_form, trials: dealer.deal() }))
    }

    number = queue.stock[form].pop_front() else panic("it was just stocked")
    sheet = book.sheets[number - 1]
    if sheet.outcome is :spoiled {
      _ = book.add(Sheet { form, copy_of: number, trials: sheet.trials })
    }
  }
}

// The number of sessions that would use up what's waiting, replace what's spoiled and end in exact
// balance. If there's nothing to finish, it's one more block.
pub fn sessions_to_finish(book: Book) -> Positive {
  queue = Queue.new(book)
  var blocks = 0
  for form, used in queue.uses { blocks = max(blocks, used + queue.stock[form].size) }
  missing = queue.uses.sum(used => blocks - used)
  if missing > 0 { missing } else { queue.uses.size }
}

// The waiting sheets in the order to run them, up to the first turn that needs a new sheet.
pub fn run_order(book: Book) -> List<Positive> {
  var queue = Queue.new(book), order = List<Positive>()
  loop {
    form = take_turn(edit queue.uses)
    number = queue.stock[form].pop_front() else return order
    if book.sheets[number - 1].outcome is :spoiled { return order }
    order.push(number)
  }
}
