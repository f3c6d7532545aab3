// Words what the researcher reads in the terminal.
import unicode
import ./balance
import ./book { Book, Outcome, TrialMark }
import ./forms { Shape }
import ./ledger
import ./numbers
import ./planner
import ./study { Positive, Study }

// As in "1 sheet" or "3 sheets".
fn quantity(count: Int, noun: Str) -> Text { count.with_noun(noun, "{noun}s") }

fn lines(texts: [Text]) -> Text { texts.map(text => "{text}\n").join("") }

pub fn summary(study: Study) -> Text {
  shape = Shape.of(study)
  pictures = study.items.count(item => item.kind is :picture)
  items = "{quantity(pictures, "picture")} and {quantity(shape.items - pictures, "sound")}"
  block = quantity(shape.block_size(), "sheet")
  times = quantity(shape.times_per_block(), "time")
  tips = shape.better_lengths().map(
    other => "With length: {other.length}, a block would be only {quantity(other.block_size(), "sheet")}."
  )
  var texts: List<Text> = [
    "{study.title}: {items} in {quantity(shape.conditions, "condition")}.",
    "A session has {quantity(study.length, "trial")}, and the longest streak is {study.streak}.",
  ]
  if not study.warm_ups.is_empty() {
    texts.push("It begins with {quantity(study.warm_ups.size, "warm-up trial")} as well.")
  }

  texts.push("A block is {block}, and has every item in every condition {times}.")
  lines(texts + tips)
}

// Says which sheets were added, given how many there were before.
pub fn added(book: Book, had: Size) -> Text {
  var texts = List<Text>(), new = List<Positive>()
  for at in had..book.sheets.size {
    new.push(at + 1)
    if book.sheets[at].copy_of is some(original) {
      texts.push("Sheet {at + 1} takes the place of sheet {original}.")
    }
  }

  headline = if new.is_empty() { "No new sheets are needed." } else { "New: {numbers.text(new)}." }
  lines([headline]) + lines(texts) + reminder(book) + what_next(book)
}

// Says what marking these sheets will change.
pub fn marking(book: Book, chosen: [Positive], outcome: Outcome) -> Text {
  marks = now_or_already(outcome.name, chosen, number => book.sheets[number - 1].outcome == outcome)
  if outcome is :done { marks } else { marks + lost_marks_cleared(book, chosen) }
}

// A sheet keeps its lost marks only while it's done, and nothing else records which they were.
fn lost_marks_cleared(book: Book, chosen: [Positive]) -> Text {
  chosen.sorted()
    .map(number => listed("No longer lost on sheet {number}", book.sheets[number - 1].lost))
    .join("")
}

// Says what marking these trials of one sheet will change.
pub fn trial_marking(book: Book, number: Positive, chosen: [Positive], mark: TrialMark) -> Text {
  lost = book.sheets[number - 1].lost
  label = "{mark.name} on sheet {number}"
  now_or_already(label, chosen, trial => lost.has(trial) == (mark is :lost))
}

// A repeated mark is pointed out, since it may mean that a number was mistyped, or that a sheet was
// run twice.
fn now_or_already(label: Str, chosen: [Positive], has_mark: fn(Positive) -> Bool) -> Text {
  listed("Now {label}", chosen.filter(number => not has_mark(number)))
    + listed("Already {label}", chosen.filter(number => has_mark(number)))
}

// A line of sheet or trial numbers, or nothing if there are none.
fn listed(label: Str, list: [Positive]) -> Text {
  if list.is_empty() { "" } else { "{label}: {numbers.text(list)}.\n" }
}

fn reminder(book: Book) -> Text {
  count = ledger.needing_makeup(book).size
  if count == 0 { "" } else { "Lost trials that still need `sessions makeup`: {count}.\n" }
}

pub fn what_next(book: Book) -> Text {
  order = planner.run_order(book)
  if order.is_empty() { return "Run `sessions plan` before the next session.\n" }
  listed("Run next, in this order", order)
}

pub fn status(book: Book) -> Text {
  var text = "{book.study.title}\n"
  text += listed("Done", book.numbers_with(:done))
  text += listed("Spoiled", book.numbers_with(:spoiled))
  text += listed("Waiting", book.numbers_with(:waiting))
  text += listed("Not yet replaced", planner.unreplaced(book))
  for at, sheet in book.sheets { text += listed("Lost on sheet {at + 1}", sheet.lost) }

  // A make-up sheet only stands in for ordinary ones, so on its own it gives nothing to balance.
  if book.sheets.any(sheet => sheet.outcome is :done and not sheet.is_makeup()) {
    text += "\n{balance_so_far(book)}\n"
  }

  text + reminder(book) + what_next(book)
}

fn balance_so_far(book: Book) -> Text {
  counted = ledger.counted(book)
  complete = balance.numbered_blocks(book).count(block => balance.is_complete(block, counted))
  blocks = quantity(complete, "complete block")
  size = quantity(Shape.of(book.study).block_size(), "sheet")
  missing = balance.sessions_to_balance(book)
  verdict = if missing == 0 {
    "Items and conditions are in exact balance."
  } else {
    "Exact balance needs {quantity(missing, "more session")}."
  }

  coverage = balance.coverage(book, counted)
  order = balance.order_effects(book)
  var rows: List<List<Text>> = [["In the sessions that are done", "least", "most"]]
  for (label, values) in [
    ("an item in a condition", coverage.pairs),
    ("an item", coverage.items),
    ("a condition", coverage.conditions),
    ("a condition in a position", order.positions),
    ("a condition after a different one", order.steps),
  ] {
    if (values.min(), values.max()) is (some(least), some(most)) {
      rows.push(["  {label}", "{least}", "{most}"])
    }
  }

  means = order.mean_positions
  if (means.min_by(mean => mean), means.max_by(mean => mean)) is (some(least), some(most)) {
    rows.push(["  an item's mean position", least.to_fixed(1), most.to_fixed(1)])
  }

  "{blocks} of {size}. {verdict}\n" + unicode.format_table(rows, [:left, :right, :right])
}
