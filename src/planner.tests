import random
import ./book { Outcome, Spot }
import ./orders { expect_even_places, follows_on, is_about_equal }
import ./samples { sample, spread }
import ./study { Study, Trial }

// Its blocks have four sheets.
fn planned(count: Positive) -> Book {
  var book = Book.new(sample(8, 4, 8))
  plan(edit book, count)
  book
}

fn mark_all(edit book: Book, numbers: [Positive], outcome: Outcome) {
  for number in numbers { book.mark(number, outcome) }
}

test "sheets are run in the order of their numbers, and planning again only tops them up" {
  var book = planned(3)
  expect run_order(book) == [1, 2, 3]
  plan(edit book, 2)
  expect book.sheets == planned(3).sheets
  mark_all(edit book, [1, 2], :done)
  plan(edit book, 5)
  expect run_order(book) == [3, 4, 5, 6, 7]
  expect book.sheets.map(sheet => sheet.trials) == planned(7).sheets.map(sheet => sheet.trials)
}

test "a spoiled sheet is copied under a new number and goes first, as often as it takes" {
  var book = planned(8)
  mark_all(edit book, [1, 3], :done)
  book.mark(2, :spoiled)
  expect run_order(book).is_empty()
  plan(edit book, sessions_to_finish(book))
  expect run_order(book) == [9, 4, 5, 6, 7, 8]
  book.mark(9, :spoiled)
  plan(edit book, 1)
  expect run_order(book) == [10, 4, 5, 6, 7, 8]
  expect book.sheets[9] == Sheet { form: 1, copy_of: 2, trials: book.sheets[1].trials }
}

test "when two teams have shared out the sheets, the forms that neither reached go first" {
  var book = planned(16)
  mark_all(edit book, [1, 2, 3, 4, 5, 9, 10, 11], :done)
  expect run_order(book) == [8, 6, 7, 12, 13, 14, 15, 16]
}

test "if a spoiled sheet turns out to be good after its copy was run, the others catch up" {
  var book = planned(4)
  book.mark(1, :spoiled)
  plan(edit book, 4)
  mark_all(edit book, [1, 2, 3, 4, 5], :done)
  expect sessions_to_finish(book) == 3
  plan(edit book, 3)
  expect run_order(book) == [6, 7, 8]
  expect book.sheets[5..].map(sheet => sheet.trials)
    == planned(8).sheets[5..].map(sheet => sheet.trials)
}

test "after a form has missed a turn, it makes no difference how many are planned at a time" {
  var book = planned(4)
  twin = each(1..=4)
  book.mark(twin, :spoiled)
  plan(edit book, 4)
  book.mark(twin, :waiting)

  var stepwise = copy book
  for count in 1..=16 { plan(edit stepwise, count) }
  plan(edit book, 16)
  expect stepwise.sheets == book.sheets and book.sheets.size == 16
}

test "a make-up sheet isn't copied, and leaves the ordinary sheets' trials and turns alone" {
  var book = planned(3)
  book.add_makeup(book.sheets[0].trials, List.filled_by(8, at => Spot { sheet: 1, trial: at + 1 }))
  book.mark(4, each(Outcome.all))
  expect unreplaced(book).is_empty()
  plan(edit book, 12)
  expect book.sheets.filter(sheet => not sheet.is_makeup()) == planned(12).sheets
}

// The rest check the rules in NOTES.md on whole studies, from the trials alone.

type Small = Int where 0 <= it <= 11
type Event = plan(Small) | run_next | spoil_next | mark(Small, Outcome)

fn small_book(items: Small, conditions: Small, length: Small, streak: Small) -> Book {
  Book.new(sample(items + 1, 2 + conditions % 4, 1 + length % (items + 1), 1 + streak % 3))
}

fn run_next(edit book: Book, outcome: Outcome) {
  plan(edit book, 1)
  book.mark(run_order(book)[0], outcome)
}

fn done_trials(book: Book) -> List<Trial> {
  book.sheets.filter(sheet => sheet.outcome is :done).flat_map(sheet => sheet.trials)
}

fn pair_counts(book: Book) -> List<Int> {
  conditions = book.study.conditions.size
  var counts = List.filled(book.study.items.size * conditions, 0)
  for trial in done_trials(book) { counts[trial.item * conditions + trial.condition] += 1 }
  counts
}

test "whatever happens, sheets keep the rules and stay as dealt, and the plan ends in balance" (
  items: Small,
  conditions: Small,
  length: Small,
  streak: Small,
  events: List<Event>,
) {
  set_time_limit(120s)
  var book = small_book(items, conditions, length, streak)
  for event in events {
    before = copy book.sheets
    match event {
      :plan(count) => {
        plan(edit book, count + 1)
        expect book.sheets[..before.size] == before
        expect run_order(book).size > count
      }
      :run_next => run_next(edit book, :done)
      :spoil_next => run_next(edit book, :spoiled)
      :mark(at, outcome) => if at < book.sheets.size { book.mark(at + 1, outcome) }
    }

    for at, sheet in before { expect book.sheets[at].trials == sheet.trials }
  }

  plan(edit book, sessions_to_finish(book))
  mark_all(edit book, run_order(book), :done)
  expect book.numbers_with(:waiting).is_empty()
  expect spread(pair_counts(book)) == 0
  expect unreplaced(book).is_empty()
  expect Book.restore(book.study, book.sheets).sheets == book.sheets
  for sheet in book.sheets {
    expect Set.of(sheet.trials.map(trial => trial.item)).size == book.study.length
    expect sheet.trials
      .chunks_by(trial => trial.condition)
      .all(run => run.size <= book.study.streak)
  }
}

test "however few come and whichever are spoiled, following the plan keeps counts within one" (
  items: Small,
  conditions: Small,
  length: Small,
  spoils: List<Bool>,
) {
  var book = small_book(items, conditions, length, 1)
  for is_spoiled in spoils {
    run_next(edit book, if is_spoiled { :spoiled } else { :done })
    expect spread(pair_counts(book)) <= 1

    done = book.sheets.filter(sheet => sheet.outcome is :done)
    for at in 0..book.study.length {
      expect spread(
        List.filled_by(
          book.study.conditions.size,
          condition => done.count(sheet => sheet.trials[at].condition == condition),
        )
      ) <= 1
    }
  }
}

// Drawn events seldom leave a sheet and its copy both counting, so this begins with some that do.
test "whatever is corrected, a plan with no count deals just what exact balance needs" (
  items: Small,
  conditions: Small,
  length: Small,
  corrections: List<(Small, Outcome, Outcome)>,
) {
  var book = small_book(items, conditions, length, 1)
  plan(edit book, 12)
  for (at, outcome, of_last) in corrections.first_items(6) {
    book.mark(at + 1, :spoiled)
    plan(edit book, 12)
    book.mark(at + 1, outcome)
    book.mark(book.sheets.size, of_last)
  }

  plan(edit book, sessions_to_finish(book))
  planned_once = copy book.sheets
  plan(edit book, sessions_to_finish(book))
  expect book.sheets == planned_once

  mark_all(edit book, run_order(book), :done)
  expect book.numbers_with(:waiting).is_empty() and unreplaced(book).is_empty()
  expect spread(pair_counts(book)) == 0
}

fn done_sheets(book: Book) -> List<List<Trial>> {
  book.sheets.filter(sheet => sheet.outcome is :done).map(sheet => sheet.trials)
}

// What goes wrong, besides spoiled sessions.
type Trouble = nothing_else | skipped_sheets | mistaken_marks

// Completes this many sessions, in days of up to `most_a_day`. Each day's sheets are run as they
// were printed, and one in four is spoiled, even if it's a copy.
fn field_trip(study: Study, sessions: Int, most_a_day: Int, trouble: Trouble) -> Book {
  require not study.repeats_a_name()

  var book = Book.new(study), rng = random.new(study.seed)
  while book.numbers_with(:done).size < sessions {
    count = min(1 + rng.below(most_a_day), sessions - book.numbers_with(:done).size)
    plan(edit book, count)
    for number in run_order(book)[..count] {
      if trouble is :skipped_sheets and rng.below(5) == 0 { continue }
      book.mark(number, if rng.below(4) == 0 { :spoiled } else { :done })
    }

    // A spoiled sheet turns out to be good, so the same order may count twice.
    if trouble is :mistaken_marks and rng.below(4) == 0 {
      if rng.choice(book.numbers_with(:spoiled)) is some(number) { book.mark(number, :done) }
    }
  }

  book
}

test "in short sessions that were spoiled and replanned, what an item follows still evens out" {
  set_time_limit(120s)
  (items, conditions, length, sessions) = each((12, 3, 4, 900), (24, 4, 6, 960))
  study = sample(items, conditions, length)
  book = field_trip(study, sessions, 40, each(Trouble.all))
  expect book.sheets.count(sheet => sheet.copy_of is not none) > sessions / 5
  for counts in follows_on(study, done_sheets(book)) { expect is_about_equal(counts) }
}

test "after 60 long sessions and others that were spoiled, every order effect is even" {
  study = sample(12, 3, 12, seed: each(1..=5))
  book = field_trip(study, 60, each(1, 8), each(Trouble.nothing_else, Trouble.skipped_sheets))
  expect book.sheets.count(sheet => sheet.copy_of is not none) >= 10
  expect_even_places(study, done_sheets(book))
  for counts in follows_on(study, done_sheets(book)) { expect spread(counts) <= 6 }
}

test "spoiled and skipped sheets leave no trace: the completed ones are those of a smooth trip" (
  items: Small,
  conditions: Small,
  length: Small,
  streak: Small,
  seed: u8,
) {
  var smooth = Book.new(Study { ..small_book(items, conditions, length, streak).study, seed })
  troubled = field_trip(smooth.study, 20, 6, :skipped_sheets)
  plan(edit smooth, 20)
  mark_all(edit smooth, run_order(smooth), :done)
  expect in_any_order(done_sheets(troubled)) == in_any_order(done_sheets(smooth))
}

fn in_any_order(sheets: [List<Trial>]) -> List<Text> { sheets.map(trials => "{trials}").sorted() }

// Dealing isn't proved to keep the streak. If it didn't, `plan` would panic and save nothing.
test "every small design can be dealt, even with one condition or more conditions than trials" {
  set_time_limit(120s)
  conditions = each(1..=7)
  for items in 1..=9 {
    for length in 1..=items {
      for streak in [1, 2, Int.max_value()] {
        if conditions == 1 and streak < length { continue }
        var book = Book.new(sample(items, conditions, length, streak, seed: length - items))
        plan(edit book, 2 * conditions + 1)
        expect run_order(book).size == 2 * conditions + 1
      }
    }
  }
}
