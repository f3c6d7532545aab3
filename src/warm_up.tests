import ./book { Sheet }
import ./planner
import ./samples { longest_run, sample, with_warm_ups }

// The warm-ups' conditions on a sheet of four items, where an item's condition is its parity.
fn conditions_before(items: [Size], warm_ups: Int, streak: Int) -> List<Size> {
  sheet = Sheet { form: 0, trials: items.map(item => Trial { item, condition: item % 2 }) }
  book = Book.restore(with_warm_ups(sample(4, 2, 4, streak), warm_ups), [sheet])
  trials(book, 1).map(trial => trial.condition)
}

test "warm-ups take the conditions in turn from the first, even right up to the streak" {
  expect conditions_before([1, 0, 3, 2], 3, streak: 1) == [0, 1, 0]
  expect conditions_before([0, 1, 2, 3], 3, streak: 2) == [0, 1, 0]
  expect conditions_before([0, 2, 1, 3], 3, streak: 3) == [0, 1, 0]
  expect conditions_before([0, 2, 1, 3], 0, streak: 2).is_empty()
}

test "warm-ups begin from the second condition if their last would make trial 1's run too long" {
  expect conditions_before([0, 1, 2, 3], 3, streak: 1) == [1, 0, 1]
  expect conditions_before([0, 2, 1, 3], 1, streak: 2) == [1]
  expect conditions_before([1, 3, 0, 2], 2, streak: 2) == [1, 0]
}

test "in every small design, a session keeps the streak, and its warm-ups move only if they must" {
  conditions = each(1..=4)
  for length in 1..=5 {
    for streak in [1, 2, 3, 6, Int.max_value()] {
      for count in 1..=5 {
        if conditions == 1 and streak < length + count { continue }
        var book = Book.restore(with_warm_ups(sample(5, conditions, length, streak), count), [])
        planner.plan(edit book, 2 * conditions)
        usual = List.filled_by(count, at => at % conditions)
        for at, sheet in book.sheets {
          given = trials(book, at + 1).map(trial => Int(trial.condition))
          numbered = sheet.trials.map(trial => Int(trial.condition))
          expect given.size == count and longest_run(given + numbered) <= streak
          expect given == usual or longest_run(usual + numbered) > streak
        }
      }
    }
  }
}
