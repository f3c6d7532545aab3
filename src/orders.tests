// Counts the order effects on some sheets, for the dealer's tests and the planner's.
import ./samples { spread }
import ./study { Study, Trial }

// Every position that an item had on these sheets.
pub fn positions_of(item: Int, sheets: [List<Trial>]) -> List<Int> {
  sheets.filter_map(trials => trials.find_where(trial => trial.item == item)).map(at => Int(at))
}

// How often each condition came straight after each different one on these sheets.
pub fn steps_on(sheets: [List<Trial>]) -> Map<(Size, Size), Int> {
  var steps = Map<(Size, Size), Int>()
  for trials in sheets {
    for at in 1..trials.size {
      step = (trials[at - 1].condition, trials[at].condition)
      if step.0 != step.1 { steps.increment(step) }
    }
  }

  steps
}

// For each item, how often it came straight after each condition on these sheets.
pub fn follows_on(study: Study, sheets: [List<Trial>]) -> List<List<Int>> {
  var follows = List.filled(study.items.size, List.filled(study.conditions.size, 0))
  for trials in sheets {
    for at in 1..trials.size { follows[trials[at].item][trials[at - 1].condition] += 1 }
  }

  follows
}

// Whether the largest count is at most 1.3 times the smallest.
pub fn is_about_equal(counts: [Int]) -> Bool {
  counts.all(most => counts.all(least => most * 10 <= least * 13))
}

// Expects the items' places, the conditions' places and which condition follows which to be even.
pub fn expect_even_places(study: Study, sheets: [List<Trial>]) {
  means = List.filled_by(study.items.size, item => {
    positions = positions_of(item, sheets)
    F64(positions.sum()) / F64(positions.size)
  })

  expect means.all(latest => means.all(earliest => latest - earliest <= F64(study.length) / 30.0))

  conditions = study.conditions.size
  for at in 0..study.length {
    counts =
      List.filled_by(conditions, each => sheets.count(trials => trials[at].condition == each))
    expect spread(counts.map(count => Int(count))) <= 1
  }

  steps = steps_on(sheets)
  expect steps.size == conditions * (conditions - 1)
  expect spread(steps.values()) <= 6
}
