const shape = Shape { items: 6, conditions: 3, length: 6 }

type Position = Int where 0 <= it < 6

fn leanings_of(sheets: [List<Trial>]) -> Leanings {
  var leanings = Leanings.new(shape)
  for trials in sheets { leanings.add(trials) }
  leanings
}

test "swapping trials counts the same as adding the swapped sheet" (
  swaps: List<(Position, Position)>,
) {
  var trials = shape.trials(1), leanings = leanings_of([shape.trials(0), shape.trials(1)])
  for (a, b) in swaps { leanings.swap(edit trials, a, b) }
  expect leanings.score() == leanings_of([shape.trials(0), copy trials]).score()
  leanings.remove(trials)
  expect leanings.score() == leanings_of([shape.trials(0)]).score()
}

test "an item costs more after the condition that it has followed" {
  leanings = leanings_of([shape.trials(0)])  // where item 1 follows condition 0
  trial = Trial { item: 1, condition: 1 }
  expect leanings.cost(trial, 1, [0, 1]) > leanings.cost(trial, 1, [2, 1])
}

test "an item that came late costs less early" {
  leanings = leanings_of([shape.trials(0)])
  trial = Trial { item: 5, condition: 2 }
  pattern: List<Size> = [0, 2, 1, 0, 2, 1]
  expect leanings.cost(trial, 1, pattern) < leanings.cost(trial, 4, pattern)
}

test "what an item follows pulls no harder once it's far off" {
  pulls = [3, 60, 600].map(count => {
    var leanings = leanings_of(List.filled(count, shape.trials(0)))
    leanings.reweigh()
    trial = Trial { item: 1, condition: 1 }
    (leanings.cost(trial, 1, [0, 1]) - leanings.cost(trial, 1, [2, 1])).round()
  })

  expect pulls[0] < pulls[1]
  expect pulls[1] == pulls[2]
}
