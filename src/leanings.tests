const shape = Shape { items: 6, conditions: 3, length: 6 }

type Position = Int where 0 <= it < 6

fn leanings_of(sheets: [List<Trial>]) -> Leanings {
  var leanings = Leanings.new(shape)
  for trials in sheets { leanings.add(trials) }
  leanings
}

test "swapping trials counts the same as adding the swapped sheet" (
  swaps: List<(Position, Position)>,
) {
  var trials = shape.trials(1), leanings = leanings_of([shape.trials(0), shape.trials(1)])
  for (a, b) in swaps { leanings.swap(edit trials, a, b) }
  expect leanings.score() == leanings_of([shape.trials(0), copy trials]).score()
  leanings.remove(trials)
  expect leanings.score() == leanings_of([shape.trials(0)]).score()
}

test "an item costs more after the condition that it has followed" {
  leanings = leanings_of([shape.trials(0)])  // where item 1 follows condition 0
  trial = Trial { item: 1, condition: 1 }
  expect leanings.cost(trial, 1, [0, 1]) > leanings.cost(trial, 1, [2, 1])
}

test "an item that came late costs less early" {
  leanings = leanings_of([shape.trials(0)])
  trial = Trial { item: 5, condition: 2 }
  pattern: List<Size> = [0, 2, 1, 0, 2, 1]
  expect leanings.cost(trial, 1, pattern) < leanings.cost(trial, 4, pattern)
}

test "what an item follows pulls no harder once it's far off" {
  pulls = [3, 60, 600].map(count => {
    var leanings = leanings_of(List.filled(count, shape.trials(0)))
    leanings.reweigh()
    trial = Trial { item: 1, condition: 1 }
    (leanings.cost(trial, 1, [0, 1]) - leanings.cost(trial, 1, [2, 1])).round()
  })

  expect pulls[0] < pulls[1]
  expect pulls[1] == pulls[2]
}

test "steps has one count for each two conditions that share a form, and no other" {
  conditions = each(1..=16)
  for length in 1..=18 {
    each_shape = Shape { items: 18, conditions, length }
    var pairs = Set<(Size, Size)>()
    for form in 0..each_shape.block_size() {
      trials = each_shape.trials(form)
      for a in trials {
        for b in trials {
          if a.condition != b.condition { pairs.add((a.condition, b.condition)) }
        }
      }
    }

    leanings = Leanings.new(each_shape)
    expect pairs.keys().map(((from, to)) => leanings.step_index(from, to)).sorted()
      == List.filled_by(conditions * leanings.conditions_met, at => Int(at))
  }
}
