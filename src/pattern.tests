import ./samples { longest_run }

fn conditions_of(shape: Shape, form: Size) -> List<Size> {
  shape.trials(form % shape.block_size()).map(trial => trial.condition)
}

test "a round fits its forms, keeps the streak, and has each condition once in each position" {
  var rng = random.new(1)
  for conditions in 2..=9 {
    for length in 1..=20 {
      for streak in 1..=3 {
        shape = Shape { items: 20, conditions, length }
        patterns = Patterns.new(shape, streak)
        var pattern = patterns.fresh(conditions_of(shape, conditions), edit rng)
        var seen = Set<(Int, Size)>()
        for form in conditions..2 * conditions {
          expect pattern.sorted() == conditions_of(shape, form).sorted()
          expect longest_run(pattern) <= streak
          for at, condition in pattern { seen.add((at, condition)) }
          pattern = patterns.shifted(pattern)
        }

        expect seen.size == length * conditions
      }
    }
  }
}

test "with one trial in each of four conditions, a round has each follow each other just once" (
  seed: u8,
) {
  shape = Shape { items: 4, conditions: 4, length: 4 }
  patterns = Patterns.new(shape, 1)
  var rng = random.new(seed), steps = Set<(Size, Size)>()
  var pattern = patterns.fresh([0, 1, 2, 3], edit rng)
  for _ in 0..4 {
    for at in 1..4 { steps.add((pattern[at - 1], pattern[at])) }
    pattern = patterns.shifted(pattern)
  }

  expect steps.size == 12
}

test "later rounds make up for steps that earlier ones had too few of" {
  shape = Shape { items: 12, conditions: 3, length: 12 }
  var patterns = Patterns.new(shape, 2), rng = random.new(1)
  for _ in 0..3 { patterns.record(conditions_of(shape, 0)) }
  expect patterns.distances == [0, 33, 0]
  pattern = patterns.fresh(conditions_of(shape, 0), edit rng)
  for _ in 0..3 { patterns.record(pattern) }
  expect patterns.distances[2] > patterns.distances[1] - 33
}

test "a streak that's allowed is used, so that conditions don't just take turns" {
  shape = Shape { items: 60, conditions: 2, length: 60 }
  var rng = random.new(1)
  expect longest_run(Patterns.new(shape, 3).fresh(conditions_of(shape, 0), edit rng)) == 3
}
