import ./samples { spread }

fn each_small_shape(check: fn(Shape)) {
  for items in 1..=18 {
    for conditions in 1..=6 {
      for length in 1..=items { check(Shape { items, conditions, length }) }
    }
  }
}

test "a form has no item twice, and shares its trials evenly among the conditions" {
  each_small_shape(shape => {
    for form in 0..shape.block_size() {
      trials = shape.trials(form)
      expect Set.of(trials.map(trial => trial.item)).size == shape.length
      expect spread(List.filled_by(shape.conditions, c => trials.count(t => t.condition == c))) <= 1
    }
  })
}

test "counts differ by at most one after any form, and by none only at the block's end" {
  each_small_shape(shape => {
    var pairs = List.filled(shape.items * shape.conditions, 0)
    var items = List.filled(shape.items, 0), conditions = List.filled(shape.conditions, 0)
    for form in 0..shape.block_size() {
      for trial in shape.trials(form) {
        pairs[trial.item * shape.conditions + trial.condition] += 1
        items[trial.item] += 1
        conditions[trial.condition] += 1
      }

      expect spread(pairs) == if form == shape.block_size() - 1 { 0 } else { 1 }
      expect spread(items) <= 1 and spread(conditions) <= 1
    }

    expect pairs[0] == shape.times_per_block()
  })
}

test "suggests nearby lengths that need far fewer volunteers" {
  awkward = Shape { items: 24, conditions: 3, length: 13 }
  expect awkward.block_size() == 72
  expect awkward.better_lengths().map(shape => (shape.length, shape.block_size()))
    == [(12, 6), (14, 36)]
  expect Shape { items: 24, conditions: 3, length: 24 }.better_lengths().is_empty()
}
