test "there is one step number for each two conditions that share a form, and no other" {
  conditions = each(1..=16)
  for length in 1..=18 {
    shape = Shape { items: 18, conditions, length }
    var pairs = Set<(Size, Size)>()
    for form in 0..shape.block_size() {
      trials = shape.trials(form)
      for a in trials {
        for b in trials {
          if a.condition != b.condition { pairs.add((a.condition, b.condition)) }
        }
      }
    }

    numbers = StepNumbers.new(shape)
    expect pairs.keys().map(((from, to)) => numbers.of(from, to)).sorted()
      == List.filled_by(numbers.count(), at => Int(at))
  }
}
