data Addition { row: Int, column: Int, amount: i8 } where 0 <= row < 2, 0 <= column < 4

// With four columns and two rows, every fraction here is exact.
test "a tally agrees with a plain table" (additions: List<Addition>) {
  var tally = Tally.new(2, 4), table = List.filled(2, List.filled(4, 0))
  for addition in additions {
    tally.add(addition.row, addition.column, addition.amount)
    table[addition.row][addition.column] += addition.amount
  }

  var squares = 0.0
  for row, counts in table {
    for column, count in counts {
      excess = F64(count) - F64(counts.sum()) / 4.0
      expect tally.excess(row, column) == excess
      squares += excess * excess
    }
  }

  expect tally.unevenness() == squares
  expect tally.variance() == squares / 8.0
}

test "a tally with nothing to count is even" {
  expect Tally.new(1, 0).unevenness() == 0.0
  expect Tally.new(1, 0).variance() == 0.0
}
