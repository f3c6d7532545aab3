// A table of counts that should be equal along each row. It keeps up with how uneven they are, so
// that a search can try a change without going over the whole table.

pub type Tally {
  width: Size,
  counts: List<Int>,
  totals: List<Int>,  // of each row
  squares: i128 = 0,  // `unevenness` times the width, which is a whole number
}

pub fn Tally.new(rows: Size, width: Size) -> Tally {
  Tally { width, counts: List.filled(rows * width, 0), totals: List.filled(rows, 0) }
}

// Adding a negative amount takes back an earlier one exactly.
pub fn Tally.add(edit self, row: Int, column: Int, amount: Int) {
  @squares += i128(amount) * (2 * @scaled_excess(row, column) + amount * (@width - 1))
  @counts[row * @width + column] += amount
  @totals[row] += amount
}

// How far a count is above the mean of its row.
pub fn Tally.excess(self, row: Int, column: Int) -> F64 {
  F64(@scaled_excess(row, column)) / F64(@width)
}

fn Tally.scaled_excess(self, row: Int, column: Int) -> Int {
  @counts[row * @width + column] * @width - @totals[row]
}

// The sum of the squares of all the counts' excesses.
pub fn Tally.unevenness(self) -> F64 {
  if @counts.is_empty() { 0.0 } else { F64(@squares) / F64(@width) }
}

// The mean of those squares.
pub fn Tally.variance(self) -> F64 {
  if @counts.is_empty() { 0.0 } else { @unevenness() / F64(@counts.size) }
}
