// Numbers the steps that a study's sheets can have, from 0 and with no gaps, so that they can be
// tallied. A step is one condition straight after a different one.
//
// Think of the conditions as a circle. A form has `length` neighbors from it, so each condition
// only ever meets an unbroken arc of partners, and in a short session that isn't all of the others.
// Steps that can't happen get no number, since their counts could never catch up with the rest.
// Nor do repeats, since fixing how many there are would let a volunteer guess what's next.
import ./forms { Shape }

pub type StepNumbers { shape: Shape, partners: Size }

pub fn StepNumbers.new(shape: Shape) -> StepNumbers {
  // Forms start at multiples of the stride, so those that have a given condition span this many.
  stride = shape.conditions.gcd(shape.length)
  arc = min(2 * shape.length - stride, shape.conditions)
  StepNumbers { shape, partners: arc - 1 }
}

pub fn StepNumbers.count(self) -> Int { @shape.conditions * @partners }

// Each condition has a row of numbers, with one for each partner. Those that are ahead of it fill
// the row from the start, and those behind it from the end, so it doesn't matter how many are on
// each side. With 10 conditions and length 3, the row of condition 0 is for 1, 2, 8 and 9.
pub fn StepNumbers.of(self, from: Size, to: Size) -> Int {
  ahead = if to > from { to - from } else { to - from + @shape.conditions }
  behind = @shape.conditions - ahead
  column = if ahead < @shape.length { ahead - 1 } else { @partners - behind }
  from * @partners + column
}
