// Decides which items a sheet has, and in which conditions. Each such choice is a form, and a block
// is one sheet of every form. The order of a sheet's trials is decided elsewhere.
//
// The forms are cut, one after another, from a walk that steps to the next item and the next
// condition together. Whenever that would bring it back to a pair that it has had, it skips one
// item. So it visits every pair once before any pair twice, and can be stopped anywhere.
import ./study { Positive, Study, Trial }

pub data Shape { items: Positive, conditions: Positive, length: Positive } where length <= items

pub fn Shape.of(study: Study) -> Shape {
  Shape { items: study.items.size, conditions: study.conditions.size, length: study.length }
}

fn Shape.pairs(self) -> Int { @items * @conditions }

// The fewest sheets that can have every item in every condition equally often.
pub fn Shape.block_size(self) -> Int { @pairs() / @pairs().gcd(@length) }

// How often a block has each item in each condition.
pub fn Shape.times_per_block(self) -> Int { @length / @pairs().gcd(@length) }

// After this many steps, the items and the conditions both start again.
fn Shape.cycle(self) -> Int { @items * (@conditions / @items.gcd(@conditions)) }

// Returns the trials of a form. Forms are counted from 0.
pub fn Shape.trials(self, form: Size) -> List<Trial> {
  cycle = @cycle()
  List.filled_by(@length, at => {
    step = form * @length + at
    Trial { item: (step + step / cycle) % @items, condition: step % @conditions }
  })
}

// Returns the closest session lengths, one below and one above, whose blocks are at most half as
// large, if there are any.
pub fn Shape.better_lengths(self) -> List<Shape> {
  var below: Shape? = none, above: Shape? = none
  for length in 1..=@items {
    other = Shape { ..self, length }
    if other.block_size() > @block_size() / 2 { continue }
    if length < @length { below = other } else if above is none { above = other }
  }

  [below, above].filter_map(shape => shape)
}
