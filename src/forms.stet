// Decides which items a sheet has, and in which conditions. Each such choice is a form, and a block
// is one sheet of every form. The order of a sheet's trials is decided elsewhere.
//
// The forms are cut, one after another, from a walk that steps to the next item and the next
// condition together. Whenever that would bring it back to a pair that it has had, it skips one
// item. So it visits every pair once before any pair twice, and can be stopped anywhere.
part proofs/forms

import ./study { Positive, Study, Trial }

pub data Shape { items: Size, conditions: Size, length: Size }
  where 1 <= length <= items, conditions >= 1

pub fn Shape.of(study: Study) -> Shape {
  claim result.items == study.items.size and result.conditions == study.conditions.size
  claim result.length == study.length

  Shape { items: study.items.size, conditions: study.conditions.size, length: study.length }
}

fn Shape.pairs(self) -> Int { @items * @conditions }

// The fewest sheets that can have every item in every condition equally often.
pub fn Shape.block_size(self) -> Int {
  claim result == @form_count() by { block_is_fewest(self) }

  @pairs() / @pairs().gcd(@length)
}

// The same number, found by trying each in turn.
pub spec fn Shape.form_count(self) -> Int {
  opaque

  claim result >= 1 and @can_be_exact(result)
  claim every fewer in 1..result { not @can_be_exact(fewer) }

  pairs = @items * @conditions
  for sheets in 1..pairs {
    invariant every fewer in 1..sheets { not @can_be_exact(fewer) }

    if @can_be_exact(sheets) { return sheets }
  }

  pairs
}

pub spec fn Shape.can_be_exact(self, sheets: Int) -> Bool {
  sheets * @length % (@items * @conditions) == 0
}

// How often a block has each item in each condition.
pub fn Shape.times_per_block(self) -> Int { @length / @pairs().gcd(@length) }

// After this many steps, the items and the conditions both start again.
fn Shape.cycle(self) -> Int { @items * (@conditions / @items.gcd(@conditions)) }

// The trials that the walk visits in these steps.
pub spec fn Shape.walk(self, from: Int, to: Int) -> [Trial] {
  range_list(from, to).map(step => @trial_at(step))
}

spec fn Shape.trial_at(self, step: Int) -> Trial {
  cycle = @items * (@conditions / @items.gcd(@conditions))
  if step < 0 or cycle < 1 { return Trial { item: 0, condition: 0 } }
  Trial { item: (step + step / cycle) % @items, condition: step % @conditions }
}

// Returns the trials of a form. Forms are counted from 0.
pub fn Shape.trials(self, form: Size) -> List<Trial> {
  claim result == @walk(form * @length, form * @length + @length)
  claim result.all_distinct(trial => trial.item) by { form_has_no_item_twice(self, form) }

  cycle = @cycle()
  List.filled_by(@length, at => {
    step = form * @length + at
    Trial { item: (step + step / cycle) % @items, condition: step % @conditions }
  })
}

// How often a trial comes on this many sheets, when they take the first `forms` forms in turn.
pub spec fn Shape.times_in_turn(self, forms: Int, sheets: Int, trial: Trial) -> Int {
  decreases sheets

  if sheets <= 0 or forms <= 0 { return 0 }
  first = (sheets - 1) % forms * @length
  @times_in_turn(forms, sheets - 1, trial) + @walk(first, first + @length).count_of(trial)
}

// Whether a count is the average for an item in a condition on this many sheets, rounded up or
// down. If the average is a whole number, the count is exactly that.
pub spec fn Shape.is_fair(self, count: Int, sheets: Int) -> Bool {
  (count - 1) * (@items * @conditions) < sheets * @length < (count + 1) * (@items * @conditions)
}

pub proof fn forms_in_turn_are_fair(shape: Shape, forms: Int, sheets: Int, trial: Trial) {
  require forms >= 1, sheets >= 0, forms * shape.length % (shape.items * shape.conditions) == 0
  require trial.item < shape.items, trial.condition < shape.conditions
  claim shape.is_fair(shape.times_in_turn(forms, sheets, trial), sheets)

  times_by_blocks(shape, forms, sheets, trial)
  walk_is_fair(shape, forms * shape.length, trial)
  walk_is_fair(shape, sheets % forms * shape.length, trial)
  pairs = shape.items * shape.conditions
  in_block = shape.walk(0, forms * shape.length).count_of(trial)
  prove sheets * shape.length == sheets / forms * in_block * pairs + sheets % forms * shape.length
}

// Returns the closest session lengths, one below and one above, whose blocks are at most half as
// large, if there are any.
pub fn Shape.better_lengths(self) -> List<Shape> {
  var below: Shape? = none, above: Shape? = none
  for length in 1..=@items {
    other = Shape { ..self, length }
    if other.block_size() > @block_size() / 2 { continue }
    if length < @length { below = other } else if above is none { above = other }
  }

  [below, above].filter_map(shape => shape)
}
