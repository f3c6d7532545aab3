// Decides which form's turn it is, given how often each has been used.

// The form that has been used least. A tie goes to the first, because the forms are most even when
// they're taken in order.
pub spec fn least_used(uses: [Int]) -> Int {
  opaque

  decreases uses.size
  claim uses.is_empty() or 0 <= result < uses.size
  claim every form, count in uses {
    uses[result] < count or (uses[result] == count and result <= form)
  }

  if uses.size <= 1 { return 0 }
  last = uses.size - 1
  best = least_used(uses[..last])
  if uses[last] < uses[best] { last } else { best }
}

// How often each form has been used, after this many more turns.
pub spec fn after_turns(uses: [Int], turns: Int) -> [Int] {
  decreases turns
  claim result.size == uses.size

  if turns <= 0 or uses.is_empty() { return uses }
  before = after_turns(uses, turns - 1)
  before.with_item_at(least_used(before), before[least_used(before)] + 1)
}

// Returns the form whose turn it is, and counts it as used.
pub fn take_turn(edit uses: List<Int>) -> Size {
  claim result < uses.size and result == least_used(old uses)
  claim uses == (old uses).with_item_at(result, (old uses)[result] + 1)

  form = uses.find_min_by(count => count) else panic("a block has at least one form")
  uses[form] += 1
  form
}

// Whether these are the counts that taking the forms in turn gives: no form is ahead of an earlier
// one, or two behind it.
pub spec fn are_in_turn(uses: [Int]) -> Bool {
  every later in 0..uses.size {
    every earlier in 0..later { uses[later] <= uses[earlier] <= uses[later] + 1 }
  }
}

pub spec fn are_level(uses: [Int]) -> Bool {
  every count in uses { count == uses[0] }
}

pub proof fn turns_stay_in_turn(uses: [Int], turns: Int) {
  require are_in_turn(uses)
  decreases turns
  claim are_in_turn(after_turns(uses, turns))

  if turns > 0 { turns_stay_in_turn(uses, turns - 1) }
}

// However uneven the counts are, no turn is wasted: each brings them one closer to a level.
pub proof fn turns_fill_up(uses: [Int], level: Int, turns: Int) {
  require every count in uses { count <= level }
  require 0 <= turns <= uses.sum(count => level - count)
  decreases turns

  spec after = after_turns(uses, turns)
  claim every count in after { count <= level }
  claim after.sum(count => level - count) == uses.sum(count => level - count) - turns

  if turns > 0 { turns_fill_up(uses, level, turns - 1) }
}

pub proof fn turns_end_level(uses: [Int], level: Int, turns: Int) {
  require every count in uses { count <= level }
  require turns == uses.sum(count => level - count)
  claim every count in after_turns(uses, turns) { count == level }

  turns_fill_up(uses, level, turns)
}
