// Decides which form's turn it is, given how often each has been used.

// The form that has been used least. A tie goes to the first, because the forms are most even when
// they're taken in order.
pub spec fn least_used(uses: [Int]) -> Int {
  opaque

  decreases uses.size
  claim uses.is_empty() or 0 <= result < uses.size
  claim every form, count in uses {
    uses[result] < count or (uses[result] == count and result <= form)
  }

  if uses.size <= 1 { return 0 }
  last = uses.size - 1
  best = least_used(uses[..last])
  if uses[last] < uses[best] { last } else { best }
}

// How often each form has been used, after this many more turns.
pub spec fn after_turns(uses: [Int], turns: Int) -> [Int] {
  decreases turns
  claim result.size == uses.size

  if turns <= 0 or uses.is_empty() { return uses }
  before = after_turns(uses, turns - 1)
  before.with_item_at(least_used(before), before[least_used(before)] + 1)
}

// Returns the form whose turn it is, and counts it as used.
pub fn take_turn(edit uses: List<Int>) -> Size {
  claim result < uses.size and result == least_used(old uses)
  claim uses == (old uses).with_item_at(result, (old uses)[result] + 1)

  form = uses.find_min_by(count => count) else panic("a block has at least one form")
  uses[form] += 1
  form
}
