// Shares out stand-ins over the fewest sheets, and fills and orders each of those.
import random
import ./book { Spot }
import ./study { Study, Trial }

// A trial for a make-up sheet. A filler stands in for nothing.
pub data Slot { trial: Trial, stands_for: Spot? = none }

// The most trials that a sheet can have in one condition, since others have to break up its runs.
// It's at least half of them, so a sheet can only have too many in one condition at a time.
fn condition_limit(study: Study) -> Int {
  study.length - study.length / (min(study.streak, study.length) + 1)
}

// A sheet has room for only so many trials, so many in one condition, and one with each item.
// Nothing else is ever in the way, as `share_out` shows.
pub fn fewest_sheets(study: Study, stand_ins: [Slot]) -> Int {
  claim result >= 0 and (result == 0) == stand_ins.is_empty()

  var by_item = Map<Size, Int>(), by_condition = Map<Size, Int>()
  for slot in stand_ins {
    by_item.increment(slot.trial.item)
    by_condition.increment(slot.trial.condition)
  }

  var sheets = stand_ins.size.ceil_div(study.length)
  for _, count in by_item { sheets = max(sheets, count) }
  for _, count in by_condition { sheets = max(sheets, count.ceil_div(condition_limit(study))) }
  sheets
}

pub fn share_out(study: Study, stand_ins: [Slot]) -> List<List<Slot>> {
  // Dealing them around, an item at a time, makes the sheets equally long, to within one, and
  // leaves none with an item twice.
  count = fewest_sheets(study, stand_ins)
  var sheets = List.filled(count, List<Slot>())
  for at, slot in stand_ins.sorted_by(slot => slot.trial.item) { sheets[at % count].push(slot) }

  // While one sheet has too many in a condition, another has room for more.
  limit = condition_limit(study)
  for condition in 0..study.conditions.size {
    var roomy = 0
    for crowded in 0..count {
      while count_in(sheets[crowded], condition) > limit {
        while count_in(sheets[roomy], condition) >= limit { roomy += 1 }
        sheets.edit_two(crowded, roomy, (from, to) => trade(edit from, edit to, condition))
      }
    }
  }

  sheets
}

fn count_in(slots: [Slot], condition: Int) -> Int {
  slots.count(slot => slot.trial.condition == condition)
}

// Trades a trial in this condition for one in another, so that neither sheet has an item twice. The
// first sheet has at least two more in the condition, and is at most one trial longer.
fn trade(edit from: List<Slot>, edit to: List<Slot>, condition: Int) {
  var places = Map<Size, Size>()
  for at, slot in to { places[slot.trial.item] = at }

  var unshared: Size? = none
  for at in 0..from.size {
    trial = from[at].trial
    if trial.condition != condition { continue }
    if places.get(trial.item) is some(twin) {
      if to[twin].trial.condition != condition { return swap(edit from[at], edit to[twin]) }
    } else {
      unshared = at
    }
  }

  // The items that both sheets have don't explain the difference, so the others do.
  leaving = unshared else panic("the first sheet has more in this condition")
  items = Set.of(from.map(slot => slot.trial.item))
  returning = to.find_where(
    slot => slot.trial.condition != condition and not items.has(slot.trial.item)
  ) else panic("the second sheet has more in other conditions")
  swap(edit from[leaving], edit to[returning])
}

// Brings one sheet's stand-ins to full length with fillers, all in mixed order.
pub fn lay_out(study: Study, stand_ins: [Slot], edit rng: random.Rng) -> List<Slot> {
  var piles = List.filled(study.conditions.size, List<Slot>())
  for slot in stand_ins { piles[slot.trial.condition].push(slot) }

  // Neighboring items have their share of pictures and sounds.
  taken = Set.of(stand_ins.map(slot => slot.trial.item))
  var item = rng.below(study.items.size)
  var conditions = List.filled_by(piles.size, condition => condition)
  rng.shuffle(edit conditions)
  for _ in stand_ins.size..study.length {
    while taken.has(item) { item = (item + 1) % study.items.size }
    condition = conditions.min_by(each => piles[each].size) else panic("a study has a condition")
    piles[condition].push(Slot { trial: Trial { item, condition } })
    item = (item + 1) % study.items.size
  }

  for edit pile in piles { rng.shuffle(edit pile) }
  interleave(piles, min(study.streak, study.length), edit rng)
}

// Draws at random from a pile for each condition, as far as the streak allows.
fn interleave(take piles: List<List<Slot>>, streak: Int, edit rng: random.Rng) -> List<Slot> {
  var slots = List<Slot>(), latest: Int? = none, run = 0
  for left in reverse 1..=piles.sum(pile => pile.size) {
    // A condition can't wait if there would then be too few others to break up its runs.
    condition = piles.find_where(pile => pile.size > streak * (left - pile.size))
      else rng.weighted(List.filled_by(piles.size, at => if latest == at and run == streak {
        0.0
      } else {
        F64(piles[at].size)
      }))
      else panic("the last condition that's left can't wait")
    run = if latest == condition { run + 1 } else { 1 }
    latest = condition
    slots.push(piles[condition].pop() else panic("an empty pile is never drawn"))
  }

  slots
}
