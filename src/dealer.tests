import ./orders { expect_even_places, follows_on, is_about_equal, positions_of, steps_on }
import ./samples { sample, spread }

// The items on each of 61 sheets that the first version dealt for `sample(12, 3, 12)`.
const leaning_orders: [u8] = embed "golden/leaning-orders.txt"

fn dealt(study: Study, count: Int) -> List<List<Trial>> {
  var dealer = Dealer.new(study), sheets = List<List<Trial>>()
  for _ in 0..count { sheets.push(dealer.deal()) }
  sheets
}

test "each sheet is its form in some order" {
  study = sample(12, each(2, 3, 4, 6), each(1, 5, 8, 10, 12))
  shape = Shape.of(study)
  for at, trials in dealt(study, 2 * shape.block_size()) {
    expect trials.sorted_by(trial => trial.item)
      == shape.trials(at % shape.block_size()).sorted_by(trial => trial.item)
  }
}

test "a dealer that's told the earlier sheets carries on with the same ones" {
  study = sample(10, 3, 7)
  sheets = dealt(study, 8)
  var dealer = Dealer.new(study)
  stop = each(0..8)
  for trials in sheets[..stop] { dealer.record(trials) }
  expect dealer.deal() == sheets[stop]
}

test "another seed gives other orders" {
  expect dealt(sample(12, 3, 12, seed: 1), 3) != dealt(sample(12, 3, 12, seed: 2), 3)
}

// Plain shuffles would leave the mean positions about 30% of a session apart.
test "after 12 sheets, the items' mean positions are within a tenth of a session" {
  (items, conditions, streak) = each((12, 3, 2), (24, 2, 3), (40, 4, 2), (24, 2, 1), (4, 4, 1))
  sheets = dealt(sample(items, conditions, items, streak, seed: each(1..=5)), 12)
  expect spread(List.filled_by(items, item => positions_of(item, sheets).sum())) * 10 <= 12 * items
}

test "an item doesn't keep its place when the conditions have to take turns" {
  items = each(2, 4, 8)
  sheets = dealt(sample(items, 2, items, streak: 1, seed: each(1..=5)), 48)
  for item in 0..items { expect Set.of(positions_of(item, sheets)).size == items }
}

test "after whole rounds, each condition has followed each other about equally often" {
  (items, conditions, length) = each((12, 3, 12), (30, 4, 20), (25, 5, 12), (24, 2, 9))
  study = sample(items, conditions, length, streak: each(1..=3), seed: each(1..=3))
  steps = steps_on(dealt(study, 4 * conditions))
  expect steps.size == conditions * (conditions - 1)
  expect spread(steps.values()) <= 1
}

test "in short sessions, each item follows each condition about equally often" {
  (items, conditions, length, count) = each((12, 3, 4, 900), (24, 4, 6, 960), (40, 4, 10, 960))
  study = sample(items, conditions, length)
  for counts in follows_on(study, dealt(study, count)) { expect is_about_equal(counts) }
}

test "after 60 long sessions, an item has followed each condition equally often, to within 6" {
  study = sample(12, 3, 12, seed: each(1..=5))
  for counts in follows_on(study, dealt(study, 60)) { expect spread(counts) <= 6 }
}

// A design whose sessions are long enough to have every condition.
data Design { conditions: Int, more_trials: Int, more_items: Int, streak: Int, seed: u8 }
  where 2 <= conditions <= 4, 0 <= more_trials <= 6, 0 <= more_items <= 8, 1 <= streak <= 3

test "in any design that has room for it, every order effect evens out" (design: Design) {
  set_time_limit(120s)
  conditions = design.conditions
  length = conditions + design.more_trials
  items = length + design.more_items
  study = sample(items, conditions, length, design.streak, design.seed)

  // That's enough for an item to follow a condition 75 times, as in the studies above.
  sheets = dealt(study, (75 * items).ceil_div(length - 1) * conditions)
  expect_even_places(study, sheets)

  // README.md gives this limit.
  if design.streak == 1 and items % length == 0 and length % conditions != 0 { return }
  for counts in follows_on(study, sheets) { expect is_about_equal(counts) }
}

// The sheets of a study's forms in turn, with the items in the order that each line gives.
fn in_orders(study: Study, orders: Str) -> List<List<Trial>> {
  shape = Shape.of(study)
  var sheets = List<List<Trial>>()
  for at, line in orders.lines() {
    items = line.split(' ').filter_map(word => word.to_int())
    form = shape.trials(at % shape.block_size())
    sheets.push(items.filter_map(item => form.first_where(trial => trial.item == item)))
  }

  sheets
}

test "new sheets make up for the leaning of an earlier version's, which stop within a round" {
  study = sample(12, 3, 12)
  var sheets = in_orders(study, leaning_orders.utf8_lossy()), dealer = Dealer.new(study)
  expect follows_on(study, sheets).map(counts => spread(counts)).max() == 17
  for trials in sheets { dealer.record(trials) }
  while sheets.size < 90 { sheets.push(dealer.deal()) }
  expect_even_places(study, sheets)
  for counts in follows_on(study, sheets) { expect spread(counts) <= 6 }
}

test "a round that an earlier version began is finished the same way, however many are dealt" {
  study = sample(12, 3, 12)
  first = in_orders(study, leaning_orders.utf8_lossy())[0]
  var dealer = Dealer.new(study), resumed = Dealer.new(study)
  dealer.record(first)
  resumed.record(first)
  resumed.record(dealer.deal())
  expect resumed.deal() == dealer.deal()
}

// The conditions have to take turns. So some items are in the middle whenever they have one, and at
// an end whenever they have the other, where they follow nothing half of the time.
test "a design that leaves no freedom gets its limit, and the other effects still even out" {
  study = sample(12, 2, 3, streak: 1)
  sheets = dealt(study, 960)
  expect_even_places(study, sheets)
  for counts in follows_on(study, sheets) {
    expect counts.all(most => counts.all(least => most <= 2 * least + 2))
  }
}

test "where some item can never follow some condition, the other effects still even out" {
  (items, conditions, length) = each((12, 3, 2), (12, 4, 3))
  study = sample(items, conditions, length)
  expect_even_places(study, dealt(study, 1200))
}

// In many of these designs, some other effect can't even out, and pulls against the items' places
// for good. The limit is on the sum of an item's distances from the middle, and not on their mean,
// so any leaning that lasts will pass it in the end.
test "with few conditions or many, no item keeps coming early or late" {
  set_time_limit(120s)
  length = each(2, 3, 5)
  items = each(length + 1, 2 * length, 6 * length + 1)
  study = sample(items, each(2, 3, 7, 12, 14), length, streak: 1)
  var lateness = List.filled(items, 0.0), furthest = 0.0
  for trials in dealt(study, 6000) {
    for at, trial in trials {
      lateness[trial.item] += F64(at) - F64(length - 1) / 2.0
      furthest = max(furthest, lateness[trial.item].abs())
    }
  }

  expect furthest <= 8.0 * F64(length)
}

test "in short sessions, the conditions that can meet still follow each other about equally often" {
  (items, conditions, length, pairs) = each((30, 12, 5, 96), (12, 10, 3, 40), (3, 7, 3, 28))
  steps = steps_on(dealt(sample(items, conditions, length), 4200))
  expect steps.size == pairs and spread(steps.values()) <= 10
}
