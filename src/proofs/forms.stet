// Why the walk has no item twice in a form, and visits every pair once before any pair twice.
part of forms

// Euclid's algorithm, which also finds how to make the divisor from the two numbers.
spec fn bezout(a: Int, b: Int) -> (Int, Int) {
  decreases b

  if a < 0 or b <= 0 { return (1, 0) }
  (x, y) = bezout(b, a % b)
  (y, x - a / b * y)
}

spec fn combination(a: Int, b: Int) -> Int { a * bezout(a, b).0 + b * bezout(a, b).1 }

proof fn combination_divides(a: Int, b: Int) {
  require a >= 1, b >= 0
  decreases b
  claim combination(a, b) >= 1 and a % combination(a, b) == 0 and b % combination(a, b) == 0

  if b > 0 { combination_divides(b, a % b) }
}

// A number that both divide is a multiple of their least common multiple.
proof fn common_multiple(a: Int, b: Int, p: Int, q: Int) {
  require 1 <= a <= Int.max_value(), 1 <= b <= Int.max_value(), p >= 0, a * p == b * q
  claim p % (b / a.gcd(b)) == 0

  combination_divides(a, b)
  g = combination(a, b)
  d = a.gcd(b)
  (x, y) = bezout(a, b)
  k = d / g
  prove p == b / d * (k * (q * x + p * y))
}

proof fn block_is_fewest(shape: Shape) {
  spec pairs = shape.items * shape.conditions

  require pairs <= Int.max_value()

  claim pairs / pairs.gcd(shape.length) == shape.form_count()

  forms = shape.form_count()
  common_multiple(shape.length, pairs, forms, forms * shape.length / pairs)
  prove shape.can_be_exact(pairs / pairs.gcd(shape.length))
}

spec fn Shape.exact_cycle(self) -> Int { @items * (@conditions / @items.gcd(@conditions)) }

// A form spans at most one skip, and none if it has every item.
proof fn items_differ(shape: Shape, form: Int, a: Int, b: Int) {
  require form >= 0, form * shape.length <= a < b < form * shape.length + shape.length
  claim shape.trial_at(a).item != shape.trial_at(b).item

  cycle = shape.exact_cycle()
  prove a / cycle <= b / cycle <= a / cycle + 1
  if shape.length == shape.items {
    laps = shape.conditions / shape.items.gcd(shape.conditions)

    // Both steps are in the same cycle.
    division_is_unique(a, cycle, form / laps, form % laps * shape.items + a - form * shape.items)
    division_is_unique(b, cycle, form / laps, form % laps * shape.items + b - form * shape.items)
  }
}

proof fn form_has_no_item_twice(shape: Shape, form: Int) {
  require form >= 0
  claim shape.walk(form * shape.length, form * shape.length + shape.length)
    .all_distinct(trial => trial.item)

  first = form * shape.length
  prove every i in 0..shape.length {
    every j in 0..i {
      shape.trial_at(first + j).item != shape.trial_at(first + i).item
    }
  } by {
    items_differ(shape, form, first + j, first + i)
  }
}

// A lap is as many steps as there are pairs. Two steps with the same pair have skipped a multiple
// of the divisor more than each other, which within a lap is none. So they're whole cycles apart.
proof fn pairs_differ(shape: Shape, lap: Int, a: Int, b: Int) {
  require lap >= 0
  require lap * (shape.items * shape.conditions) <= a < b
  require b < (lap + 1) * (shape.items * shape.conditions)
  claim shape.trial_at(a) != shape.trial_at(b)

  (n, c) = (shape.items, shape.conditions)
  d = n.gcd(c)
  cycle = shape.exact_cycle()
  if shape.trial_at(a) == shape.trial_at(b) {
    skips = b / cycle - a / cycle
    quotient_bound(a, cycle, lap * d)
    prove 0 <= skips < d
    q = b / c - a / c
    p = (b + b / cycle) / n - (a + a / cycle) / n
    prove b - a == c * q
    prove b - a + skips == n * p
    prove skips == d * (n / d * p - c / d * q)
    common_multiple(n, c, p, q)

    // Steps that are a cycle apart have a skip between them, which can't be.
    prove b - a >= cycle and skips == 0
  }
}

pub proof fn walks_join(shape: Shape, from: Int, middle: Int, to: Int, trial: Trial) {
  require from <= middle <= to
  claim shape.walk(from, to).count_of(trial)
    == shape.walk(from, middle).count_of(trial) + shape.walk(middle, to).count_of(trial)
}

// Part of a lap has no pair twice, so a whole one has room for them all.
proof fn once_in_a_lap(shape: Shape, lap: Int, steps: Int, trial: Trial) {
  require lap >= 0, 0 <= steps <= shape.items * shape.conditions
  require trial.item < shape.items, trial.condition < shape.conditions

  spec pairs = shape.items * shape.conditions
  spec visited = shape.walk(lap * pairs, lap * pairs + steps)
  claim visited.count_of(trial) <= 1
  claim if steps == pairs { visited.count_of(trial) == 1 }

  first = lap * pairs
  prove every i in 0..steps {
    every j in 0..i { visited[j] != visited[i] }
  } by {
    pairs_differ(shape, lap, first + j, first + i)
  }

  if steps == pairs { has_every_pair(shape, visited, trial) }
}

proof fn has_every_pair(shape: Shape, trials: [Trial], trial: Trial) {
  require trials.size == shape.items * shape.conditions, trials.all_distinct(each => each)
  require every each in trials {
    each.item < shape.items and each.condition < shape.conditions
  }

  require trial.item < shape.items, trial.condition < shape.conditions
  claim trials.has(trial)

  c = shape.conditions
  pigeonhole_in_range(trials, each => each.item * c + each.condition, 0, trials.size)
  prove 0 <= trial.item * c + trial.condition < trials.size
}

proof fn once_in_each_lap(shape: Shape, laps: Int, trial: Trial) {
  require laps >= 0, trial.item < shape.items, trial.condition < shape.conditions
  decreases laps
  claim shape.walk(0, laps * (shape.items * shape.conditions)).count_of(trial) == laps

  pairs = shape.items * shape.conditions
  if laps > 0 {
    once_in_each_lap(shape, laps - 1, trial)
    once_in_a_lap(shape, laps - 1, pairs, trial)
  }
}

proof fn walk_is_fair(shape: Shape, steps: Int, trial: Trial) {
  require steps >= 0, trial.item < shape.items, trial.condition < shape.conditions

  spec pairs = shape.items * shape.conditions
  spec count = shape.walk(0, steps).count_of(trial)
  claim (count - 1) * pairs < steps < (count + 1) * pairs
  claim if steps % pairs == 0 { count * pairs == steps }

  laps = steps / pairs
  once_in_each_lap(shape, laps, trial)
  once_in_a_lap(shape, laps, steps % pairs, trial)
  walks_join(shape, 0, laps * pairs, steps, trial)
}

pub proof fn times_by_blocks(shape: Shape, forms: Int, sheets: Int, trial: Trial) {
  require forms >= 1, sheets >= 0
  decreases sheets
  claim shape.times_in_turn(forms, sheets, trial)
    == sheets / forms * shape.walk(0, forms * shape.length).count_of(trial)
      + shape.walk(0, sheets % forms * shape.length).count_of(trial)

  if sheets > 0 {
    times_by_blocks(shape, forms, sheets - 1, trial)
    (blocks, form) = ((sheets - 1) / forms, (sheets - 1) % forms)
    walks_join(shape, 0, form * shape.length, form * shape.length + shape.length, trial)
    if form + 1 == forms {
      division_is_unique(sheets, forms, blocks + 1, 0)
    } else {
      division_is_unique(sheets, forms, blocks, form + 1)
    }
  }
}
