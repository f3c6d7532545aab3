// Counts the order effects on the sheets so far, and weighs them against each other.
//
// The weights were found by trial, and dealer.tests holds them to the balance that's promised.
import ./forms { Shape }
import ./steps { StepNumbers }
import ./study { Trial }
import ./tally { Tally }

const quarters = 4

// An item's lateness as a whole counts for more than its lateness within one condition, by a factor
// that grows with the session. A longer one leaves room for that beside the other effects.
const item_factor_per_trial = 2.0
const max_item_factor = 128.0

// If a session can't have every condition, an item's place all but decides what it follows. Then
// what it follows counts for much less, so that it doesn't push items early or late.
const follows_weight = 5.0
const follows_weight_in_short_sessions = 0.5

// An effect that gives way pulls no harder once its tally's typical excess is past one of these.
const lateness_limit_per_trial = 8.0
const count_limit = 15.0

pub type Leanings {
  shape: Shape,
  step_numbers: StepNumbers,
  item_lateness: Tally,  // the sum of each item's `lateness`
  pair_lateness: Tally,  // the same for each item in each condition
  visits: Tally,         // how often each item came in each quarter of a session
  follows: Tally,        // how often each item came straight after each condition
  steps: Tally,          // how often each condition came straight after each one that it can meet
  weights: Weights,
}

// What each tally's unevenness counts for.
data Weights { item_lateness: F64, pair_lateness: F64, visits: F64, follows: F64, steps: F64 }

// In some designs not every effect can even out. One that keeps growing would pull ever harder, and
// unbalance the rest. So the three whose tallies are passed here give way: an item's lateness
// within each condition and its visits to each quarter, which aren't promised, and what an item
// follows. An item's lateness as a whole and the steps never do.
fn Weights.of(shape: Shape, pair_lateness: Tally, visits: Tally, follows: Tally) -> Weights {
  length = F64(shape.length)
  is_short = shape.length < shape.conditions
  full_follows = if is_short { follows_weight_in_short_sessions } else { follows_weight }
  Weights {
    // Lateness grows with the length, which these two divide out.
    item_lateness: min(item_factor_per_trial * length, max_item_factor) / (length * length),
    pair_lateness: 1.0 / (length * length)
      * easing(pair_lateness, lateness_limit_per_trial * length),
    visits: easing(visits, count_limit),
    follows: full_follows * easing(follows, count_limit),
    steps: length * length / 4.0,
  }
}

// This is 1 until a tally's typical excess is past the limit, and then shrinks as that grows.
fn easing(tally: Tally, limit: F64) -> F64 { limit / max(tally.variance().sqrt(), limit) }

pub fn Leanings.new(shape: Shape) -> Leanings {
  step_numbers = StepNumbers.new(shape)
  pair_lateness = Tally.new(1, shape.items * shape.conditions)
  visits = Tally.new(quarters, shape.items)
  follows = Tally.new(shape.items, shape.conditions)
  weights = Weights.of(shape, pair_lateness, visits, follows)
  Leanings {
    shape,
    step_numbers,
    item_lateness: Tally.new(1, shape.items),
    pair_lateness,
    visits,
    follows,
    steps: Tally.new(1, step_numbers.count()),
    weights,
  }
}

// Brings the weights up to date. They stay fixed between calls, so that scores can be compared.
pub fn Leanings.reweigh(edit self) {
  @weights = Weights.of(@shape, @pair_lateness, @visits, @follows)
}

// All of the effects as one number, where lower is more even.
pub fn Leanings.score(self) -> F64 {
  // Steps count for more as they get uneven, so they're only ever traded away a little.
  @weights.steps * @steps.unevenness() * (1.0 + @steps.variance() / 2.0)
    + @weights.item_lateness * @item_lateness.unevenness()
    + @weights.pair_lateness * @pair_lateness.unevenness()
    + @weights.follows * @follows.unevenness()
    + @weights.visits * @visits.unevenness()
}

// A quick guide to what a trial would add to the score, at this position of a new sheet. It's low
// if the position is early and the item has tended to come late, or if the item has seldom been in
// that quarter, or after the condition that the pattern has just before.
pub fn Leanings.cost(self, trial: Trial, at: Int, pattern: [Size]) -> F64 {
  leaning = @weights.item_lateness * @item_lateness.excess(0, trial.item)
    + @weights.pair_lateness * @pair_lateness.excess(0, @pair_index(trial))
  of_place =
    leaning * F64(@lateness(at)) + @weights.visits * @visits.excess(@quarter(at), trial.item)
  if at == 0 { return of_place }
  of_place + @weights.follows * @follows.excess(trial.item, pattern[at - 1])
}

pub fn Leanings.add(edit self, trials: [Trial]) { @count(trials, 0, trials.size, 1) }

// Takes back a sheet that was added.
pub fn Leanings.remove(edit self, trials: [Trial]) { @count(trials, 0, trials.size, -1) }

// Swaps two trials of a sheet that was added, and recounts just them and the trials that follow.
pub fn Leanings.swap(edit self, edit trials: List<Trial>, a: Int, b: Int) {
  @count_beside(trials, min(a, b), max(a, b), -1)
  trials.swap(a, b)
  @count_beside(trials, min(a, b), max(a, b), 1)
}

fn Leanings.count_beside(edit self, trials: [Trial], low: Int, high: Int, sign: Int) {
  @count(trials, low, min(low + 2, high), sign)
  @count(trials, high, min(high + 2, trials.size), sign)
}

fn Leanings.count(edit self, trials: [Trial], from: Int, to: Int, sign: Int) {
  for at in from..to {
    trial = trials[at]
    @item_lateness.add(0, trial.item, sign * @lateness(at))
    @pair_lateness.add(0, @pair_index(trial), sign * @lateness(at))
    @visits.add(@quarter(at), trial.item, sign)
    if at == 0 { continue }

    before = trials[at - 1].condition
    @follows.add(trial.item, before, sign)
    if before != trial.condition {
      @steps.add(0, @step_numbers.of(before, trial.condition), sign)
    }
  }
}

// Twice the distance from the middle of the session, which is negative in the first half.
fn Leanings.lateness(self, at: Int) -> Int { 2 * at + 1 - @shape.length }

fn Leanings.quarter(self, at: Int) -> Int { at * quarters / @shape.length }

fn Leanings.pair_index(self, trial: Trial) -> Int {
  trial.item * @shape.conditions + trial.condition
}
