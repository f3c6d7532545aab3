// Deals a study's sheets one after another: the next form, in the next pattern of conditions, with
// its items placed so as to make up for where they came before.
import random
import ./forms { Shape }
import ./pattern { Patterns }
import ./study { Study, Trial }

const swaps_per_trial = 20
const trials_to_try = 100  // in all of the attempts at a round's first sheet
const quarters = 4

pub type Dealer {
  shape: Shape,
  seed: Int,
  patterns: Patterns,
  dealt: Size = 0,
  last_pattern: List<Size> = [],
  item_lateness: List<Int>,  // the sum of each item's `lateness` so far
  pair_lateness: List<Int>,  // the same for each item in each condition
  visits: List<Int>,         // how often each item came in each quarter of a session
}

pub fn Dealer.new(study: Study) -> Dealer {
  shape = Shape.of(study)
  Dealer {
    shape,
    seed: study.seed,
    patterns: Patterns.new(shape, study.streak),
    item_lateness: List.filled(shape.items, 0),
    pair_lateness: List.filled(shape.items * shape.conditions, 0),
    visits: List.filled(shape.items * quarters, 0),
  }
}

pub fn Dealer.next_form(self) -> Size { @dealt % @shape.block_size() }

// Returns the trials of the next sheet, in order. They depend only on the study and on the sheets
// before, so it makes no difference how many are dealt at a time.
pub fn Dealer.deal(edit self) -> List<Trial> {
  var rng = random.stream(@seed, @dealt)
  unordered = @shape.trials(@next_form())
  trials = if @dealt % @shape.conditions == 0 {
    @begin_round(unordered, edit rng)
  } else {
    @place(unordered, @patterns.shifted(@last_pattern), edit rng)
  }

  @record(trials)
  trials
}

// Moves past a sheet. To carry on from an earlier run, give it each sheet that was dealt then.
pub fn Dealer.record(edit self, trials: [Trial]) {
  @dealt += 1
  @last_pattern = trials.map(trial => trial.condition)
  @patterns.record(@last_pattern)
  for at, trial in trials {
    @item_lateness[trial.item] += @lateness(at)
    @pair_lateness[@pair_index(trial)] += @lateness(at)
    @visits[@visit_index(trial, at)] += 1
  }
}

// In a short session the pattern all but decides where the items go, so several are tried.
fn Dealer.begin_round(self, unordered: [Trial], edit rng: random.Rng) -> List<Trial> {
  var attempts = List<List<Trial>>()
  for _ in 0..trials_to_try.ceil_div(@shape.length) {
    pattern = @patterns.fresh(unordered.map(trial => trial.condition), edit rng)
    attempts.push(@place(unordered, pattern, edit rng))
  }

  attempts.min_by(trials => @total_cost(trials)) else panic("there's at least one attempt")
}

fn Dealer.total_cost(self, trials: [Trial]) -> i128 {
  var total = i128(0)
  for at, trial in trials { total += @cost(trial, at) }
  total
}

// Puts each trial in one of the positions that the pattern gives to its condition.
fn Dealer.place(self, unordered: [Trial], pattern: [Size], edit rng: random.Rng) -> List<Trial> {
  var positions = List.filled(@shape.conditions, List<Size>())
  for at, condition in pattern { positions[condition].push(at) }

  var unplaced = List.filled(@shape.conditions, List<Trial>())
  for trial in unordered { unplaced[trial.condition].push(trial) }
  for edit group in unplaced { rng.shuffle(edit group) }

  var trials = List<Trial>()
  for condition in pattern {
    trials.push(unplaced[condition].pop() else panic("a pattern fits its form"))
  }

  for _ in 0..swaps_per_trial * trials.size {
    a = rng.below(trials.size)
    b = rng.choice(positions[pattern[a]]) else panic("a is one of them")
    if @cost(trials[a], b) + @cost(trials[b], a) < @cost(trials[a], a) + @cost(trials[b], b) {
      trials.swap(a, b)
    }
  }

  trials
}

// How much a trial in this position would add to the order effects so far. It's low if the position
// is early and the item has tended to come late, or if the item has seldom been in that quarter.
fn Dealer.cost(self, trial: Trial, at: Int) -> Int {
  // The item as a whole counts for more, since it's seen more often and can even out sooner.
  leaning = 3 * @item_lateness[trial.item] + @pair_lateness[@pair_index(trial)]

  // The first term grows with the square of the length, so the second is weighted to match.
  leaning * @lateness(at) + @visits[@visit_index(trial, at)] * @shape.length * @shape.length
}

// Twice the distance from the middle of the session, which is negative in the first half.
fn Dealer.lateness(self, at: Int) -> Int { 2 * at + 1 - @shape.length }

fn Dealer.pair_index(self, trial: Trial) -> Int { trial.item * @shape.conditions + trial.condition }

fn Dealer.visit_index(self, trial: Trial, at: Int) -> Int {
  trial.item * quarters + at * quarters / @shape.length
}
