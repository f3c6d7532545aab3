// Deals a study's sheets one after another: the next form, in an order that makes up for the
// leanings of the sheets before.
//
// It plans a round at a time. In a short session the pattern of conditions all but decides where
// each item goes and what it follows, so a round's sheets have to be fitted to each other.
import random
import ./forms { Shape }
import ./leanings { Leanings }
import ./pattern { Patterns }
import ./study { Study, Trial }

const swaps_per_trial = 20
const trials_to_try = 32      // on the first sheets of all the attempts at a round
const exchanges_to_try = 480  // in all of those attempts

// A sheet for each condition, with every condition in every position once, or the start of that.
type Round = List<List<Trial>>

pub type Dealer {
  shape: Shape,
  seed: Int,
  settled: Size = 0,       // how many sheets the finished rounds have
  patterns: Patterns,      // counts only the settled sheets
  leanings: Leanings,      // the same, except while a round is being planned
  begun: Round = [],       // the sheets after those, of the round that isn't finished
  planned: Round? = none,  // the whole of this round, once it's been needed
}

// Whether this is the study's dealer, and has moved past that many sheets.
pub spec fn Dealer.is_at(self, study: Study, sheets: Int) -> Bool {
  @shape == Shape.of(study) and @settled + @begun.size == sheets
}

pub fn Dealer.new(study: Study) -> Dealer {
  claim result.is_at(study, 0)

  shape = Shape.of(study)
  Dealer {
    shape,
    seed: study.seed,
    patterns: Patterns.new(shape, study.streak),
    leanings: Leanings.new(shape),
  }
}

// How many other forms have their turns before this one's next.
pub fn Dealer.turns_until(self, form: Size) -> Size {
  (form - @form_after(@begun)).floor_mod(@shape.block_size())
}

fn Dealer.form_after(self, round: Round) -> Size { (@settled + round.size) % @shape.block_size() }

// Returns the trials of the next sheet, in order. They depend only on the study and on the sheets
// before, so it makes no difference how many are dealt at a time.
pub fn Dealer.deal(edit self) -> List<Trial> {
  if @planned is none { @planned = @plan_round() }
  trials = if @planned is some(round) and round.starts_with(@begun) {
    copy round[@begun.size]
  } else {
    // An earlier version began this round. Its rounds are all shifts, so more of them finish it.
    var rng = random.stream(@seed, @settled + @begun.size)
    @sheet_after(@begun, edit rng)
  }

  @record(trials)
  trials
}

// Moves past sheets that aren't wanted. They're dealt all the same, to keep the rounds whole.
pub fn Dealer.skip(edit self, sheets: Size) {
  claim @shape == old @shape and @settled + @begun.size == old @settled + (old @begun).size + sheets

  for skipped in 0..sheets {
    invariant @settled + @begun.size == old @settled + (old @begun).size + skipped

    _ = @deal()
  }
}

// Moves past a sheet. To carry on from an earlier run, give it each sheet that was dealt then.
pub fn Dealer.record(edit self, trials: [Trial]) {
  @begun.push(trials.list())
  if @begun.size < @shape.conditions { return }

  for sheet in @begun {
    @patterns.record(pattern_of(sheet))
    @leanings.add(sheet)
  }

  @leanings.reweigh()
  @settled += @begun.size
  @begun = []
  @planned = none
}

// Returns the best of some attempts, and leaves the leanings as they were.
fn Dealer.plan_round(edit self) -> Round {
  var rng = random.stream(@seed, @settled), attempts = List<(F64, Round)>()
  count = trials_to_try.ceil_div(@shape.length)
  for _ in 0..count {
    var round: Round = []
    while round.size < @shape.conditions {
      trials = @sheet_after(round, edit rng)
      @leanings.add(trials)
      round.push(trials)
    }

    for _ in 0..exchanges_to_try / count { @try_exchange(edit round, edit rng) }
    score = @leanings.score()
    for trials in round { @leanings.remove(trials) }
    attempts.push((score, round))
  }

  (attempts.min_by(attempt => attempt.0) else panic("there's at least one attempt")).1
}

fn Dealer.sheet_after(self, round: Round, edit rng: random.Rng) -> List<Trial> {
  unordered = @shape.trials(@form_after(round))
  pattern = if round.last() is some(last) {
    @patterns.shifted(pattern_of(last))
  } else {
    @patterns.fresh(pattern_of(unordered), edit rng)
  }

  @place(unordered, pattern, edit rng)
}

// Puts each trial in one of the positions that the pattern gives to its condition.
fn Dealer.place(self, unordered: [Trial], pattern: [Size], edit rng: random.Rng) -> List<Trial> {
  var positions = List.filled(@shape.conditions, List<Size>())
  for at, condition in pattern { positions[condition].push(at) }

  var unplaced = List.filled(@shape.conditions, List<Trial>())
  for trial in unordered { unplaced[trial.condition].push(trial) }
  for edit group in unplaced { rng.shuffle(edit group) }

  var trials = List<Trial>()
  for condition in pattern {
    trials.push(unplaced[condition].pop() else panic("a pattern fits its form"))
  }

  var costs = List.filled_by(trials.size, at => @leanings.cost(trials[at], at, pattern))
  for _ in 0..swaps_per_trial * trials.size {
    a = rng.below(trials.size)
    b = rng.choice(positions[pattern[a]]) else panic("a is one of them")
    if a == b { continue }
    cost_at_a = @leanings.cost(trials[b], a, pattern)
    cost_at_b = @leanings.cost(trials[a], b, pattern)
    if cost_at_a + cost_at_b < costs[a] + costs[b] {
      trials.swap(a, b)
      costs[a] = cost_at_a
      costs[b] = cost_at_b
    }
  }

  trials
}

// Swaps two positions on some of a round's sheets, unless that breaks the streak or is less even.
fn Dealer.try_exchange(edit self, edit round: Round, edit rng: random.Rng) {
  a = rng.below(@shape.length)
  b = rng.below(@shape.length)
  if a == b { return }

  chain = chain_from(round, rng.below(round.size), a, b)
  before = @leanings.score()
  for sheet in chain { @leanings.swap(edit round[sheet], a, b) }
  is_kept = @leanings.score() <= before
    and chain.all(sheet => @patterns.swap_kept_streak(round[sheet], a, b, trial => trial.condition))
  if is_kept { return }
  for sheet in chain { @leanings.swap(edit round[sheet], a, b) }
}

// The sheets that have to swap two positions along with the first, for each position to still have
// every condition once. A swap brings a condition to `a`, so the sheet that has it there swaps too.
fn chain_from(round: Round, first: Size, a: Int, b: Int) -> List<Size> {
  var chain: List<Size> = [first], arriving = round[first][b].condition
  while arriving != round[first][a].condition {
    next = round.find_where(trials => trials[a].condition == arriving)
      else panic("a round has every condition in every position")
    chain.push(next)
    arriving = round[next][b].condition
  }

  chain
}

fn pattern_of(trials: [Trial]) -> List<Size> { trials.map(trial => trial.condition) }
