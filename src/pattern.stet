// Proposes the order of the conditions on a sheet, which is its pattern.
//
// Sheets come in rounds, with as many sheets as there are conditions. The first sheet of a round
// gets a new pattern, and each of the others shifts the one before it around a ring of the
// conditions. So a round has every condition in every position exactly once, as a Latin square
// does. The dealer starts from such a round, and rearranges it in ways that keep that true.
import random
import ./forms { Shape }
import ./study { Positive }

// How many swaps are tried for each trial, first to shuffle a pattern and then again to even it
// out.
const swaps_per_trial = 30

pub type Patterns {
  streak: Positive,
  ring: List<Size>,    // the conditions, in the order that they shift
  places: List<Size>,  // where each condition is in the ring
  // How often one trial's condition is this far around the ring from the one before. A round of
  // shifts spreads each distance evenly over its pairs of conditions, so these stand for what
  // follows what.
  distances: List<Int>,
}

pub fn Patterns.new(shape: Shape, streak: Positive) -> Patterns {
  ring = ring_for(shape)
  var places = List.filled(ring.size, Size(0))
  for place, condition in ring { places[condition] = place }
  Patterns { streak, ring, places, distances: List.filled(ring.size, 0) }
}

// If the conditions don't divide the length, some get an extra trial, and which ones moves on by
// the length with each form. A shift has to move in the same way. That alone would circle through
// just some of the conditions, so the ring steps to a neighbor each time that it comes around.
fn ring_for(shape: Shape) -> List<Size> {
  lap = shape.conditions / shape.conditions.gcd(shape.length)
  List.filled_by(shape.conditions, place => (place * shape.length + place / lap) % shape.conditions)
}

// Takes a sheet that has been dealt into account.
pub fn Patterns.record(edit self, pattern: [Size]) {
  for at in 1..pattern.size { @distances[@distance(pattern[at - 1], pattern[at])] += 1 }
}

fn Patterns.distance(self, from: Size, to: Size) -> Size {
  (@places[to] - @places[from]).floor_mod(@ring.size)
}

// Returns the pattern for the next sheet in the same round.
pub fn Patterns.shifted(self, pattern: [Size]) -> List<Size> {
  pattern.map(condition => @ring[(@places[condition] + 1) % @ring.size])
}

// Returns a pattern to begin a round, by reordering one that's within the streak already.
pub fn Patterns.fresh(self, take start: List<Size>, edit rng: random.Rng) -> List<Size> {
  var pattern = start

  // No swap can change two conditions that have to take turns, but this can.
  if rng.below(2) == 0 { pattern.reverse() }

  tries = swaps_per_trial * pattern.size
  for _ in 0..tries {
    _ = @try_swap(edit pattern, rng.below(pattern.size), rng.below(pattern.size))
  }

  // These count as if the whole round had been dealt.
  var distances = copy @distances
  for at in 1..pattern.size { @count_step(edit distances, pattern, at, 1) }

  var best = unevenness(distances)
  for _ in 0..tries {
    a = rng.below(pattern.size)
    b = rng.below(pattern.size)
    if not @try_counted_swap(edit pattern, edit distances, a, b) { continue }
    now = unevenness(distances)
    if now <= best { best = now } else { _ = @try_counted_swap(edit pattern, edit distances, a, b) }
  }

  pattern
}

// Swaps two trials, unless that would make a streak too long.
fn Patterns.try_swap(self, edit pattern: List<Size>, a: Int, b: Int) -> Bool {
  if pattern[a] == pattern[b] { return false }
  pattern.swap(a, b)
  if @swap_kept_streak(pattern, a, b, condition => condition) { return true }
  pattern.swap(a, b)
  false
}

fn Patterns.try_counted_swap(
  self,
  edit pattern: List<Size>,
  edit distances: List<Int>,
  a: Int,
  b: Int,
) -> Bool {
  @count_steps_beside(edit distances, pattern, min(a, b), max(a, b), -1)
  is_swapped = @try_swap(edit pattern, a, b)
  @count_steps_beside(edit distances, pattern, min(a, b), max(a, b), 1)
  is_swapped
}

// Counts the steps into and out of two trials, each step once.
fn Patterns.count_steps_beside(
  self,
  edit distances: List<Int>,
  pattern: [Size],
  low: Int,
  high: Int,
  sign: Int,
) {
  for at in [low, low + 1] { @count_step(edit distances, pattern, at, sign) }
  for at in max(high, low + 2)..=high + 1 { @count_step(edit distances, pattern, at, sign) }
}

// Counts the step into a trial, if there is one, for each sheet of the round.
fn Patterns.count_step(self, edit distances: List<Int>, pattern: [Size], at: Int, sign: Int) {
  if 1 <= at < pattern.size {
    distances[@distance(pattern[at - 1], pattern[at])] += sign * @ring.size
  }
}

// Whether a sheet that was within the streak still is, now that these two trials have been swapped.
// It only looks at the runs that they're in.
pub fn Patterns.swap_kept_streak<T>(
  self,
  trials: [T],
  a: Int,
  b: Int,
  condition: fn(T) -> Size,
) -> Bool {
  run_through(trials, a, condition) <= @streak and run_through(trials, b, condition) <= @streak
}

// The length of the run of one condition that a trial is in.
fn run_through<T>(trials: [T], at: Int, condition: fn(T) -> Size) -> Int {
  var start = at, end = at + 1
  while start > 0 and condition(trials[start - 1]) == condition(trials[at]) { start -= 1 }
  while end < trials.size and condition(trials[end]) == condition(trials[at]) { end += 1 }
  end - start
}

// The variance of the counts, scaled to a whole number. Repeats, at distance 0, are left to chance:
// fixing their number would let a volunteer guess what comes next.
fn unevenness(distances: [Int]) -> i128 {
  changes = distances[1..]
  total = i128(changes.sum())
  changes.sum(count => i128(count) * count) * changes.size - total * total
}
