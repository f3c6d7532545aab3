// Helpers that several modules' tests share.
import ./study { Item, Study }

// A study whose items are half pictures, which are listed first, and half sounds.
pub fn sample(items: Int, conditions: Int, length: Int, streak: Int = 2, seed: Int = 1) -> Study {
  Study {
    title: "Sample",
    items: List.filled_by(items, at => Item {
      name: "item {at}",
      kind: if at < items / 2 { :picture } else { :sound },
    }),
    conditions: List.filled_by(conditions, at => "condition {at}"),
    length,
    streak,
    seed,
  }
}

pub fn with_warm_ups(study: Study, count: Int) -> Study {
  warm_ups = List.filled_by(count, at => Item { name: "warm-up {at}", kind: :picture })
  Study { ..study, warm_ups }
}

pub fn spread(counts: [Int]) -> Int { (counts.max() else 0) - (counts.min() else 0) }

pub fn longest_run(conditions: [Int]) -> Int {
  conditions.chunks_by(condition => condition).map(run => run.size).max() else 0
}
