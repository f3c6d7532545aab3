import ./samples { sample }

// Each is given an original of its own, so that they can be told apart.
fn stand_ins_for(trials: [Trial]) -> List<Slot> {
  List.filled_by(trials.size, at => Slot {
    trial: trials[at],
    stands_for: Spot { sheet: at + 1, trial: 1 },
  })
}

fn keeps_streak(study: Study, conditions: [Size]) -> Bool {
  conditions.chunks_by(condition => condition).all(run => run.size <= study.streak)
}

// Expects full sheets that keep the rules and have each stand-in once, and returns how many.
fn sheets_dealt(study: Study, trials: [Trial]) -> Int {
  stand_ins = stand_ins_for(trials)
  var rng = random.new(study.seed), dealt = List<Slot>()
  sheets = share_out(study, stand_ins)
  for share in sheets {
    slots = lay_out(study, share, edit rng)
    expect slots.size == study.length == Set.of(slots.map(slot => slot.trial.item)).size
    expect slots.all(slot => slot.trial.item < study.items.size)
    expect keeps_streak(study, slots.map(slot => slot.trial.condition))
    dealt += slots.filter(slot => slot.stands_for is not none)
  }

  expect dealt.sorted_by(slot => slot.stands_for?.sheet else 0) == stand_ins
  sheets.size
}

// A slow, plain search, which knows nothing of `condition_limit`.

// Whether some order of conditions that begins this way has a place for each of these trials.
fn can_order(study: Study, begun: [Size], trials: [Trial]) -> Bool {
  if not keeps_streak(study, begun) { return false }
  if begun.size == study.length {
    return trials.all(trial => {
      trials.count(other => other.condition == trial.condition)
        <= begun.count(each => each == trial.condition)
    })
  }

  for condition in 0..study.conditions.size {
    if can_order(study, begun.list() + [condition], trials) { return true }
  }

  false
}

fn can_place(study: Study, trials: [Trial], edit sheets: List<List<Trial>>) -> Bool {
  trial = trials.first() else return true
  for at in 0..sheets.size {
    if sheets[at].any(other => other.item == trial.item) { continue }
    sheets[at].push(trial)
    if can_order(study, [], sheets[at]) and can_place(study, trials[1..], edit sheets) {
      return true
    }

    _ = sheets[at].pop()
    if sheets[at].is_empty() { break }
  }

  false
}

type Small = Int where 0 <= it <= 11
type Few = List<(Small, Small)> where it.size <= 8

test "no fewer sheets could hold the stand-ins" (
  items: Small,
  length: Small,
  first: (Small, Small),
  rest: Few,
) {
  study = sample(1 + items % 6, each(2, 3), 1 + length % (1 + items % 6), each(1, 2))
  trials = ([first] + rest).map(((item, condition)) => Trial {
    item: item % study.items.size,
    condition: condition % study.conditions.size,
  })

  var fewer = List.filled(sheets_dealt(study, trials) - 1, List<Trial>())
  expect not can_place(study, trials, edit fewer)
}

// Drawn trials seldom fill their sheets, so these are all the trials of some sheets, shuffled.
test "stand-ins that leave no room to spare still fit, whatever the design" {
  conditions = each(1..=4)
  var rng = random.new(conditions)
  for items in 1..=9 {
    for length in 1..=items {
      for streak in [1, 2, 3, Int.max_value()] {
        if conditions == 1 and streak < length { continue }
        study = sample(items, conditions, length, streak)
        for count in 1..=8 {
          var trials = List<Trial>()
          for _ in 0..count { trials += lopsided_sheet(study, edit rng) }
          rng.shuffle(edit trials)
          expect sheets_dealt(study, trials) == count
          expect sheets_dealt(study, trials.filter(trial => trial.condition == 0)) <= count
        }
      }
    }
  }
}

// It has as many trials in the first condition as the streak allows.
fn lopsided_sheet(study: Study, edit rng: random.Rng) -> List<Trial> {
  var trials = List<Trial>(), run = 0
  for item in rng.sample(List.filled_by(study.items.size, item => item), study.length) {
    run = if run == study.streak { 0 } else { run + 1 }
    trials.push(Trial {
      item,
      condition: if run > 0 { 0 } else { 1 + rng.below(study.conditions.size - 1) },
    })
  }

  trials
}

test "a stand-in may come anywhere on its sheet, among any of the other items" {
  study = sample(12, 3, 6)
  stand_ins = stand_ins_for([Trial { item: 0, condition: 0 }])
  var rng = random.new(1), places = List.filled(6, 0), fillers = Set<Trial>()
  for _ in 0..600 {
    for at, slot in lay_out(study, stand_ins, edit rng) {
      if slot.stands_for is none { fillers.add(slot.trial) } else { places[at] += 1 }
    }
  }

  expect places.all(count => 70 <= count <= 130) and fillers.size == 11 * 3
}
