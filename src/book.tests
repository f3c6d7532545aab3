import ./samples { sample }

// With four items in two conditions, form 0 has the even items in condition 0.
fn first_form(items: [Size]) -> Sheet {
  Sheet { form: 0, trials: items.map(item => Trial { item, condition: item % 2 }) }
}

fn restores(sheets: [Sheet], streak: Int = 1) -> Bool {
  _ = Book.restore(sample(4, 2, 4, streak), sheets) catch _ { return false }
  true
}

test "a sheet may have its form in any order that keeps the streak" {
  expect restores([first_form([3, 0, 1, 2])])
  expect restores([first_form([0, 2, 1, 3])], streak: 2)
  expect not restores([first_form([0, 2, 1, 3])])
  expect not restores([first_form([0, 1, 3, 2])])
}

test "a sheet with an item that's repeated, missing, unknown or in the wrong condition is refused" {
  expect not restores([first_form([0, 1, 0, 3])])
  expect not restores([first_form([0, 1, 2])])
  expect not restores([first_form([])])
  expect not restores([first_form([0, 1, 2, 5])])

  var swapped = first_form([0, 1, 2, 3])
  for edit trial in swapped.trials {
    trial.condition = if trial.condition == 0 { 1 } else { 0 }
  }

  expect not restores([swapped])
}

test "originals come in the order of their forms, and a copy matches an earlier original" {
  sheet = first_form([0, 1, 2, 3])
  expect restores([sheet, Sheet { ..sheet, copy_of: 1 }])
  expect Book.restore(sample(4, 2, 4), [sheet, sheet]) fails DamagedSheet { number: 2 }
  expect not restores([sheet, Sheet { ..sheet, copy_of: 2 }])
  expect not restores([sheet, Sheet { ..sheet, copy_of: 1 }, Sheet { ..sheet, copy_of: 2 }])
  expect not restores([sheet, Sheet { ..first_form([2, 1, 0, 3]), copy_of: 1 }])
}

test "an original may skip forms, if it says how many and that's less than a block" {
  sheet = first_form([0, 1, 2, 3])
  expect restores([sheet, Sheet { ..sheet, turns_skipped: 1 }])
  expect not restores([Sheet { ..sheet, turns_skipped: each(1, 2, Int.max_value()) }])
  expect not restores([sheet, Sheet { ..sheet, turns_skipped: 1 }, sheet])
}

test "lost trials are those of a sheet that's done, each once and in order" {
  sheet = Sheet { ..first_form([0, 1, 2, 3]), outcome: :done, lost: [1, 4] }
  expect restores([sheet])
  expect not restores([Sheet { ..sheet, outcome: each(:waiting, :spoiled) }])
  expect not restores([Sheet { ..sheet, lost: [1, 5] }])
  expect not restores([Sheet { ..sheet, lost: [2, each(1, 2)] }])
}

// Its second trial stands in for the last of `first_form([0, 1, 2, 3])`.
fn makeup() -> Sheet {
  Sheet {
    ..first_form([2, 3, 0, 1]),
    form: none,
    stands_for: [none, Spot { sheet: 1, trial: 4 }, none, none],
  }
}

test "a make-up sheet takes no form's turn, and is never a copy or copied" {
  sheet = first_form([0, 1, 2, 3])
  expect restores([sheet, makeup(), Sheet { ..sheet, turns_skipped: 1 }])
  expect not restores([sheet, makeup(), Sheet { ..makeup(), copy_of: 2 }])
  expect not restores([sheet, makeup(), Sheet { ..first_form([2, 3, 0, 1]), copy_of: 2 }])
  expect not restores([sheet, Sheet { ..makeup(), turns_skipped: 1 }])
}

test "a stand-in has the item and condition of a trial on an earlier ordinary sheet" {
  sheet = first_form([0, 1, 2, 3])
  var altered = makeup()
  (number, trial) = each((1, 2), (1, 5), (2, 2), (3, 2), (4, 4))
  altered.stands_for[1] = Spot { sheet: number, trial }
  expect not restores([sheet, makeup(), altered, Sheet { ..sheet, copy_of: 1 }])
  expect not restores([sheet, Sheet { ..makeup(), stands_for: [] }])
  expect not restores([sheet, Sheet { ..makeup(), form: 0, copy_of: none, turns_skipped: 1 }])
}

test "a make-up sheet is refused if it's short, or a filler is repeated, unknown or in a long run" {
  sheet = first_form([0, 1, 2, 3])
  var altered = makeup()
  altered.trials.truncate(3)
  expect not restores([sheet, altered])
  (item, condition) = each((2, 1), (4, 1), (1, 2), (1, 0))
  altered.trials.push(Trial { item, condition })
  expect not restores([sheet, altered])
}
