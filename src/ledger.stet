// Decides which trials count, and which lost ones are still owed.
import ./book { Book, Outcome, Sheet, Spot }
import ./study { Positive }

pub spec fn is_lost(book: Book, spot: Spot) -> Bool {
  book.sheets.get(spot.sheet - 1) is some(sheet) and sheet.lost.has(spot.trial)
}

// Whether a sheet has a stand-in for this trial at this index, which isn't itself lost.
pub spec fn stands_in_at(sheet: Sheet, at: Int, original: Spot) -> Bool {
  0 <= at < sheet.stands_for.size
    and sheet.stands_for[at] == original
    and not sheet.lost.has(at + 1)
}

pub spec fn has_stand_in(sheets: [Sheet], original: Spot, outcome: Outcome) -> Bool {
  any sheet in sheets {
    sheet.outcome == outcome
      and any at in 0..sheet.stands_for.size { stands_in_at(sheet, at, original) }
  }
}

pub spec fn is_first_stand_in(book: Book, spot: Spot, original: Spot, outcome: Outcome) -> Bool {
  book.is_marked(spot.sheet, outcome)
    and stands_in_at(book.sheets[spot.sheet - 1], spot.trial - 1, original)
    and not has_stand_in(book.sheets[..spot.sheet - 1], original, outcome)
}

pub spec fn is_owed(book: Book, spot: Spot) -> Bool {
  is_lost(book, spot)
    and book.sheets[spot.sheet - 1].form is not none
    and not has_stand_in(book.sheets, spot, :done)
}

pub spec fn owes_nothing(book: Book) -> Bool {
  every spot: Spot { not is_owed(book, spot) }
}

pub spec fn needs_makeup(book: Book, spot: Spot) -> Bool {
  is_owed(book, spot) and not has_stand_in(book.sheets, spot, :waiting)
}

// Whether this is a waiting sheet with a stand-in for something that's owed.
pub spec fn is_due(book: Book, number: Int) -> Bool {
  book.is_marked(number, :waiting) and any stood_for in book.sheets[number - 1].stands_for {
    stood_for is some(spot) and is_owed(book, spot)
  }
}

// For each trial that has one, its first stand-in that isn't lost, on the sheets with this outcome.
fn first_stand_ins(book: Book, outcome: Outcome) -> Map<Spot, Spot> {
  claim every original: Spot {
    result.has(original) == has_stand_in(book.sheets, original, outcome)
  }

  claim every original, spot in result { is_first_stand_in(book, spot, original, outcome) }

  var found = Map<Spot, Spot>()
  for index, sheet in book.sheets {
    if sheet.outcome != outcome { continue }
    for at, stood_for in sheet.stands_for {
      invariant every original: Spot {
        found.has(original)
          == (has_stand_in(book.sheets[..index], original, outcome)
            or any earlier in 0..at { stands_in_at(sheet, earlier, original) })
      }

      if stood_for is some(original) and not sheet.lost.has(at + 1) and not found.has(original) {
        found[original] = Spot { sheet: index + 1, trial: at + 1 }
      }
    }
  }

  found
}

// For each trial of each ordinary sheet that's done, the trial that counts for it. That's itself or
// a stand-in, or none if it's owed. The other sheets' rows are empty.
pub type Counted = List<List<Spot?>>

// Whether `spot` is the trial that counts for this ordinary one.
pub spec fn counts_for(book: Book, spot: Spot, original: Spot) -> Bool {
  book.is_marked(original.sheet, :done)
    and book.sheets[original.sheet - 1].form is not none
    and original.trial <= book.study.length
    and if is_lost(book, original) {
      is_first_stand_in(book, spot, original, :done)
    } else {
      spot == original
    }
}

pub spec fn is_count_of(book: Book, counted: Counted) -> Bool {
  counted.size == book.sheets.size and every index, row in counted {
    row.size
        == (if book.sheets[index].outcome == :done and book.sheets[index].form is not none {
          book.study.length
        } else {
          0
        })
      and every at, entry in row {
        if entry is some(spot) {
          counts_for(book, spot, Spot { sheet: index + 1, trial: at + 1 })
        } else {
          is_owed(book, Spot { sheet: index + 1, trial: at + 1 })
        }
      }
  }
}

// No trial is counted twice: just one counts for an original, and it counts for no other. It has
// that original's item and condition, and the original isn't also owed.
pub proof fn counts_once(book: Book, spot: Spot, original: Spot, other: Spot) {
  require counts_for(book, spot, original)
  claim if counts_for(book, other, original) { other == spot }
  claim if counts_for(book, spot, other) { other == original }
  claim book.has_trial(spot, book.sheets[original.sheet - 1].trials[original.trial - 1])
  claim not is_lost(book, spot) and not is_owed(book, original)
}

pub fn counted(book: Book) -> Counted {
  claim is_count_of(book, result)

  stand_ins = first_stand_ins(book, :done)
  List.filled_by(book.sheets.size, index => {
    sheet = book.sheets[index]
    size = if sheet.outcome is :done and not sheet.is_makeup() { sheet.trials.size } else { 0 }
    List.filled_by(size, at => {
      spot = Spot { sheet: index + 1, trial: at + 1 }
      if sheet.lost.has(spot.trial) { stand_ins.get(spot) } else { spot }
    })
  })
}

// What a trial of a done sheet is good for.
pub type Use = counts | lost | spare

// Returns none if the sheet isn't done. A trial with no spot is one of its warm-ups.
pub fn use_of(book: Book, counted: Counted, number: Positive, trial: Spot?) -> Use? {
  sheet = book.sheets[number - 1]
  if sheet.outcome is not :done { return none }
  spot = trial else return :spare
  original = book.original_of(spot) else spot
  if counted[original.sheet - 1].get(original.trial - 1) is some(some(chosen)) and chosen == spot {
    return :counts
  }

  if sheet.lost.has(spot.trial) { :lost } else { :spare }
}

pub fn owed(book: Book) -> List<Spot> {
  claim every spot: Spot { result.has(spot) == is_owed(book, spot) }
  claim result.all_distinct(spot => spot)

  stand_ins = first_stand_ins(book, :done)
  var spots = List<Spot>()
  for index, sheet in book.sheets {
    if sheet.is_makeup() { continue }
    for at, trial in sheet.lost {
      invariant every spot: Spot {
        spots.has(spot)
          == (is_owed(book, spot)
            and (spot.sheet <= index
              or (spot.sheet == index + 1 and sheet.lost[..at].has(spot.trial))))
      }

      invariant spots.all_distinct(spot => spot)

      spot = Spot { sheet: index + 1, trial }
      if not stand_ins.has(spot) { spots.push(spot) }
    }
  }

  spots
}

// The owed trials that have no stand-in waiting.
pub fn needing_makeup(book: Book) -> List<Spot> {
  claim every spot: Spot { result.has(spot) == needs_makeup(book, spot) }
  claim result.all_distinct(spot => spot)

  waiting = first_stand_ins(book, :waiting)
  owed(book).filter(spot => not waiting.has(spot))
}

pub spec fn due_sheets(book: Book) -> [Int] {
  range_list(1, book.sheets.size + 1).filter(number => is_due(book, number))
}

// The waiting make-up sheets that stand in for something that's owed, lowest number first.
pub fn makeups_due(book: Book) -> List<Positive> {
  claim result == due_sheets(book)

  spots = Set.of(owed(book))
  var due = List<Positive>()
  for at, sheet in book.sheets {
    invariant due == range_list(1, at + 1).filter(number => is_due(book, number))

    if sheet.outcome is :waiting
        and sheet.stands_for.any(stood_for => stood_for is some(spot) and spots.has(spot)) {
      due.push(at + 1)
    }
  }

  due
}
