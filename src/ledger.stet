// Decides which trials count, and which lost ones are still owed.
import ./book { Book, Outcome, Spot }
import ./study { Positive }

// For each trial that has one, its first stand-in that isn't lost, on the sheets with this outcome.
fn first_stand_ins(book: Book, outcome: Outcome) -> Map<Spot, Spot> {
  var found = Map<Spot, Spot>()
  for index, sheet in book.sheets {
    if sheet.outcome != outcome { continue }
    for at, stood_for in sheet.stands_for {
      if stood_for is some(original) and not sheet.lost.has(at + 1) and not found.has(original) {
        found[original] = Spot { sheet: index + 1, trial: at + 1 }
      }
    }
  }

  found
}

// For each trial of each ordinary sheet that's done, the trial that counts for it. That's itself or
// a stand-in, or none if it's owed. The other sheets' rows are empty.
pub type Counted = List<List<Spot?>>

pub fn counted(book: Book) -> Counted {
  stand_ins = first_stand_ins(book, :done)
  List.filled_by(book.sheets.size, index => {
    sheet = book.sheets[index]
    size = if sheet.outcome is :done and not sheet.is_makeup() { sheet.trials.size } else { 0 }
    List.filled_by(size, at => {
      spot = Spot { sheet: index + 1, trial: at + 1 }
      if sheet.lost.has(spot.trial) { stand_ins.get(spot) } else { spot }
    })
  })
}

pub fn owed(book: Book) -> List<Spot> {
  stand_ins = first_stand_ins(book, :done)
  var spots = List<Spot>()
  for index, sheet in book.sheets {
    if sheet.is_makeup() { continue }
    for trial in sheet.lost {
      spot = Spot { sheet: index + 1, trial }
      if not stand_ins.has(spot) { spots.push(spot) }
    }
  }

  spots
}

// The owed trials that have no stand-in waiting.
pub fn needing_makeup(book: Book) -> List<Spot> {
  waiting = first_stand_ins(book, :waiting)
  owed(book).filter(spot => not waiting.has(spot))
}

// The waiting make-up sheets that stand in for something that's owed, lowest number first.
pub fn makeups_due(book: Book) -> List<Positive> {
  spots = Set.of(owed(book))
  book.numbers_with(:waiting).filter(number => {
    book.sheets[number - 1].stands_for.any(stood_for => stood_for is some(spot) and spots.has(spot))
  })
}
