// Gathers the lost trials that have no stand-in waiting onto make-up sheets.
import ./book { Book }
import ./ledger
import ./packing { Slot }

fn stand_ins_needed(book: Book) -> List<Slot> {
  ledger.needing_makeup(book).map(spot => Slot { trial: book.trial_at(spot), stands_for: spot })
}

// How many make-up sessions it takes for nothing to be owed, counting those that aren't dealt yet.
pub fn sessions_needed(book: Book) -> Int {
  ledger.makeups_due(book).size + packing.fewest_sheets(book.study, stand_ins_needed(book))
}
