// Gathers the lost trials that have no stand-in waiting onto make-up sheets.
import random
import ./book { Book, Spot }
import ./ledger { needs_makeup, owes_nothing }
import ./packing { Slot }

fn stand_ins_needed(book: Book) -> List<Slot> {
  ledger.needing_makeup(book).map(spot => Slot { trial: book.trial_at(spot), stands_for: spot })
}

// How many make-up sessions it takes for nothing to be owed, counting those that aren't dealt yet.
pub fn sessions_needed(book: Book) -> Int {
  claim result >= 0 and (result == 0) == owes_nothing(book)

  ledger.makeups_due(book).size + packing.fewest_sheets(book.study, stand_ins_needed(book))
}

pub fn deal(edit book: Book) {
  // Every sheet that was there stays as it was, with its marks, and the new ones are waiting.
  claim book.study == old book.study and book.sheets.size >= (old book.sheets).size
  claim every at, sheet in old book.sheets { book.sheets[at] == sheet }
  claim every at in (old book.sheets).size..book.sheets.size {
    book.sheets[at].outcome is :waiting and book.sheets[at].form is none
  }

  claim book.done_counts() == (old book).done_counts()

  // This holds because of the check at the end.
  claim every spot: Spot { not needs_makeup(book, spot) }

  var rng = random.stream(book.study.seed, book.sheets.size)
  for stand_ins in packing.share_out(book.study, stand_ins_needed(book)) {
    slots = packing.lay_out(book.study, stand_ins, edit rng)
    book.add_makeup(slots.map(slot => slot.trial), slots.map(slot => slot.stands_for))
  }

  if not ledger.needing_makeup(book).is_empty() {
    panic("a lost trial was left without a stand-in")
  }
}
