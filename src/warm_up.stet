// Gives each sheet the throwaway trials that come before its trial 1. They're worked out from the
// study and the sheet's own trials, and kept on no sheet, so nothing that deals or counts sees
// them.
import ./book { Book, keeps_streak }
import ./study { Positive, Study, Trial }

// Each one's `item` is its place among the study's warm-ups, and not among its items.
pub fn trials(book: Book, number: Positive) -> List<Trial> {
  require number <= book.sheets.size

  // The volunteer goes straight on into trial 1, so a run can reach across. Turns that begin one
  // condition later also end one later, which breaks that run.
  usual = in_turn(book.study, 0)
  if keeps_streak(usual + book.sheets[number - 1].trials, book.study.streak) { return usual }
  in_turn(book.study, 1)
}

fn in_turn(study: Study, first: Size) -> List<Trial> {
  List.filled_by(study.warm_ups.size, at => Trial {
    item: at,
    condition: (first + at) % study.conditions.size,
  })
}
