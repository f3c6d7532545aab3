// Gives each sheet the throwaway trials that come before its trial 1. They're worked out from the
// study and the sheet's own trials, and kept on no sheet, so nothing that deals or counts sees
// them.
import ./book { Book, has_no_long_run, keeps_streak }
import ./study { Positive, Study, Trial, key_of }

// One trial for each warm-up, in order, taking the conditions in turn from this one.
spec fn takes_turns(study: Study, warm_ups: [Trial], first: Int) -> Bool {
  warm_ups.size == study.warm_ups.size and every at, trial in warm_ups {
    trial.item == at and trial.condition == (first + at) % study.conditions.size
  }
}

// Each one's `item` is its place among the study's warm-ups, and not among its items.
pub fn trials(book: Book, number: Positive) -> List<Trial> {
  require number <= book.sheets.size
  spec numbered = book.sheets[number - 1].trials

  // No condition runs longer than the streak in the whole session.
  claim has_no_long_run(result + numbered, book.study.streak)

  // The turns begin from the first condition, unless that would break the streak.
  claim takes_turns(book.study, result, 0) or takes_turns(book.study, result, 1)
  claim every usual: List<Trial> {
    if takes_turns(book.study, usual, 0) and has_no_long_run(usual + numbered, book.study.streak) {
      result == usual
    }
  }

  // The volunteer goes straight on into trial 1, so a run can reach across. Turns that begin one
  // condition later also end one later, which breaks that run.
  usual = in_turn(book.study, 0)
  if keeps_streak(usual + book.sheets[number - 1].trials, book.study.streak) { return usual }
  moved = in_turn(book.study, 1)
  proof moving_mends(book.study, usual, moved, numbered)
  moved
}

proof fn moving_mends(study: Study, usual: [Trial], moved: [Trial], numbered: [Trial]) {
  require takes_turns(study, usual, 0), takes_turns(study, moved, 1)
  require numbered.size == study.length, has_no_long_run(numbered, study.streak)
  require not has_no_long_run(usual + numbered, study.streak)
  claim has_no_long_run(moved + numbered, study.streak)

  // With one condition, a study's streak covers its whole session.
  prove usual.size >= 1 and study.conditions.size >= 2

  turns_keep_streak(study, usual, 0, numbered)

  // So the usual turns end in trial 1's condition, and the moved ones end in another.
  turns_keep_streak(study, moved, 1, numbered)
}

// Neighboring warm-ups differ, so only the last can be part of a run.
proof fn turns_keep_streak(study: Study, warm_ups: [Trial], first: Size, numbered: [Trial]) {
  require takes_turns(study, warm_ups, first), study.conditions.size >= 2
  require warm_ups.size >= 1, numbered.size >= 1, has_no_long_run(numbered, study.streak)
  claim if warm_ups[warm_ups.size - 1].condition != numbered[0].condition {
    has_no_long_run(warm_ups + numbered, study.streak)
  }

  session = warm_ups + numbered
  prove every at in 1..warm_ups.size { session[at].condition != session[at - 1].condition }
}

fn in_turn(study: Study, first: Size) -> List<Trial> {
  List.filled_by(study.warm_ups.size, at => Trial {
    item: at,
    condition: (first + at) % study.conditions.size,
  })
}

// No warm-up has the name of an earlier one, or of any of its sheet's numbered trials.
pub proof fn no_warm_up_is_met_twice(book: Book, number: Positive) {
  require number <= book.sheets.size
  claim every at, trial in trials(book, number) {
    name = key_of(book.study.warm_ups[trial.item].name)
    (every earlier in trials(book, number)[..at] {
      key_of(book.study.warm_ups[earlier.item].name) != name
    })
      and every later in book.sheets[number - 1].trials {
        key_of(book.study.items[later.item].name) != name
      }
  }
}
