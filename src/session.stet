// What a volunteer goes through on one sheet, from top to bottom, for the page and for the export.
import ./book { Book, Spot }
import ./study { Item, Positive }
import ./warm_up

// One trial, with its item and condition looked up. A warm-up has no spot, since nothing can mark
// it, count it or stand in for it.
pub data Line { label: Text, item: read Item, condition: Str, spot: Spot? }

// The warm-ups, labeled from W1, and then the numbered trials.
pub fn lines(book: Book, number: Positive) -> List<Line> {
  study = book.study
  var lines = List<Line>()
  lines.reserve(study.warm_ups.size + study.length)
  for at, trial in warm_up.trials(book, number) {
    lines.push(Line {
      label: "W{at + 1}",
      item: study.warm_ups[trial.item],
      condition: study.conditions[trial.condition],
      spot: none,
    })
  }

  for at, trial in book.sheets[number - 1].trials {
    lines.push(Line {
      label: "{at + 1}",
      item: study.items[trial.item],
      condition: study.conditions[trial.condition],
      spot: Spot { sheet: number, trial: at + 1 },
    })
  }

  lines
}
