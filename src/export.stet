// Writes every trial as a row of CSV, for presentation software and for analysis.
import csv
import ./balance
import ./book { Book, Sheet, Spot }
import ./ledger
import ./study { Positive }
import ./warm_up

pub fn trials_as_csv(book: Book) -> Text {
  counted = ledger.counted(book)
  var blocks: List<Text> = List.filled(book.sheets.size, "")
  for at, numbers in balance.numbered_blocks(book) {
    if not balance.is_complete(numbers, counted) { continue }
    for number in numbers { blocks[number - 1] = "{at + 1}" }
  }

  // A writer for spreadsheets would alter a condition such as "+6 dB", or a file's name.
  var writer = csv.Writer.for_programs(',', line_ending: :lf)
  writer.write_row([
    "sheet", "outcome", "block", "form", "copy_of", "trial", "kind", "item", "condition", "use",
    "for_sheet", "for_trial",
  ])
  for index, sheet in book.sheets {
    copy_of = if sheet.copy_of is some(original) { "{original}" } else { "" }
    form = if sheet.form is some(form) { "{form + 1}" } else { "" }
    for at, trial in warm_up.trials(book, index + 1) {
      item = book.study.warm_ups[trial.item]
      writer.write_row([
        "{index + 1}",
        sheet.outcome.name,
        "",
        form,
        copy_of,
        "W{at + 1}",
        item.kind.name,
        item.name,
        book.study.conditions[trial.condition],
        if sheet.outcome is :done { "spare" } else { "" },
        "",
        "",
      ])
    }

    for at, trial in sheet.trials {
      item = book.study.items[trial.item]
      spot = Spot { sheet: index + 1, trial: at + 1 }
      stood_for = sheet.stands_for.get(at) else none
      original = stood_for else spot
      counts =
        counted[original.sheet - 1].get(original.trial - 1) is some(some(chosen)) and chosen == spot
      writer.write_row([
        "{index + 1}",
        sheet.outcome.name,
        if counts { blocks[original.sheet - 1] } else { "" },
        form,
        copy_of,
        "{at + 1}",
        item.kind.name,
        item.name,
        book.study.conditions[trial.condition],
        use_of(sheet, spot.trial, counts),
        if stood_for is none { "" } else { "{original.sheet}" },
        if stood_for is none { "" } else { "{original.trial}" },
      ])
    }
  }

  writer.take_text()
}

fn use_of(sheet: Sheet, trial: Positive, counts: Bool) -> Text {
  if sheet.outcome is not :done { return "" }
  if counts { "counts" } else if sheet.lost.has(trial) { "lost" } else { "spare" }
}
