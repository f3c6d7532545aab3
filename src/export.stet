// Writes every trial as a row of CSV, for presentation software and for analysis.
import csv
import ./balance
import ./book { Book }

pub fn trials_as_csv(book: Book) -> Text {
  var blocks: List<Text> = List.filled(book.sheets.size, "")
  for at, numbers in balance.complete_blocks(book) {
    for number in numbers { blocks[number - 1] = "{at + 1}" }
  }

  // A writer for spreadsheets would alter a condition such as "+6 dB", or a file's name.
  var writer = csv.Writer.for_programs(',', line_ending: :lf)
  writer.write_row([
    "sheet", "outcome", "block", "form", "copy_of", "trial", "kind", "item", "condition",
  ])
  for index, sheet in book.sheets {
    copy_of = if sheet.copy_of is some(original) { "{original}" } else { "" }
    form = if sheet.form is some(form) { "{form + 1}" } else { "" }
    for at, trial in sheet.trials {
      item = book.study.items[trial.item]
      writer.write_row([
        "{index + 1}",
        sheet.outcome.name,
        blocks[index],
        form,
        copy_of,
        "{at + 1}",
        item.kind.name,
        item.name,
        book.study.conditions[trial.condition],
      ])
    }
  }

  writer.take_text()
}
