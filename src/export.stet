// Writes every trial as a row of CSV, for presentation software and for analysis.
import csv
import ./balance
import ./book { Book, Sheet, Spot }
import ./ledger { Use }
import ./session { Line }
import ./study { Positive }

// These names are the header, in this order.
type Column =
  | sheet
  | outcome
  | block
  | form
  | copy_of
  | trial
  | kind
  | item
  | condition
  | use
  | for_sheet
  | for_trial

// One row is filled in again and again, so that a sheet's own cells are only worked out once.
type Row { cells: List<Text> }

pub fn trials_as_csv(book: Book) -> Text {
  counted = ledger.counted(book)
  blocks = balance.complete_block_of_each_sheet(book, counted)

  // A writer for spreadsheets would alter a condition such as "+6 dB", or a file's name.
  var writer = csv.Writer.for_programs(',', line_ending: :lf)
  var row = Row { cells: Column.all.map(column => "{column.name}") }
  writer.write_row(row.cells)
  for at, sheet in book.sheets {
    number = at + 1
    row.describe_sheet(number, sheet)
    for line in session.lines(book, number) {
      use = ledger.use_of(book, counted, number, line.spot)
      original = if line.spot is some(spot) { book.original_of(spot) } else { none }

      // A stand-in takes its original's block.
      block = if use == :counts { blocks[(original?.sheet else number) - 1] } else { none }
      row.describe_trial(line, use, block, original)
      writer.write_row(row.cells)
    }
  }

  writer.take_text()
}

fn Row.describe_sheet(edit self, number: Positive, sheet: Sheet) {
  @set_number(:sheet, number)
  @set(:outcome, sheet.outcome.name)
  @set_number(:form, sheet.form.map(form => form + 1))
  @set_number(:copy_of, sheet.copy_of)
}

fn Row.describe_trial(edit self, line: Line, use: Use?, block: Positive?, original: Spot?) {
  @set_number(:block, block)
  @set(:trial, line.label)
  @set(:kind, line.item.kind.name)
  @set(:item, line.item.name)
  @set(:condition, line.condition)
  @set(:use, use?.name else "")
  @set_number(:for_sheet, original?.sheet)
  @set_number(:for_trial, original?.trial)
}

fn Row.set(edit self, column: Column, text: Str) {
  edit cell = @cells[Int(column)]
  cell.clear()
  cell.add(text)
}

fn Row.set_number(edit self, column: Column, number: Positive?) {
  @cells[Int(column)] = if number is some(given) { "{given}" } else { "" }
}
