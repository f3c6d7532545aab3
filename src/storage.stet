// The form that a book is saved in, which is JSON.
import json { Json }
import ./book { Book, DamagedSheet, RepeatedName, Sheet }
import ./study { Study }

data SavedBook { study: Study, sheets: List<Sheet> }
SavedBook is Json { is_saved = true }

pub data Unreadable { reason: Text }

pub fn encode(book: Book) -> Text {
  json.encode(SavedBook { study: book.study, sheets: book.sheets }) + "\n"
}

pub fn decode(bytes: [u8]) -> Book {
  saved = json.decode_saved<SavedBook>(bytes) catch e { fail Unreadable { reason: "{e}" } }
  Book.restore(saved.study, saved.sheets) catch damage {
    fail Unreadable {
      reason: match damage {
        DamagedSheet(sheet) => "sheet {sheet.number} has been altered"
        RepeatedName(_) => "two items or two conditions have the same name"
      },
    }
  }
}

// Any book that's saved can be opened again, with the same study, sheets and marks.
pub proof fn a_book_reads_back(book: Book) {
  claim decode(encode(book).bytes).study == book.study
  claim decode(encode(book).bytes).sheets == book.sheets
}
