import ./book { Spot }
import ./dealer { Dealer }
import ./samples { sample, with_warm_ups }

fn small_book() -> Book {
  var book = Book.new(sample(4, 2, 3)), dealer = Dealer.new(book.study)
  for form in 0..3 {
    _ = book.add(Sheet { form, outcome: :done, trials: dealer.deal() })
  }

  _ = book.add(Sheet { ..book.sheets[0], copy_of: 1 })
  book.mark_trials(2, [1, 3], :lost)
  book.add_makeup(book.sheets[1].trials, [Spot { sheet: 2, trial: 1 }, none, none])
  book
}

test "a book reads back as it was" {
  book = small_book()
  restored = decode(encode(book))
  expect restored.study == book.study and restored.sheets == book.sheets
}

test "a trial that was edited by hand is noticed" {
  expect decode(encode(small_book()).replace(`"item":3`, `"item":2`)) fails Unreadable {
    reason: "sheet 2 has been altered",
  }
}

test "a damaged book is read or refused, without a panic" (position: u16, new_byte: u8?) {
  var bytes = encode(small_book()).into_bytes()
  at = Int(position) % bytes.size
  if new_byte is some(byte) { bytes[at] = byte } else { bytes.truncate(at) }
  _ = decode(bytes) catch _ { return }
}

test "a book is refused if a name was edited to match another, however it's typed" {
  saved = encode(small_book())
  (from, to) = each(
    ("item 3", "item 0"),
    ("item 3", "ITEM 2"),
    ("item 0", "item 1 "),
    ("condition 1", "Condition 0"),
  )
  expect decode(saved.replace(from, to)) fails Unreadable {
    reason: "two items or two conditions have the same name",
  }
}

test "a name may be corrected by hand, and an item may share a condition's name" {
  name = each("item 9", "condition 0")
  expect decode(encode(small_book()).replace("item 3", name)).study.items[3].name == name
}

test "a book keeps its warm-ups, and is refused if one was edited to match another name" {
  study = with_warm_ups(sample(4, 2, 3), 2)
  saved = encode(Book.restore(study, []))
  expect decode(saved).study == study
  expect decode(saved.replace("warm-up 1", each("Warm-up 0", "item 2"))) fails Unreadable {
    reason: "two items or two conditions have the same name",
  }
}

test "a book with one condition is refused if its streak was edited not to cover the warm-ups" {
  saved = encode(Book.restore(with_warm_ups(sample(4, 1, 3, streak: 5), 2), []))
  expect decode(saved).study.streak == 5
  expect decode(saved.replace(`"streak":5`, `"streak":4`)) fails Unreadable { .. }
}
