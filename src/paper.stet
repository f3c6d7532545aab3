// Lays out sheets to print and take to the field.
import unicode
import ./book { Book }
import ./session
import ./study { Positive }

const response_blank = "____________________"

// A form feed starts each sheet on a new page.
pub fn sheets(book: Book, numbers: [Positive]) -> Text {
  numbers.map(number => page(book, number)).join("\u{c}\n")
}

fn page(book: Book, number: Positive) -> Text {
  sheet = book.sheets[number - 1]
  purpose = if sheet.is_makeup() {
    ", make-up"
  } else if sheet.copy_of is some(original) {
    ", in place of sheet {original}"
  } else {
    ""
  }

  advice = match sheet.outcome {
    :waiting => "For one volunteer who hasn't taken part before. Go from top to bottom."
    :done | :spoiled => "This sheet is already {sheet.outcome.name}. Don't run it again."
  }

  var rows: List<List<Text>> = [["#", "Kind", "Item", "Condition", "Response"]]
  for line in session.lines(book, number) {
    rows.push([line.label, line.item.kind.name, line.item.name, line.condition, response_blank])
  }

  """
    {book.study.title}
    Sheet {number}{purpose}
    {advice}

    Volunteer: ______________  Date: ____________  [ ] done  [ ] spoiled

    {unicode.format_table(rows, [:right])}
    """
}
