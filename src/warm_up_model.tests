// A slow, plain reading of the rules for warm-ups. It adds them to the export of a study that has
// none.
import ./export_model { Page, pages_in }

// Each warm-up is given as its kind and its name, as in "sound,dog.wav".
pub data WarmUps { names: List<Text>, conditions: List<Text>, streak: Int }

fn WarmUps.conditions_on(self, page: Page) -> List<Text> {
  turns = List.filled(@names.size + 1, @conditions).flat_map(round => round)
  usual = turns[..@names.size].list()
  session = usual + page.lines.map(line => line.condition)
  is_allowed = session.chunks_by(condition => condition[..]).all(run => run.size <= @streak)
  if is_allowed { usual } else { turns[1..@names.size + 1].list() }
}

pub fn WarmUps.added_to(self, csv: Str) -> Text {
  pages = pages_in(csv)
  var result = ""
  for row in csv.lines() {
    [sheet, outcome, _, form, copy_of, trial, ..] =
      row.split(',').list() else panic("a row has twelve fields")
    if trial == "1" and sheet.to_int() is some(number) {
      use = if outcome == "done" { "spare" } else { "" }
      for at, condition in @conditions_on(pages[number - 1]) {
        result += "{sheet},{outcome},,{form},{copy_of},W{at + 1},{@names[at]},{condition},{use},,\n"
      }
    }

    result += "{row}\n"
  }

  result
}
