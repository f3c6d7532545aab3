// A slow, plain reading of the rules for ordinary sheets, which knows a study only by its exported
// trials.

pub data Line { kind: Text, item: Text, condition: Text }

pub type Place = (Int, Int)  // a sheet's number and a trial's

pub data Page {
  number: Int,
  outcome: Text,
  form: Int?,
  copy_of: Int?,
  lines: List<Line> = [],
  // These have an entry for each line.
  blocks: List<Int?> = [],
  uses: List<Text> = [],
  originals: List<Place?> = [],
}

// No name that's used with this has a comma in it.
pub fn pages_in(csv: Str) -> List<Page> {
  var pages = List<Page>()
  for row in csv.lines()[1..] {
    [
      sheet,
      outcome,
      block,
      form,
      copy_of,
      trial,
      kind,
      item,
      condition,
      use,
      for_sheet,
      for_trial,
    ] = row.split(',').list() else panic("a row has twelve fields")
    if trial == "1" {
      pages.push(Page {
        number: pages.size + 1,
        outcome,
        form: form.to_int(),
        copy_of: copy_of.to_int(),
      })
    }

    edit page = pages.last() else panic("trials are numbered from 1")
    page.lines.push(Line { kind, item, condition })
    page.blocks.push(block.to_int())
    page.uses.push(use)
    page.originals.push(for_sheet.to_int().map(number => (number, for_trial.to_int() else 0)))
    expect (sheet, trial) == ("{page.number}", "{page.lines.size}")
  }

  pages
}

fn needs_a_copy(pages: [Page], page: Page) -> Bool {
  family = pages.filter(other => (other.copy_of else other.number) == page.number)
  page.copy_of is none and family.all(other => other.outcome == "spoiled")
}

// The sheets to run next: always the earliest dealt of the form that has been done least.
pub fn order_for(take pages: List<Page>, forms: Int) -> List<Int> {
  var order = List<Int>()
  loop {
    done = List.filled_by(
      forms,
      at => pages.count(page => page.form == at + 1 and page.outcome == "done"),
    )
    due = 1 + (done.find(done.min() else 0) else 0)
    unrun = pages.filter(
      page => page.form == due and (page.outcome == "waiting" or needs_a_copy(pages, page))
    )
    next = unrun.min_by(page => page.copy_of else page.number) else return order
    if next.outcome == "spoiled" { return order }
    order.push(next.number)
    pages[next.number - 1].outcome = "done"
  }
}

// A sheet's block is its rank among its form's completed sheets, if every form has that many.
pub fn block_for(pages: [Page], page: Page, forms: Int) -> Int? {
  done = pages
    .filter(other => other.outcome == "done")
    .sorted_by(other => other.copy_of else other.number)
  rank = 1 + try done.filter(other => other.form == page.form).find(page)
  for form in 1..=forms {
    if done.count(other => other.form == form) < rank { return none }
  }

  rank
}

// How often each of these items is in each of these conditions.
pub fn pair_counts(lines: [Line], items: [Text], conditions: [Text]) -> List<Int> {
  items.flat_map(
    item => conditions.map(
      condition => Int(lines.count(line => line.item == item and line.condition == condition))
    )
  )
}
