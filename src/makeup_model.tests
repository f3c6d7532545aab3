// A slow, plain reading of the rules for lost trials. It takes the sheets from the export, and the
// lost marks from the commands that were given.
import ./export_model { Line, Page, Place, block_for, order_for }

pub data Model { pages: List<Page> = [], lost: List<Place> = [], forms: Int }

pub fn Model.line(self, place: Place) -> Line { @pages[place.0 - 1].lines[place.1 - 1] }

pub fn Model.places(self) -> List<Place> {
  @pages.flat_map(page => List.filled_by(page.lines.size, at => (page.number, at + 1)))
}

pub fn Model.original(self, place: Place) -> Place? { @pages[place.0 - 1].originals[place.1 - 1] }

fn Model.is_ordinary(self, place: Place) -> Bool { @pages[place.0 - 1].form is not none }

pub fn Model.stand_ins(self, original: Place, outcome: Str) -> List<Place> {
  @places().filter(place => {
    @original(place) == original and @pages[place.0 - 1].outcome == outcome and not @lost.has(place)
  })
}

pub fn Model.owed(self) -> List<Place> {
  @lost.filter(place => @is_ordinary(place) and @stand_ins(place, "done").is_empty())
}

pub fn Model.needing_makeup(self) -> List<Place> {
  @owed().filter(place => @stand_ins(place, "waiting").is_empty())
}

pub fn Model.use(self, place: Place) -> Text {
  if @pages[place.0 - 1].outcome != "done" { return "" }
  if @lost.has(place) { return "lost" }
  if @is_ordinary(place) { return "counts" }
  original = @original(place) else return "spare"
  if @lost.has(original) and @stand_ins(original, "done")[0] == place { "counts" } else { "spare" }
}

pub fn Model.block(self, place: Place) -> Int? {
  if @use(place) != "counts" { return none }
  block = try block_for(@pages, @pages[(@original(place) else place).0 - 1], @forms)
  is_owing = @owed().any(owed => block_for(@pages, @pages[owed.0 - 1], @forms) == block)
  if is_owing { none } else { block }
}

pub fn Model.makeups_due(self) -> List<Int> {
  owed = @owed()
  @pages
    .filter(page => page.outcome == "waiting" and owed.any(place => page.originals.has(place)))
    .map(page => page.number)
}

pub fn Model.run_order(self) -> List<Int> { @makeups_due() + order_for(@pages, @forms) }

// The ordinary sessions that would leave every form done equally often.
pub fn Model.forms_behind(self) -> Int {
  done = List.filled_by(
    @forms,
    at => @pages.count(page => page.form == at + 1 and page.outcome == "done"),
  )
  done.sum(count => (done.max() else 0) - count)
}
