// Draws commands at random for the book b, and keeps a plain model of the book in step with them.
import random
import server/scenarios { CommandResult, run_command }
import ../export_model { Place, pages_in }
import ../main { output_of }
import ../makeup_model { Model }
import ../numbers
import ../study { Positive }

pub type Verb = plan | done | spoiled | unmark | lost | kept | makeup | print | status | export
pub data Command { verb: Verb, numbers: List<Int> = [] }

// The first number is a word of its own, as `lost` needs. The rest make ranges where they can.
pub fn Command.text(self, book: Str) -> Text {
  first = @numbers.first() else return "{@verb.name} {book}"
  rest = numbers.text(@numbers[1..].map(number => Positive(number)))
  "{@verb.name} {book} {first} {rest}".trim()
}

// A verb that's listed more often is drawn more often. Most commands get numbers that fit the book.
pub fn draw(verbs: [Verb], model: Model, edit rng: random.Rng) -> Command {
  verb = rng.choice(verbs) else panic("a test lists some verbs")
  fitting = if rng.below(4) == 0 { none } else { fitting_numbers(verb, model, edit rng) }
  Command { verb, numbers: fitting else any_numbers(verb, model, edit rng) }
}

// Numbers that a researcher might well give, or none if the book has nothing to use the verb on.
fn fitting_numbers(verb: Verb, model: Model, edit rng: random.Rng) -> List<Int>? {
  few = 1 + rng.below(1 + rng.below(8))
  match verb {
    :plan => [few]
    :done | :spoiled => if rng.below(3) == 0 {
      [try rng.choice(sheets_that_are("waiting", model))]
    } else {
      model.run_order().first_items(if verb is :done { few } else { 1 }).list()
    }
    :unmark | :print => [1 + rng.below(model.pages.size)]
    :lost => {
      // The latest sheets are the likeliest to have stand-ins.
      sheet = try rng.choice(sheets_that_are("done", model).last_items(few))
      last = 1 + rng.below(model.pages[0].lines.size)
      first = 1 + rng.below(last)
      [sheet] + List.filled_by(last - first + 1, at => first + at)
    }
    :kept => rng.choice(model.lost).map(place => [place.0, place.1].list())
    :makeup | :status | :export => []
  }
}

// Up to three numbers, which may be repeated or too high, so the command may well be refused.
fn any_numbers(verb: Verb, model: Model, edit rng: random.Rng) -> List<Int> {
  count = match verb {
    :makeup | :status | :export => 0
    :plan => rng.below(2)
    else => rng.below(4)
  }

  List.filled_by(count, at => {
    is_trial = verb is :lost | :kept and at > 0
    1 + rng.below(1 + if is_trial { model.pages[0].lines.size } else { model.pages.size })
  })
}

fn sheets_that_are(outcome: Str, model: Model) -> List<Int> {
  model.pages.filter(page => page.outcome == outcome).map(page => page.number)
}

// The model of the book as it is now.
pub fn read_model(forms: Int) -> Model {
  model = Model { pages: pages_in(output_of("export b")), forms }
  Model { ..model, lost: exported_as_lost(model) }
}

pub fn exported_as_lost(model: Model) -> List<Place> {
  model.places().filter(place => model.pages[place.0 - 1].uses[place.1 - 1] == "lost")
}

// Runs a command, and expects what holds of every one: it's refused just when it should be, it
// changes just the marks that it names, and it alters no sheet's trials.
pub fn give(command: Command, edit model: Model) -> CommandResult {
  ran = run_command(command.text("b"))
  expect ran.exit_code == exit_code_for(command, model)
  expect ran.stderr.is_empty() == (ran.exit_code == 0)

  marked = if ran.exit_code == 0 { with_marks(command, model) } else { model }
  now = Model { ..marked, pages: pages_in(output_of("export b")) }
  for at, page in marked.pages {
    later = now.pages[at]
    expect (later.lines, later.originals, later.outcome)
      == (page.lines, page.originals, page.outcome)
  }

  for new in now.pages[model.pages.size..] {
    expect new.outcome == "waiting"
      and command.verb == if new.form is none { :makeup } else { :plan }
  }

  if command.verb is :plan and command.numbers.first() is some(count) {
    expect now.run_order().size >= count and (model.run_order().size < count or now == model)
  }

  model = now
  ran
}

fn exit_code_for(command: Command, model: Model) -> Int {
  given = command.numbers
  are_sheets = given.all(number => number <= model.pages.size)
  (needed, is_allowed) = match command.verb {
    :plan | :makeup | :status | :export => (0, true)
    :print => (0, if given.is_empty() { not model.run_order().is_empty() } else { are_sheets })
    :unmark => (1, are_sheets)
    :done | :spoiled => {
      markable = sheets_that_are("waiting", model) + sheets_that_are(command.verb.name, model)
      (1, given.all(number => markable.has(number)))
    }
    :lost | :kept => (
      2,
      given.first() is some(sheet)
        and sheets_that_are("done", model).has(sheet)
        and given[1..].all(trial => trial <= model.pages[0].lines.size),
    )
  }

  if given.size < needed { 2 } else if is_allowed { 0 } else { 1 }
}

// The model with the marks that a command should leave, if it isn't refused.
fn with_marks(command: Command, take model: Model) -> Model {
  given = command.numbers
  match command.verb {
    :done | :spoiled => for sheet in given { model.pages[sheet - 1].outcome = command.verb.name }
    :unmark => {
      for sheet in given { model.pages[sheet - 1].outcome = "waiting" }
      model.lost.retain(place => not given.has(place.0))
    }
    :lost => for trial in given[1..] { _ = model.lost.push_unique((given[0], trial)) }
    :kept => model.lost.retain(place => place.0 != given[0] or not given[1..].has(place.1))
    :plan | :makeup | :print | :status | :export => {}
  }

  model
}
