// The proofs stop at the book. These tests give commands at random, and follow a study from its
// design to what's printed and exported.
import random
import server/scenarios { CommandResult, read_file, run_command, write_file }
import ../book { Outcome }
import ../export_model { Page, Place, block_for, order_for, pages_in, pair_counts }
import ../main { headings, output_of, printed_trials, with_tool }
import ../makeup_model { Model }
import ../numbers
import ../samples { spread }
import ../study { Positive }
import ../warm_up_model { WarmUps }
import ./studies { made_up, river_design, three_warm_ups }

type Pick = Int where 0 <= it <= 7
type Action = plan(Pick) | plan_the_rest | run_next(Pick) | spoil_next | mark(Pick, Outcome)
type Actions = List<Action> where it.size <= 12

const items: List<Text> = ["a.jpg", "b.jpg", "c.wav", "d.wav"]
const conditions: List<Text> = ["quiet", "rain"]

// Starts the book b, for a study of those items and conditions.
fn start_small_study(length: Int, streak: Int) {
  lists = "[conditions]\nquiet\nrain\n[pictures]\na.jpg\nb.jpg\n[sounds]\nc.wav\nd.wav\n"
  write_file("small.txt", "length: {length}\nstreak: {streak}\n{lists}")
  _ = output_of("start b small.txt")
}

// How often each of those items is in each condition on these sheets.
fn times_on(pages: [Page]) -> List<Int> {
  pair_counts(pages.flat_map(page => page.lines), items, conditions)
}

// Carries out an action, and returns the outcome that each of the sheets so far should then have.
fn carry_out(action: Action, pages: [Page], forms: Int) -> List<Text> {
  order = order_for(pages.list(), forms)
  marks: (Outcome, List<Int>) = match action {
    :plan(pick) => {
      _ = output_of("plan b {pick + 1}")
      now = pages_in(output_of("export b"))
      expect order_for(now, forms).size > pick and (order.size <= pick or now == pages)
      (:waiting, [])
    }
    :plan_the_rest => {
      _ = output_of("plan b")
      (:waiting, [])
    }
    :run_next(pick) => (:done, order.first_items(pick + 1).list())
    :spoil_next => (:spoiled, order.first_items(1).list())
    :mark(pick, mark) => (mark, if pick < pages.size { [pages.size - pick] } else { [] })
  }

  (outcome, chosen) = marks
  for number in chosen {
    _ = output_of("unmark b {number}")
    if outcome is not :waiting { _ = output_of("{outcome.name} b {number}") }
  }

  pages.map(page => if chosen.has(page.number) { "{outcome.name}" } else { page.outcome })
}

fn expect_printed_as_exported(page: Page) {
  expect printed_trials("b", page.number).map(trial => trial.join(" "))
    == List.filled_by(page.lines.size, at => {
      line = page.lines[at]
      "{at + 1} {line.kind} {line.item} {line.condition}"
    })
}

fn expect_rules(pages: [Page], length: Int, forms: Int) {
  for page in pages {
    expect page.lines.size == length and Set.of(page.lines.map(line => line.item)).size == length
    expect page.lines.all(line => (line.kind == "sound") == line.item.ends_with(".wav"))
    expect page.lines.chunks_by(line => line.condition[..]).all(run => run.size <= 2)
    expect page.form is not none
      and page.blocks.all(block => block == block_for(pages, page, forms))
    if page.copy_of is some(original) { expect page.lines == pages[original - 1].lines }
    if page.blocks[0] is some(block) {
      expect spread(times_on(pages.filter(other => other.blocks[0] == block))) == 0
    }
  }

  order = order_for(pages.list(), forms)
  expect headings(run_command("print b").stdout)
      .map(heading => heading[6..].cut(',').0.to_int() else 0)
    == order

  status = output_of("status b")
  done = pages.filter(page => page.outcome == "done")
  is_exact = not done.is_empty() and spread(times_on(done)) == 0
  expect status.contains("are in exact balance") == is_exact
  expect order.is_empty()
    or status.ends_with("order: {numbers.text(order.map(number => Positive(number)))}.\n")
}

test "whatever the commands, what's printed and exported agrees with a plain model" (
  actions: Actions,
) with scenarios {
  set_time_limit(120s)
  (length, forms) = each((2, 4), (3, 8), (4, 2))
  with_tool(() => {
    start_small_study(length, streak: 2)

    var pages = List<Page>()
    for action in [Action.plan(4)] + actions + [:plan_the_rest] {
      outcomes = carry_out(action, pages, forms)
      now = pages_in(output_of("export b"))
      for at, page in pages {
        expect (now[at].lines, now[at].outcome) == (page.lines, outcomes[at])
      }

      expect now[pages.size..].all(page => page.outcome == "waiting")
      expect_rules(now, length, forms)
      pages = now
    }

    for page in pages { expect_printed_as_exported(page) }
  })
}

// Gives one command that's chosen at random, and notes the lost marks that it should leave.
fn act_at_random(edit model: Model, edit rng: random.Rng) {
  done = model.pages.filter(page => page.outcome == "done").map(page => page.number)
  waiting = model.pages.filter(page => page.outcome == "waiting").map(page => page.number)
  match rng.below(12) {
    0..=2 => {
      // The latest sheets are the likeliest to have stand-ins.
      number = rng.choice(done.last_items(1 + rng.below(6))) else return
      last = 1 + rng.below(model.pages[0].lines.size)
      first = 1 + rng.below(last)
      _ = output_of("lost b {number} {first}-{last}")
      for trial in first..=last { _ = model.lost.push_unique((number, trial)) }
    }
    3 => {
      place = rng.choice(model.lost) else return
      _ = output_of("kept b {place.0} {place.1}")
      model.lost.retain(other => other != place)
    }
    4 => {
      number = 1 + rng.below(model.pages.size)
      _ = output_of("unmark b {number}")
      model.lost.retain(place => place.0 != number)
    }
    5 => _ = output_of("spoiled b {rng.choice(waiting) else return}")
    6 => _ = output_of("done b {rng.choice(waiting) else return}")
    7 | 8 => _ = output_of("done b {model.run_order().first() else return}")
    9 => {
      count = 1 + rng.below(4)
      _ = output_of("plan b {count}")
      now = Model { ..model, pages: pages_in(output_of("export b")) }
      expect now.pages[model.pages.size..].all(page => page.form is not none)
      expect now.run_order().size >= count and (model.run_order().size < count or now == model)
    }
    else => _ = output_of("makeup b")
  }
}

// Returns how many sheets `makeup` deals, having tried it on a copy of the book.
fn try_makeup(model: Model) -> Int {
  write_file("copy", read_file("b") else panic("the book was started"))
  _ = output_of("makeup copy")
  new = pages_in(output_of("export copy"))[model.pages.size..].list()
  expect new.all(page => page.form is none and page.outcome == "waiting")
  expect new.flat_map(page => page.originals.filter_map(place => place)).sorted()
    == model.needing_makeup().sorted()
  new.size
}

fn times_at(model: Model, places: [Place]) -> List<Int> {
  pair_counts(places.map(place => model.line(place)), items, conditions)
}

fn expect_exported_as_modeled(model: Model) {
  for place in model.places() {
    page = model.pages[place.0 - 1]
    expect (page.uses[place.1 - 1], page.blocks[place.1 - 1])
      == (model.use(place), model.block(place))
    if model.original(place) is some(original) {
      expect model.line(place) == model.line(original)
        and model.pages[original.0 - 1].form is not none
    }
  }

  // No lost trial is forgotten or counted twice.
  ordinary = model.pages.filter(page => page.outcome == "done" and page.form is not none)
  expect times_at(
    model,
    model.places().filter(place => model.use(place) == "counts") + model.owed(),
  ) == times_on(ordinary)
}

fn expect_status_as_modeled(model: Model) {
  status = output_of("status b")
  order = model.run_order().map(number => Positive(number))
  needing = model.needing_makeup().size
  reminder = "Lost trials that still need `sessions makeup`: {needing}."
  expect status.lines().filter(line => line.starts_with("Lost trials")).size == Int(needing > 0)
  expect needing == 0 or status.lines().last_items(2)[0] == reminder
  expect status.ends_with(
    if order.is_empty() { "next session.\n" } else { "order: {numbers.text(order)}.\n" }
  )
  if not model.pages.any(page => page.outcome == "done" and page.form is not none) {
    expect not status.contains("\n\n")
    return
  }

  blocks = model.places()
    .filter(place => model.block(place) is not none)
    .group_by(place => model.block(place) else 0)
  for _, places in blocks { expect spread(times_at(model, places)) == 0 }
  expect status.contains("\n{blocks.size} complete block")

  sessions = model.forms_behind() + model.makeups_due().size + try_makeup(model)
  expect status.contains(
    if sessions == 0 { "are in exact balance" } else { "needs {sessions} more" }
  )
  counts = times_at(model, model.places().filter(place => model.use(place) == "counts"))
  expect status.words()
    .list()
    .join(" ")
    .contains("in a condition {counts.min() else 0} {counts.max() else 0} an item")
}

test "whatever is lost, kept, made up or unmarked, the program agrees with a plain model"
    with scenarios {
  set_time_limit(120s)
  (length, streak, forms) = each((2, 1, 4), (3, 2, 8), (4, 1, 2))
  seed = each(1..=6)
  with_tool(() => {
    start_small_study(length, streak)
    for command in ["plan b", "done b 1-{forms}"] { _ = output_of(command) }

    var model = Model { pages: pages_in(output_of("export b")), forms }, rng = random.new(seed)
    for _ in 0..60 {
      act_at_random(edit model, edit rng)
      now = pages_in(output_of("export b"))
      for at, page in model.pages {
        expect (now[at].lines, now[at].originals) == (page.lines, page.originals)
      }

      model.pages = now
      expect_exported_as_modeled(model)
      expect_status_as_modeled(model)
    }

    _ = output_of("makeup b")
    _ = output_of("done b {output_of("plan b").cut_last(':').1?.trim_suffix(".\n").trim() else ""}")
    model.pages = pages_in(output_of("export b"))
    expect model.owed().is_empty() and output_of("status b").contains("are in exact balance")
    expect_status_as_modeled(model)
    for page in model.pages { expect_printed_as_exported(page) }
  })
}

// A command for the book BOOK, which may well be refused.
fn any_command(sheets: Int, edit rng: random.Rng) -> Text {
  number = 1 + rng.below(sheets)
  match rng.below(10) {
    0 => "plan BOOK {1 + rng.below(4)}"
    1 | 2 => "done BOOK {number}"
    3 => "spoiled BOOK {number}"
    4 => "unmark BOOK {number}"
    5 | 6 => "lost BOOK {number} {1 + rng.below(4)}"
    7 => "kept BOOK {number} {1 + rng.below(4)}"
    8 => "makeup BOOK"
    else => "status BOOK"
  }
}

test "whatever the commands, warm-ups add their own rows and change nothing else" with scenarios {
  set_time_limit(120s)
  (streak, names) = each((1, ["quiet", "rain"]), (2, ["quiet", "rain"]), (1, ["a", "b", "c"]))
  model = WarmUps {
    names: ["sound,dog.wav", "picture,paddle.jpg", "picture,canoe.jpg"],
    conditions: names.map(name => "{name}"),
    streak,
  }

  seed = each(1..=4)
  with_tool(() => {
    for (name, warm_ups) in [("plain", ""), ("warm", three_warm_ups)] {
      design = river_design(warm_ups, streak).replace("quiet\nrain", model.conditions.join("\n"))
      write_file("{name}.txt", "seed: {seed}\n{design}")
      _ = output_of("start {name} {name}.txt")
    }

    // These make sure of a copy and a make-up sheet.
    opening: List<Text> = [
      "plan BOOK 4", "done BOOK 1", "spoiled BOOK 2", "lost BOOK 1 1-2", "plan BOOK", "makeup BOOK",
    ]
    var rng = random.new(seed), sheets = 0
    for step in 0..50 {
      command = if step < opening.size { opening[step] } else { any_command(sheets, edit rng) }
      expect run_command(command.replace("BOOK", "warm"))
        == run_command(command.replace("BOOK", "plain"))
      plain = output_of("export plain")
      expect output_of("export warm") == model.added_to(plain)
      sheets = pages_in(plain).size
    }

    exported = output_of("export warm").lines().map(row => row.split(',').list())
    for number in 1..=sheets {
      expect printed_trials("warm", number).map(trial => trial.join(" "))
        == exported.filter(row => row[0] == "{number}").map(row => row[5..9].join(" "))
    }
  })
}

// Any command on the book b, with any few of its sheets or trials. It may well be refused.
type Verb = unmark | done | spoiled | lost | kept | plan | makeup | print | status | export
type Number = Int where 1 <= it <= 4
data Typed { verb: Verb, numbers: List<Number> } where numbers.size <= 3
type History = List<Typed> where it.size <= 10

fn Typed.run(self) -> CommandResult {
  operands = match @verb {
    :makeup | :status | :export => 0
    :plan => 1
    else => @numbers.size
  }

  run_command("{@verb.name} b" + @numbers.first_items(operands).map(number => " {number}").join(""))
}

fn lost_marks() -> List<Place> {
  model = Model { pages: pages_in(output_of("export b")), forms: 2 }
  model.places().filter(place => model.pages[place.0 - 1].uses[place.1 - 1] == "lost")
}

// The trials that a command's output says aren't lost any more.
fn named_as_cleared(output: Str) -> List<Place> {
  var places = List<Place>()
  for line in output.lines() {
    rest = line.strip_prefix("No longer lost on sheet ")
      else line.strip_prefix("Now kept on sheet ")
      else continue
    (sheet, trials) = rest.trim_suffix(".").cut(':')
    for trial in numbers.parse(["{trials else ""}"], 4) {
      places.push((sheet.to_int() else 0, trial))
    }
  }

  places
}

test "every command names just the lost marks that it removes" (history: History) with scenarios {
  set_time_limit(120s)
  with_tool(() => {
    write_file("b", made_up)
    for command in history {
      before = lost_marks()
      named = named_as_cleared(command.run().stdout)
      after = lost_marks()
      expect named.sorted() == before.filter(place => not after.has(place))
    }
  })
}

test "status speaks of balance just when an ordinary sheet is done" (history: History)
    with scenarios {
  set_time_limit(120s)
  waiting = each("1", "1-2")
  with_tool(() => {
    write_file("b", made_up)
    _ = output_of("unmark b {waiting}")
    for command in history {
      _ = command.run()
      pages = pages_in(output_of("export b"))
      status = output_of("status b")
      has_data = pages.any(page => page.outcome == "done" and page.form is not none)
      for part in ["\n\n", "complete block", "balance", "least"] {
        expect status.contains(part) == has_data
      }

      // Whatever the rule above, a study in which nothing counts is never in balance.
      expect pages.any(page => page.uses.has("counts")) or not status.contains("in exact balance")
    }
  })
}
