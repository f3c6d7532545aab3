// The proofs stop at the book. These tests give commands at random, and follow a study from its
// design to what's printed and exported.
import random
import server/scenarios { read_file, run_command, write_file }
import ../export_model { Page, Place, block_for, order_for, pages_in, pair_counts }
import ../main { headings, output_of, printed_trials, with_tool }
import ../makeup_model { Model }
import ../numbers
import ../samples { spread }
import ../study { Positive }
import ../warm_up_model { WarmUps }
import ./drawing { Command, Verb, draw, exported_as_lost, give, read_model }
import ./studies { made_up, river_design, three_warm_ups }

// How many commands to draw. A test that takes one of these is shrunk to the fewest that fail.
type Steps = Int where 0 <= it <= 24

const ordinary_changes: List<Verb> = [:plan, :plan, :done, :done, :spoiled, :spoiled, :unmark]

const all_changes: List<Verb> = [
  :plan,
  :done,
  :done,
  :done,
  :spoiled,
  :unmark,
  :lost,
  :lost,
  :lost,
  :kept,
  :makeup,
  :makeup,
]

const items: List<Text> = ["a.jpg", "b.jpg", "c.wav", "d.wav"]
const conditions: List<Text> = ["quiet", "rain"]

// Starts the book b, for a study of those items and conditions.
fn start_small_study(length: Int, streak: Int) {
  lists = "[conditions]\nquiet\nrain\n[pictures]\na.jpg\nb.jpg\n[sounds]\nc.wav\nd.wav\n"
  write_file("small.txt", "length: {length}\nstreak: {streak}\n{lists}")
  _ = output_of("start b small.txt")
}

// How often each of those items is in each condition on these sheets.
fn times_on(pages: [Page]) -> List<Int> {
  pair_counts(pages.flat_map(page => page.lines), items, conditions)
}

fn expect_printed_as_exported(page: Page) {
  expect printed_trials("b", page.number).map(trial => trial.join(" "))
    == List.filled_by(page.lines.size, at => {
      line = page.lines[at]
      "{at + 1} {line.kind} {line.item} {line.condition}"
    })
}

fn expect_rules(pages: [Page], length: Int, forms: Int) {
  for page in pages {
    expect page.lines.size == length and Set.of(page.lines.map(line => line.item)).size == length
    expect page.lines.all(line => (line.kind == "sound") == line.item.ends_with(".wav"))
    expect page.lines.chunks_by(line => line.condition[..]).all(run => run.size <= 2)
    expect page.form is not none
      and page.blocks.all(block => block == block_for(pages, page, forms))
    if page.copy_of is some(original) { expect page.lines == pages[original - 1].lines }
    if page.blocks[0] is some(block) {
      expect spread(times_on(pages.filter(other => other.blocks[0] == block))) == 0
    }
  }

  order = order_for(pages.list(), forms)
  expect headings(run_command("print b").stdout)
      .map(heading => heading[6..].cut(',').0.to_int() else 0)
    == order

  status = output_of("status b")
  done = pages.filter(page => page.outcome == "done")
  is_exact = not done.is_empty() and spread(times_on(done)) == 0
  expect status.contains("are in exact balance") == is_exact
  expect order.is_empty()
    or status.ends_with("order: {numbers.text(order.map(number => Positive(number)))}.\n")
}

test "whatever the commands, what's printed and exported agrees with a plain model" (
  seed: Int,
  steps: Steps,
) with scenarios {
  set_time_limit(120s)
  (length, forms) = each((2, 4), (3, 8), (4, 2))
  with_tool(() => {
    start_small_study(length, streak: 2)

    var model = read_model(forms), rng = random.new(seed)
    _ = give(Command { verb: :plan, numbers: [5] }, edit model)
    for _ in 0..steps {
      expect_rules(model.pages, length, forms)
      _ = give(draw(ordinary_changes, model, edit rng), edit model)
    }

    expect_rules(model.pages, length, forms)
    _ = give(Command { verb: :plan }, edit model)
    expect_rules(model.pages, length, forms)
    for page in model.pages { expect_printed_as_exported(page) }
  })
}

// Returns how many sheets `makeup` deals, having tried it on a copy of the book.
fn try_makeup(model: Model) -> Int {
  write_file("copy", read_file("b") else panic("the book was started"))
  _ = output_of("makeup copy")
  new = pages_in(output_of("export copy"))[model.pages.size..].list()
  expect new.all(page => page.form is none and page.outcome == "waiting")
  expect new.flat_map(page => page.originals.filter_map(place => place)).sorted()
    == model.needing_makeup().sorted()
  new.size
}

fn times_at(model: Model, places: [Place]) -> List<Int> {
  pair_counts(places.map(place => model.line(place)), items, conditions)
}

fn expect_exported_as_modeled(model: Model) {
  for place in model.places() {
    page = model.pages[place.0 - 1]
    expect (page.uses[place.1 - 1], page.blocks[place.1 - 1])
      == (model.use(place), model.block(place))
    if model.original(place) is some(original) {
      expect model.line(place) == model.line(original)
        and model.pages[original.0 - 1].form is not none
    }
  }

  // No lost trial is forgotten or counted twice.
  ordinary = model.pages.filter(page => page.outcome == "done" and page.form is not none)
  expect times_at(
    model,
    model.places().filter(place => model.use(place) == "counts") + model.owed(),
  ) == times_on(ordinary)
}

fn expect_status_as_modeled(model: Model) {
  status = output_of("status b")
  order = model.run_order().map(number => Positive(number))
  needing = model.needing_makeup().size
  reminder = "Lost trials that still need `sessions makeup`: {needing}."
  expect status.lines().filter(line => line.starts_with("Lost trials")).size == Int(needing > 0)
  expect needing == 0 or status.lines().last_items(2)[0] == reminder
  expect status.ends_with(
    if order.is_empty() { "next session.\n" } else { "order: {numbers.text(order)}.\n" }
  )
  if not model.pages.any(page => page.outcome == "done" and page.form is not none) {
    expect not status.contains("\n\n")
    return
  }

  blocks = model.places()
    .filter(place => model.block(place) is not none)
    .group_by(place => model.block(place) else 0)
  for _, places in blocks { expect spread(times_at(model, places)) == 0 }
  expect status.contains("\n{blocks.size} complete block")

  sessions = model.forms_behind() + model.makeups_due().size + try_makeup(model)
  expect status.contains(
    if sessions == 0 { "are in exact balance" } else { "needs {sessions} more" }
  )
  counts = times_at(model, model.places().filter(place => model.use(place) == "counts"))
  expect status.words()
    .list()
    .join(" ")
    .contains("in a condition {counts.min() else 0} {counts.max() else 0} an item")
}

test "whatever is lost, kept, made up or unmarked, the program agrees with a plain model"
    with scenarios {
  set_time_limit(120s)
  (length, streak, forms) = each((2, 1, 4), (3, 2, 8), (4, 1, 2))
  seed = each(1..=6)
  with_tool(() => {
    start_small_study(length, streak)
    for command in ["plan b", "done b 1-{forms}"] { _ = output_of(command) }

    var model = read_model(forms), rng = random.new(seed)
    for _ in 0..80 {
      _ = give(draw(all_changes, model, edit rng), edit model)
      expect_exported_as_modeled(model)
      expect_status_as_modeled(model)
    }

    _ = output_of("makeup b")
    _ = output_of("done b {output_of("plan b").cut_last(':').1?.trim_suffix(".\n").trim() else ""}")
    model.pages = pages_in(output_of("export b"))
    expect model.owed().is_empty() and output_of("status b").contains("are in exact balance")
    expect_status_as_modeled(model)
    for page in model.pages { expect_printed_as_exported(page) }
  })
}

test "whatever the commands, warm-ups add their own rows and change nothing else" with scenarios {
  set_time_limit(120s)
  (streak, names) = each((1, ["quiet", "rain"]), (2, ["quiet", "rain"]), (1, ["a", "b", "c"]))
  warm_ups = WarmUps {
    names: ["sound,dog.wav", "picture,paddle.jpg", "picture,canoe.jpg"],
    conditions: names.map(name => "{name}"),
    streak,
  }

  seed = each(1..=4)
  with_tool(() => {
    for (name, lists) in [("b", ""), ("warm", three_warm_ups)] {
      design = river_design(lists, streak).replace("quiet\nrain", warm_ups.conditions.join("\n"))
      write_file("{name}.txt", "seed: {seed}\n{design}")
      _ = output_of("start {name} {name}.txt")
    }

    // These make sure of a copy and a make-up sheet.
    opening = [
      Command { verb: :plan, numbers: [4] },
      Command { verb: :done, numbers: [1] },
      Command { verb: :spoiled, numbers: [2] },
      Command { verb: :lost, numbers: [1, 1, 2] },
      Command { verb: :plan },
      Command { verb: :makeup },
    ]
    var model = read_model(forms: names.size), rng = random.new(seed)
    for step in 0..50 {
      command = opening.get(step) else draw(all_changes + [:status], model, edit rng)
      expect run_command(command.text("warm")) == give(command, edit model)
      expect output_of("export warm") == warm_ups.added_to(output_of("export b"))
    }

    exported = output_of("export warm").lines().map(row => row.split(',').list())
    for number in 1..=model.pages.size {
      expect printed_trials("warm", number).map(trial => trial.join(" "))
        == exported.filter(row => row[0] == "{number}").map(row => row[5..9].join(" "))
    }
  })
}

// The trials that a command's output says aren't lost any more.
fn named_as_cleared(output: Str) -> List<Place> {
  var places = List<Place>()
  for line in output.lines() {
    rest = line.strip_prefix("No longer lost on sheet ")
      else line.strip_prefix("Now kept on sheet ")
      else continue
    (sheet, trials) = rest.trim_suffix(".").cut(':')
    for trial in numbers.parse(["{trials else ""}"], 4) {
      places.push((sheet.to_int() else 0, trial))
    }
  }

  places
}

test "every command names just the lost marks that it removes" (seed: Int, steps: Steps)
    with scenarios {
  set_time_limit(120s)
  with_tool(() => {
    write_file("b", made_up)
    var model = read_model(forms: 2), rng = random.new(seed)
    for _ in 0..steps {
      before = exported_as_lost(model)
      named = named_as_cleared(give(draw(Verb.all, model, edit rng), edit model).stdout)
      after = exported_as_lost(model)
      expect named.sorted() == before.filter(place => not after.has(place))
    }
  })
}

test "status speaks of balance just when an ordinary sheet is done" (seed: Int, steps: Steps)
    with scenarios {
  set_time_limit(120s)
  waiting = each("1", "1-2")
  with_tool(() => {
    write_file("b", made_up)
    _ = output_of("unmark b {waiting}")
    var model = read_model(forms: 2), rng = random.new(seed)
    for _ in 0..steps {
      _ = give(draw(Verb.all, model, edit rng), edit model)
      status = output_of("status b")
      has_data = model.pages.any(page => page.outcome == "done" and page.form is not none)
      for part in ["\n\n", "complete block", "balance", "least"] {
        expect status.contains(part) == has_data
      }

      // Whatever the rule above, a study in which nothing counts is never in balance.
      has_counted = model.pages.any(page => page.uses.has("counts"))
      expect has_counted or not status.contains("in exact balance")
    }
  })
}
