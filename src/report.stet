// Words what the researcher reads in the terminal.
import ./forms { Shape }
import ./study { Study }

fn counted(count: Int, noun: Str) -> Text { count.with_noun(noun, "{noun}s") }

fn lines(texts: [Text]) -> Text { texts.map(text => "{text}\n").join("") }

pub fn summary(study: Study) -> Text {
  shape = Shape.of(study)
  pictures = study.items.count(item => item.kind is :picture)
  items = "{counted(pictures, "picture")} and {counted(shape.items - pictures, "sound")}"
  block = counted(shape.block_size(), "sheet")
  times = counted(shape.times_per_block(), "time")
  tips = shape.better_lengths().map(
    other => "With length: {other.length}, a block would be only {counted(other.block_size(), "sheet")}."
  )
  lines([
    "{study.title}: {items} in {counted(shape.conditions, "condition")}.",
    "A session has {counted(study.length, "trial")}, and the longest streak is {study.streak}.",
    "A block is {block}, and has every item in every condition {times}.",
  ]) + lines(tips)
}
