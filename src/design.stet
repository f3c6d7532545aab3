// Reads the design file that a researcher writes. examples/forest.txt is one.
import unicode
import ./design_line { BadLine, Section, Setting, as_shown, check_printable }
import ./study { Item, Positive, Study, has_distinct_names, key_of }

// A mistake in a design. One that's about the whole file has no line.
pub data Mistake { line: Int? = none, message: Text }

// What has been read so far. The last two maps give the line that each name is on.
type Draft {
  section: Section? = none,
  given: List<Setting> = [],
  title: Text = "Study",
  length: Positive? = none,
  streak: Positive? = none,
  seed: Int = 1,
  items: List<Item> = [],
  warm_ups: List<Item> = [],
  conditions: List<Text> = [],
  item_lines: Map<Text, Int> = Map(),
  condition_lines: Map<Text, Int> = Map(),
}
  claim (@items + @warm_ups).all_distinct(item => key_of(item.name))
  claim @conditions.all_distinct(name => key_of(name))
  claim every item in @items + @warm_ups { @item_lines.has(unicode.name_key(item.name)) }
  claim every name in @conditions { @condition_lines.has(unicode.name_key(name)) }

pub fn parse(text: Str) -> Study {
  claim if succeeds { has_distinct_names(result) }

  var draft = Draft {}
  for index, line in text.lines() {
    // Files that were joined together may each begin with a byte order mark.
    draft.read_line(unicode.trim(line.trim_prefix("\u{feff}")), index + 1) catch bad {
      fail Mistake { line: index + 1, message: bad.message }
    }
  }

  draft.finish()
}

fn Draft.read_line(edit self, text: Str, line: Int) {
  match design_line.classify(text, @section) {
    :ignored => {}
    :heading(section) => @section = section
    :setting(setting, value) => @set(setting, value)
    :name(section) => @add_name(section, text, line)
  }
}

fn Draft.set(edit self, setting: Setting, value: Str) {
  if @given.has(setting) { fail BadLine { message: "{setting.name} is given twice" } }

  @given.push(setting)
  match setting {
    :title => {
      check_printable(value)
      @title = value
    }
    :length => @length = read_positive(setting, value)
    :streak => @streak = read_positive(setting, value)
    :seed => @seed = value.to_int() else fail BadLine { message: "seed has to be a whole number" }
  }
}

fn read_positive(setting: Setting, value: Str) -> Positive {
  if value.to_int() is some(number) and number >= 1 { return number }
  fail BadLine { message: "{setting.name} has to be a whole number, 1 or more" }
}

fn Draft.add_name(edit self, section: Section, name: Str, line: Int) {
  if section.kind is some(kind) {
    note_name(edit @item_lines, name, line)
    edit list = if section.is_warm_up { @warm_ups } else { @items }
    list.push(Item { name, kind })
  } else {
    note_name(edit @condition_lines, name, line)
    @conditions.push(name)
  }
}

// Refuses a name that was already listed, even in other capitals or with its accents typed another
// way, or that only prints like one, since a volunteer could then meet that item twice.
fn note_name(edit lines: Map<Text, Int>, name: Str, line: Int) {
  key = unicode.name_key(name)
  key_as_shown = unicode.name_key(as_shown(name))
  if (lines.get(key) else lines.get(key_as_shown)) is some(first) {
    fail BadLine { message: "{name} is already listed on line {first}" }
  }

  lines[key] = line
  lines[key_as_shown] = line
}

fn Draft.finish(self) -> Study {
  length = @length
    else fail Mistake { message: "say how many trials a session has, as in length: 12" }
  streak = @streak
    else fail Mistake { message: "say how often a condition may come in a row, as in streak: 2" }
  if @conditions.is_empty() {
    fail Mistake { message: "nothing is listed under [conditions]" }
  }

  if length > @items.size {
    fail Mistake {
      message: "a session of {length.with_noun("trial", "trials")} needs as many different items, "
        + "but [pictures] and [sounds] list {@items.size}",
    }
  }

  if @conditions.size == 1 and streak - length < @warm_ups.size {
    needed = if streak < length { "the length" } else { "the length plus the warm-ups" }
    fail Mistake { message: "with only one condition, streak has to be at least {needed}" }
  }

  Study {
    title: @title,
    items: @items,
    conditions: @conditions,
    length,
    streak,
    seed: @seed,
    warm_ups: @warm_ups,
  }
}
