// Reads the design file that a researcher writes. examples/forest.txt is one.
import unicode
import ./study { Item, Positive, Study, has_distinct_names, key_of }

// A mistake in a design. One that's about the whole file has no line.
pub data Mistake { line: Int? = none, message: Text }

const heading_marks = ascii_set("[]:")

table Section      | heading: Str {
  conditions       | "conditions"
  pictures         | "pictures"
  sounds           | "sounds"
  warm_up_pictures | "warm-up pictures"
  warm_up_sounds   | "warm-up sounds"
}

type Setting = title | length | streak | seed

// What has been read so far. The last two maps give the line that each name is on.
type Draft {
  section: Section? = none,
  given: List<Setting> = [],
  title: Text = "Study",
  length: Positive? = none,
  streak: Positive? = none,
  seed: Int = 1,
  items: List<Item> = [],
  warm_ups: List<Item> = [],
  conditions: List<Text> = [],
  item_lines: Map<Text, Int> = Map(),
  condition_lines: Map<Text, Int> = Map(),
}
  claim (@items + @warm_ups).all_distinct(item => key_of(item.name))
  claim @conditions.all_distinct(name => key_of(name))
  claim every item in @items + @warm_ups { @item_lines.has(unicode.name_key(item.name)) }
  claim every name in @conditions { @condition_lines.has(unicode.name_key(name)) }

pub fn parse(text: Str) -> Study {
  claim if succeeds { has_distinct_names(result) }

  var draft = Draft {}
  for index, line in text.lines() {
    // Files that were joined together may each begin with a byte order mark.
    draft.read_line(unicode.trim(line.trim_prefix("\u{feff}")), index + 1)
  }

  draft.finish()
}

fn Draft.read_line(edit self, text: Str, line: Int) {
  seen = as_seen(text)
  if seen.is_empty() { return }
  if seen.starts_with("#") { return check_comment(text, line) }
  if is_meant_as_heading(seen) {
    @section = Section.all.first_where(section => packed(seen) == packed("[{section.heading}]"))
      else fail Mistake { line, message: expected_headings(seen) }
    return
  }

  section = @section else return @read_setting(text, line)

  // Otherwise a misplaced setting would be dealt to volunteers as a picture or a sound.
  if as_setting(seen) is not none {
    fail Mistake { line, message: "settings go at the top, above the lists" }
  }

  check_printable(text, line)
  if has_heading_inside(seen) or only_announces_warm_ups(seen) {
    fail Mistake { line, message: expected_headings(seen) }
  }

  match section {
    :conditions => {
      note_name(edit @condition_lines, text, line)
      @conditions.push(text)
    }
    :pictures | :sounds => {
      note_name(edit @item_lines, text, line)
      @items.push(Item { name: text, kind: if section is :pictures { :picture } else { :sound } })
    }
    :warm_up_pictures | :warm_up_sounds => {
      note_name(edit @item_lines, text, line)
      @warm_ups.push(Item {
        name: text,
        kind: if section is :warm_up_pictures { :picture } else { :sound },
      })
    }
  }
}

// What a person would see: nothing that's invisible, and one plain space between words.
fn as_seen(text: Str) -> Text {
  visible = unicode.split_where(text, char => unicode.is_default_ignorable(char)).join("")
  unicode.words(visible).join(" ")
}

fn packed(text: Str) -> Text { text.replace(" ", "").lower_ascii() }

// A slip for a heading may also have "warm up" or "warmup".
fn loosely(text: Str) -> Text { packed(text).replace("warm-up", "warmup") }

// This includes slips such as "sound:" and "[sounds] # new", which would otherwise be dealt to
// volunteers as items. But "sound: on" could well be a condition.
fn is_meant_as_heading(text: Str) -> Bool {
  loose = loosely(text)
  bare = loose.trim_chars(heading_marks)
  (loose.starts_with("[") and loose.ends_with("]")) or Section.all.any(section => {
    plural = loosely(section.heading)
    singular = plural.trim_suffix("s")
    (bare != loose and (bare == plural or bare == singular))
      or ["[{plural}]", "[{singular}]", "{plural}]", "{plural}:"].any(
        start => loose.starts_with(start)
      )
  })
}

// Some editors type the last two hyphens in place of the plain one.
fn without_hyphens(text: Str) -> Text {
  unicode.split_where(packed(text), char => char is '-' | '\u{2010}' | '\u{2011}').join("")
}

// Joining two files gives a name such as "owl.wav[sounds]", if the first has no final newline.
fn has_heading_inside(name: Str) -> Bool {
  plain = without_hyphens(name)
  Section.all.any(section => plain.contains("[{without_hyphens(section.heading)}]"))
}

// These are names such as "Warm-up sounds", "warm-ups: dog.wav" and "[warm-ups] # new".
fn only_announces_warm_ups(name: Str) -> Bool {
  words = without_hyphens(name.cut(':').0.cut('#').0).replace("[", "").replace("]", "")
  ["", "picture", "pictures", "sound", "sounds"].any(
    kind => words == "warmup{kind}" or words == "warmups{kind}"
  )
}

fn expected_headings(slip: Str) -> Text {
  usual = "expected [conditions], [pictures] or [sounds]"
  if not without_hyphens(slip).contains("warmup") { return usual }
  "{usual}, or else [warm-up pictures] or [warm-up sounds]"
}

// Splits a line such as "length: 12".
fn as_setting(text: Str) -> (Setting, Str)? {
  (name, value) = text.cut(':')
  (try Setting.from_name(unicode.trim(name).lower_ascii()), unicode.trim(try value))
}

fn Draft.read_setting(edit self, text: Str, line: Int) {
  (setting, value) = as_setting(text) else fail Mistake {
    line,
    message: "expected title:, length:, streak:, seed:, or a heading such as [pictures]",
  }

  if @given.has(setting) {
    fail Mistake { line, message: "{setting.name} is given twice" }
  }

  @given.push(setting)
  match setting {
    :title => {
      check_printable(value, line)
      @title = value
    }
    :length => @length = read_positive(setting, value, line)
    :streak => @streak = read_positive(setting, value, line)
    :seed => @seed = value.to_int()
      else fail Mistake { line, message: "seed has to be a whole number" }
  }
}

fn read_positive(setting: Setting, value: Str, line: Int) -> Positive {
  if value.to_int() is some(number) and number >= 1 { return number }
  fail Mistake { line, message: "{setting.name} has to be a whole number, 1 or more" }
}

fn check_printable(text: Str, line: Int) {
  if text.char_list().any(char => char.is_unsafe_to_print()) {
    fail Mistake { line, message: "there's a tab or another control character in this line" }
  }
}

// Only LF ends a line here, but an editor may show these as ending one too.
fn is_odd_break(char: Char) -> Bool {
  char is '\r' | '\u{b}' | '\u{c}' | '\u{85}' | '\u{2028}' | '\u{2029}'
}

fn is_visible(char: Char) -> Bool {
  not (char.is_space() or char.is_unsafe_to_print() or unicode.is_default_ignorable(char))
}

// Refuses a comment that would swallow what looks like the next line.
fn check_comment(text: Str, line: Int) {
  lines_shown = unicode.split_where(text, char => is_odd_break(char))
  if lines_shown.count(shown => shown.char_list().any(char => is_visible(char))) > 1 {
    fail Mistake {
      line,
      message: "this comment has text after an unusual line break. Use a plain one",
    }
  }
}

// Refuses a name that was already listed, even in other capitals or with its accents typed another
// way, or that only prints like one, since a volunteer could then meet that item twice.
fn note_name(edit lines: Map<Text, Int>, name: Str, line: Int) {
  key = unicode.name_key(name)
  key_as_seen = unicode.name_key(as_seen(name))
  if (lines.get(key) else lines.get(key_as_seen)) is some(first) {
    fail Mistake { line, message: "{name} is already listed on line {first}" }
  }

  lines[key] = line
  lines[key_as_seen] = line
}

fn Draft.finish(self) -> Study {
  length = @length
    else fail Mistake { message: "say how many trials a session has, as in length: 12" }
  streak = @streak
    else fail Mistake { message: "say how often a condition may come in a row, as in streak: 2" }
  if @conditions.is_empty() {
    fail Mistake { message: "nothing is listed under [conditions]" }
  }

  if length > @items.size {
    fail Mistake {
      message: "a session of {length.with_noun("trial", "trials")} needs as many different items, "
        + "but [pictures] and [sounds] list {@items.size}",
    }
  }

  if @conditions.size == 1 and streak < length {
    fail Mistake { message: "with only one condition, streak has to be at least the length" }
  }

  if @conditions.size == 1 and streak - length < @warm_ups.size {
    fail Mistake {
      message: "with only one condition, streak has to be at least the length plus the warm-ups",
    }
  }

  Study {
    title: @title,
    items: @items,
    conditions: @conditions,
    length,
    streak,
    seed: @seed,
    warm_ups: @warm_ups,
  }
}
